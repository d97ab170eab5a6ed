{
  "as_of": "2027-04-01",
  "deal": {
    "id": "DELTA-27", "customer": "Delta Freight", "product": "Seats",
    "attributes": {"region": "EMEA", "segment": "commercial"},
    "start": "2027-02-01",
    "ramp": [
      {"months": 6, "quantity": 80, "unit_price": 60},
      {"months": 6, "quantity": 120, "unit_price": 60}
    ],
    "free_months": 2,
    "credits": [2400]
  },
  "contracts": [
    {
      "id": "ACME-26", "customer": "Acme", "product": "Seats",
      "attributes": {"region": "EMEA", "segment": "commercial"},
      "start": "2026-01-01",
      "ramp": [{"months": 24, "quantity": 150, "unit_price": 58}],
      "clause": {"tests": [
        {"test": "same", "attribute": "region"},
        {"test": "volume", "max_percent": 100}
      ]}
    },
    {
      "id": "BIRCH-26", "customer": "Birch Bank", "product": "Seats",
      "attributes": {"region": "Americas", "segment": "commercial"},
      "start": "2026-07-01",
      "ramp": [{"months": 24, "quantity": 200, "unit_price": 55}],
      "paid_through": "2027-06-30",
      "clause": {"tests": [
        {"test": "none_of", "attribute": "segment", "values": ["government", "education"]},
        {"test": "term", "min_percent": 100}
      ]}
    },
    {
      "id": "CEDAR-27", "customer": "Cedar Health", "product": "Seats",
      "attributes": {"region": "APAC", "segment": "government"},
      "start": "2027-01-01",
      "ramp": [{"months": 12, "quantity": 40, "unit_price": 65}],
      "clause": {"tests": [{"test": "same", "attribute": "region"}]}
    }
  ]
}
