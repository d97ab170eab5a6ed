{
  "as_of": "2027-04-01",
  "deal": {
    "id": "DELTA-27", "customer": "Delta Freight", "product": "Seats", "start": "2027-01-01",
    "ramp": [{"months": 12, "quantity": 100, "unit_price": 60}], "free_months": 2
  },
  "contracts": [
    {
      "id": "ACME-27", "customer": "Acme", "product": "Seats", "start": "2027-01-01",
      "ramp": [{"months": 12, "quantity": 50, "unit_price": 60}],
      "invoice_months": 6, "paid_through": "2027-06-30",
      "clause": {"tests": []}
    },
    {
      "id": "BIRCH-27", "customer": "Birch Bank", "product": "Seats", "start": "2027-01-01",
      "ramp": [{"months": 12, "quantity": 80, "unit_price": 55}],
      "invoice_months": 12, "paid_through": "2027-12-31",
      "clause": {"tests": [{"test": "volume", "max_percent": 100}]}
    }
  ]
}
