{
  "as_of": "2027-04-01",
  "contracts": [
    {
      "id": "ACME-27", "customer": "Acme", "product": "Seats",
      "start": "2027-01-01",
      "ramp": [{"months": 12, "quantity": 100, "unit_price": 60}],
      "invoice_months": 3,
      "paid_through": "2027-03-31",
      "given_back": [1000, 500],
      "clause": {"tests": []}
    },
    {
      "id": "DELTA-27", "customer": "Delta Freight", "product": "Seats",
      "start": "2027-01-01",
      "ramp": [{"months": 12, "quantity": 100, "unit_price": 50}]
    }
  ]
}
