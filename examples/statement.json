{
  "as_of": "2027-04-01",
  "accounts": [
    {
      "holder": {
        "contract": "ACME-27",
        "customer": "Acme",
        "effective_price": 60.000000
      },
      "cuts": [
        {
          "first_day": "2027-01-01",
          "last_day": "2027-12-31",
          "price_before": 60.000000,
          "price_after": 50.000000,
          "chain": [
            "DELTA-27",
            "ACME-27"
          ]
        }
      ],
      "owed": 12000.00,
      "given_back": 1500.00,
      "refund_now": 1500.00,
      "invoices": [
        {
          "first_day": "2027-04-01",
          "last_day": "2027-06-30",
          "amount": 18000.00,
          "rebate": 3000.00,
          "to_pay": 15000.00
        },
        {
          "first_day": "2027-07-01",
          "last_day": "2027-09-30",
          "amount": 18000.00,
          "rebate": 3000.00,
          "to_pay": 15000.00
        },
        {
          "first_day": "2027-10-01",
          "last_day": "2027-12-31",
          "amount": 18000.00,
          "rebate": 3000.00,
          "to_pay": 15000.00
        }
      ],
      "closing_refund": 0.00,
      "overpaid": 0.00
    }
  ],
  "refund_now": 1500.00,
  "due_later": 9000.00,
  "overpaid": 0.00
}
