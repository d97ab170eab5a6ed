{
  "as_of": "2027-04-01",
  "deal": {
    "contract": "DELTA-27",
    "customer": "Delta Freight",
    "effective_price": 50.000000
  },
  "refunds": 7400.00,
  "future_revenue_lost": 16800.00,
  "triggered": [
    {
      "holder": {
        "contract": "ACME-26",
        "customer": "Acme",
        "effective_price": 58.000000
      },
      "refund": 2400.00,
      "future_revenue_lost": 10800.00,
      "reductions": [
        {
          "cut": {
            "first_day": "2027-02-01",
            "last_day": "2027-12-31",
            "price_before": 58.000000,
            "price_after": 50.000000,
            "chain": [
              "DELTA-27",
              "ACME-26"
            ]
          },
          "refund": 2400.00,
          "future_revenue_lost": 10800.00
        }
      ]
    },
    {
      "holder": {
        "contract": "BIRCH-26",
        "customer": "Birch Bank",
        "effective_price": 55.000000
      },
      "refund": 5000.00,
      "future_revenue_lost": 6000.00,
      "reductions": [
        {
          "cut": {
            "first_day": "2027-02-01",
            "last_day": "2027-12-31",
            "price_before": 55.000000,
            "price_after": 50.000000,
            "chain": [
              "DELTA-27",
              "ACME-26",
              "BIRCH-26"
            ]
          },
          "refund": 5000.00,
          "future_revenue_lost": 6000.00
        }
      ]
    }
  ],
  "untriggered": [
    {
      "holder": {
        "contract": "CEDAR-27",
        "customer": "Cedar Health",
        "effective_price": 65.000000
      },
      "reason": {
        "kind": "not_comparable",
        "failed": [
          {
            "test": "same",
            "attribute": "region"
          }
        ]
      }
    }
  ],
  "earlier_cuts": []
}
