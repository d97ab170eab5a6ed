Deal DELTA-27 (Delta Freight), signed at $50.00
As of 2027-04-01: refund $7,400.00, future revenue lost $16,800.00
Prices are effective prices, for one unit for one month.

Triggered
  ACME-26 (Acme), signed at $58.00: refund $2,400.00, future revenue lost $10,800.00
    2027-02-01 to 2027-12-31: cut from $58.00 to $50.00, by DELTA-27 -> ACME-26
  BIRCH-26 (Birch Bank), signed at $55.00: refund $5,000.00, future revenue lost $6,000.00
    2027-02-01 to 2027-12-31: cut from $55.00 to $50.00, by DELTA-27 -> ACME-26 -> BIRCH-26

Not triggered
  CEDAR-27 (Cedar Health), signed at $65.00: the clause needs the same region
