import ./contract { Terms }
import ./pricing { Step }
import ./samples { date, plain }

fn amounts(terms: Terms) -> List<Usd> {
  invoices_for(Contract(terms)).map(invoice => invoice.amount)
}

fn dates(terms: Terms) -> List<Text> {
  invoices_for(Contract(terms))
    .map(invoice => "{invoice.days.first_date()}..{invoice.days.last_date()}")
}

test "a contract is invoiced monthly unless it says otherwise" {
  expect amounts(plain("A", 60, months: 3)) == [600, 600, 600]
  expect dates(plain("A", 60, "2027-01-31", 3))
    == ["2027-01-31..2027-02-27", "2027-02-28..2027-03-30", "2027-03-31..2027-04-29"]
}

test "the last invoice may cover fewer months" {
  terms = Terms { ..plain("A", 60), invoice_months: 5 }
  expect amounts(terms) == [3000, 3000, 1200]
  expect dates(terms)
    == ["2027-01-01..2027-05-31", "2027-06-01..2027-10-31", "2027-11-01..2027-12-31"]
  expect amounts(Terms { ..terms, invoice_months: each(12, 13, Int.max_value()) }) == [7200]
}

test "free months cost nothing, and credits come off the earliest invoices" {
  terms = Terms { ..plain("A", 60), invoice_months: 3 }
  expect amounts(Terms { ..terms, free_months: 4 }) == [0, 1200, 1800, 1800]
  expect amounts(Terms { ..terms, credits: [1000, 1000] }) == [0, 1600, 1800, 1800]
  expect amounts(Terms { ..terms, free_months: 4, credits: [1300] }) == [0, 0, 1700, 1800]
  expect amounts(Terms { ..terms, free_months: 12 }) == [0, 0, 0, 0]
}

test "an invoice follows the ramp, even where a free month's price is too large to work out" {
  ramp: List<Step> = [
    Step { months: 1, quantity: 1 << 60, unit_price: 1000 },
    Step { months: 2, quantity: 10, unit_price: 60 },
    Step { months: 1, quantity: 20, unit_price: 50 },
  ]
  expect amounts(Terms { ..plain("A", 60), ramp, free_months: 1, invoice_months: 2 }) == [600, 1600]
}

test "it's the running total that's rounded down" {
  ramp: List<Step> = [Step { months: 3, quantity: 1, unit_price: 10.005 }]
  expect invoices_for(Contract(Terms { ..plain("A", 60), ramp }))
      .map(invoice => (invoice.amount, invoice.running_total))
    == [(10, 10), (10.01, 20.01), (10, 30.01)]
}

fn paid(terms: Terms, as_of: Str) -> Int {
  contract = Contract(terms)
  count_paid(contract, invoices_for(contract), date(as_of))
}

test "an invoice is paid once its first day has been paid for" {
  expect paid(Terms { ..plain("A", 60), paid_through: date("2027-02-28") }, "2030-01-01") == 2
  expect paid(Terms { ..plain("A", 60), paid_through: date("2027-03-01") }, "2020-01-01") == 3
  expect paid(plain("A", 60), "2027-03-01") == 2 and paid(plain("A", 60), "2030-01-01") == 12
}

test "an invoice for $0 is paid once it has begun, if the earlier ones are" {
  ramp: List<Step> = [
    Step { months: 1, quantity: 10, unit_price: 60 },
    Step { months: 2, quantity: 10, unit_price: 0 },
  ]
  terms = Terms { ..plain("A", 60), ramp, paid_through: date("2027-01-01") }
  expect paid(terms, "2027-03-01") == 2 and paid(terms, "2027-03-02") == 3
  expect paid(Terms { ..terms, paid_through: date("2026-12-31") }, "2027-03-02") == 0
}
