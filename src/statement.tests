import ./clause { Attribute, Band, Clause }
import ./pricing { Rate, Step }
import ./samples { date, plain }

const april_first = date("2027-04-01")

// A contract for 100 seats.
fn seats(id: Str, unit_price: Rate, start: Str = "2027-01-01", months: Int = 12) -> Terms {
  Terms { ..plain(id, unit_price, start), ramp: [Step { months, quantity: 100, unit_price }] }
}

// Adds a clause, to a contract that has been paid for through March.
fn promised(terms: Terms, promise: Clause = Clause { tests: [] }) -> Terms {
  Terms { ..terms, clause: promise, paid_through: date("2027-03-31") }
}

const acme = promised(Terms { ..seats("A", 60), invoice_months: 3 })
const lump_sum = Terms { ..acme, lump_sum: true }

// Its last invoice is for $0. A deal at $30 saves it $18,000.
const ends_free = Terms {
  ..acme,
  ramp: [
    Step { months: 9, quantity: 100, unit_price: 60 },
    Step { months: 3, quantity: 100, unit_price: 0 },
  ],
}

// Its fees are the most that a contract can have.
const largest_ramp: List<Step> = [
  Step { months: 1, quantity: Int.max_value(), unit_price: 0.000001 },
]

fn in_region(terms: Terms, region: Str) -> Terms {
  Terms { ..terms, attributes: Map.of_pairs([("region", Text(region))]) }
}

fn six_contracts() -> List<Terms> {
  same_region = Clause { tests: [:same(Attribute { attribute: "region" })] }
  as_long = Clause { tests: [:term(Band { min_percent: 100 })] }
  [
    Terms { ..seats("G", 9), product: "Disk" },
    promised(Terms { ..seats("F", 10), product: "Disk", invoice_months: 12 }),
    in_region(seats("E", 40, "2027-10-01", 3), "EU"),
    in_region(seats("D", 50, months: 6), "EU"),
    in_region(promised(Terms { ..seats("B", 55), invoice_months: 12 }, as_long), "US"),
    in_region(Terms { ..acme, clause: same_region }, "EU"),
  ]
}

fn only_account(book: [Terms], as_of: Date = april_first) -> Account {
  [account] = statement(book, as_of).accounts else panic("there should be one account")
  account
}

fn invoiced(account: Account) -> List<Usd> { account.invoices.map(invoice => invoice.amount) }

fn rebates(account: Account) -> List<Usd> { account.invoices.map(invoice => invoice.rebate) }

fn cuts_of(account: Account) -> List<Text> {
  account.cuts.map(cut => {
    prices = "{cut.price_before.to_int(:down)} to {cut.price_after.to_int(:down)}"
    "{cut.first_day}..{cut.last_day} {prices} by {cut.chain.join(">")}"
  })
}

fn totals(book: [Terms], as_of: Date = april_first) -> (Usd, Usd, Usd) {
  found = statement(book, as_of)
  (found.refund_now, found.due_later, found.overpaid)
}

test "what's been given back comes off the refund now, and then off the rebates" {
  some_back = only_account([Terms { ..acme, given_back: [1000, 500] }, seats("D", 50)])
  expect some_back.owed == 12_000 and invoiced(some_back) == [18_000, 18_000, 18_000]
  expect some_back.given_back == 1500 and some_back.refund_now == 1500
  expect rebates(some_back) == [3000, 3000, 3000]

  more_back = only_account([Terms { ..acme, given_back: [4000] }, seats("D", 50)])
  expect more_back.refund_now == 0 and rebates(more_back) == [2000, 3000, 3000]
  expect [some_back, more_back].all(each => each.closing_refund == 0 and each.overpaid == 0)

  too_much = only_account([Terms { ..acme, given_back: [13_000] }, seats("D", 50)])
  expect too_much.refund_now == 0 and rebates(too_much) == [0, 0, 0]
  expect too_much.closing_refund == 0 and too_much.overpaid == 1000
  expect totals([Terms { ..acme, given_back: [72_000] }, seats("D", 50)]) == (0, 0, 60_000)
}

test "a statement covers every product, and every contract's whole term" {
  [a, b, f] = statement(six_contracts(), april_first).accounts else panic("there should be three")
  expect cuts_of(a)
    == ["2027-01-01..2027-06-30 60 to 50 by D>A", "2027-10-01..2027-12-31 60 to 40 by E>A"]
  expect a.owed == 12_000 and a.refund_now == 3000 and rebates(a) == [3000, 0, 6000]
  expect cuts_of(b)
    == ["2027-01-01..2027-06-30 55 to 50 by D>A>B", "2027-10-01..2027-12-31 55 to 40 by E>A>B"]
  expect b.owed == 7500 and b.refund_now == 7500 and b.invoices == []
  expect f.holder.contract == "F" and f.owed == 1200 and f.refund_now == 1200
  expect totals(six_contracts()) == (11_700, 9000, 0)
}

test "a statement checks attributes throughout the book, where a clause would read them" {
  var book = six_contracts()
  book[2].attributes = Map()
  expect statement(book, april_first) fails :missing_attribute("E", "region", "A")

  book[2].start = date("2028-01-01")
  expect totals(book) == (7200, 3000, 0)
}

test "a statement names the contracts that need paid_through, whatever their products" {
  book = six_contracts().map(terms => Terms { ..terms, paid_through: none })
  expect statement(book, april_first) fails :missing_paid_through(["A", "B", "F"])
}

test "a statement refuses a repeated id or a faulty contract, whatever its product" {
  disk = Terms { ..seats("A", 60), product: "Disk" }
  expect statement([acme, disk], april_first) fails :repeated_id("A", "A")
  expect statement(
    [acme, Terms { ..disk, id: "F", free_months: 13 }],
    april_first,
  ) fails :bad_contract("F", :too_many_free_months)
}

test "a saving that no invoice has room for is a closing refund" {
  book = [ends_free, seats("D", 30)]
  account = only_account(book)
  expect account.owed == 18_000 and account.closing_refund == 4500
  expect invoiced(account) == [18_000, 18_000, 0] and rebates(account) == [4500, 4500, 0]
  expect totals(book) == (4500, 13_500, 0)

  rebated = Terms { ..ends_free, paid_through: date("2027-12-31"), given_back: [4500, 4500, 4500] }
  expect totals([rebated, seats("D", 30)], date("2028-01-01")) == (4500, 0, 0)
}

test "an invoice for $0 between two others releases its saving only once it has begun" {
  ramp = [
    Step { months: 3, quantity: 100, unit_price: 60 },
    Step { months: 3, quantity: 100, unit_price: 0 },
    Step { months: 6, quantity: 100, unit_price: 60 },
  ]
  book = [Terms { ..acme, ramp }, seats("D", 30)]
  expect only_account(book).refund_now == 4500 and rebates(only_account(book)) == [0, 9000, 4500]

  begun = only_account(book, date(each("2027-04-02", "2030-01-01")))
  expect begun.refund_now == 9000 and rebates(begun) == [4500, 4500]
}

test "credits put off the rebates, and nothing is refunded while no invoice is paid" {
  holder = Terms { ..acme, credits: [36_000], invoice_months: 5, paid_through: date("2026-12-31") }
  account = only_account([holder, seats("D", 10)], date("2027-01-01"))
  expect cuts_of(account) == ["2027-01-01..2027-12-31 30 to 10 by D>A"] and account.owed == 24_000
  expect account.invoices.map(invoice => "{invoice.first_day}..{invoice.last_day}")
    == ["2027-01-01..2027-05-31", "2027-06-01..2027-10-31", "2027-11-01..2027-12-31"]
  expect invoiced(account) == [0, 24_000, 12_000] and rebates(account) == [0, 20_000, 4000]
  expect totals([holder, seats("D", 10)]) == (0, 24_000, 0)

  // Once it has begun, the invoice for $0 counts as paid.
  expect only_account([holder, seats("D", 10)]).invoices == account.invoices[1..]
}

test "an invoice is paid once its first day is, and no cent is lost to rounding" {
  ramp: List<Step> = [Step { months: 3, quantity: 1, unit_price: 10.005 }]
  holder = Terms { ..acme, ramp, invoice_months: 1 }
  book = [Terms { ..holder, paid_through: date("2026-12-31") }, seats("D", 0)]
  unpaid = only_account(book, date("2027-01-01"))
  expect unpaid.owed == 30.01 and invoiced(unpaid) == [10, 10.01, 10]
  expect unpaid.invoices.all(invoice => invoice.to_pay == 0)
  expect totals(book, date("2027-01-01")) == (0, 30.01, 0)

  begun = [Terms { ..holder, paid_through: date("2027-01-01") }, seats("D", 0)]
  expect only_account(begun, date("2027-01-02")).invoices == unpaid.invoices[1..]
  expect totals(begun, date("2027-01-02")) == (10, 20.01, 0)
}

test "one invoice may cover the whole term" {
  account = only_account([Terms { ..acme, invoice_months: 60 }, seats("D", 50)])
  expect account.invoices == [] and account.refund_now == 12_000 and account.closing_refund == 0
}

test "a contract with no cut has an account only if it's been given something back" {
  uncut = Terms {
    ..acme,
    clause: none,
    given_back: [250],
    paid_through: each(none, acme.paid_through),
  }

  account = only_account([uncut, seats("D", 50)])
  expect account.cuts == [] and account.owed == 0 and account.overpaid == 250
  expect account.refund_now == 0 and rebates(account) == [0, 0, 0] and account.closing_refund == 0

  book = [Terms { ..acme, clause: none, given_back: [0] }, seats("D", 50)]
  expect statement(book[..each(0, 2)], april_first).accounts == []
}

test "an overpayment isn't set against the same customer's other contract" {
  second = Terms { ..acme, id: "A2", given_back: [20_000] }
  expect totals([acme, second, seats("D", 50)]) == (3000, 9000, 8000)
}

test "what's been given back comes off a lump sum" {
  expect totals([Terms { ..lump_sum, given_back: [1000, 500] }, seats("D", 50)]) == (10_500, 0, 0)
  expect totals([Terms { ..lump_sum, given_back: [12_000] }, seats("D", 50)]) == (0, 0, 0)
  expect totals([Terms { ..lump_sum, given_back: [13_000] }, seats("D", 50)]) == (0, 0, 1000)
}

test "one customer's lump sum leaves another's rebates alone" {
  birch = promised(Terms { ..seats("B", 55), invoice_months: 3 })
  book = [lump_sum, birch, seats("D", 50)]
  [a, b] = statement(book, april_first).accounts else panic("there should be two")
  expect a == only_account([lump_sum, seats("D", 50)])
  expect b.owed == 6000 and b.refund_now == 1500 and rebates(b) == [1500, 1500, 1500]
  expect totals(book) == (13_500, 4500, 0)
}

test "what a later deal adds to a lump sum is refunded, even before its cut begins" {
  book = [
    Terms { ..lump_sum, given_back: [12_000] },
    seats("D", 50),
    seats("E", 45, "2027-07-01", 6),
  ]
  account = only_account(book)
  expect cuts_of(account)
    == ["2027-01-01..2027-06-30 60 to 50 by D>A", "2027-07-01..2027-12-31 60 to 45 by E>A"]
  expect account.owed == 15_000 and totals(book) == (3000, 0, 0)
}

test "a lump sum takes in the closing refund" {
  holder = Terms { ..ends_free, paid_through: date("2027-04-30") }
  at_once = only_account([Terms { ..holder, lump_sum: true }, seats("D", 30)], date("2027-05-01"))
  expect at_once.owed == 18_000 and at_once.refund_now == 18_000 and at_once.closing_refund == 0
  expect invoiced(at_once) == [18_000, 0] and rebates(at_once) == [0, 0]

  spread = only_account([holder, seats("D", 30)], date("2027-05-01"))
  expect spread.refund_now == 9000
    and rebates(spread) == [4500, 0]
    and spread.closing_refund == 4500
}

test "a lump sum stops at the paid invoices, and a later statement refunds the rest" {
  monthly = Terms { ..lump_sum, invoice_months: 1, paid_through: date("2027-01-31") }
  first = only_account([monthly, seats("D", 50)], date("2027-02-01"))
  expect first.owed == 12_000 and first.refund_now == 6000
  expect rebates(first) == [0, 0, 0, 0, 0, 1000, 1000, 1000, 1000, 1000, 1000]

  refunded = Terms { ..monthly, given_back: [6000] }
  expect totals([refunded, seats("D", 50)], date("2027-02-01")) == (0, 6000, 0)

  month_later = Terms { ..refunded, paid_through: date("2027-02-28") }
  expect totals([month_later, seats("D", 50)], date("2027-03-01")) == (6000, 0, 0)
}

test "no lump sum is refunded before any cash has come in" {
  unpaid = Terms { ..lump_sum, paid_through: date("2026-12-31") }
  expect totals([unpaid, seats("D", 50)]) == (0, 12_000, 0)
  expect totals([Terms { ..lump_sum, free_months: 3 }, seats("D", 30)]) == (0, 18_000, 0)
}

test "the largest contract can be paid back in full" {
  expect totals([Terms { ..acme, ramp: largest_ramp }, seats("D", 0)])
    == (9_223_372_036_854.77, 0, 0)
}

test "a statement whose totals don't fit is refused" {
  most = Terms { ..seats("A", 60), ramp: largest_ramp, given_back: [9_223_372_036_854.77] }
  book = List.filled_by(10_001, at => Terms { ..most, id: "C{at}" })
  expect statement(book, april_first) fails :totals_too_large
  expect totals(book[1..]) == (0, 0, 92_233_720_368_547_700)
}
