import ./clause { Allowed, Attribute, Excluded, Clause }
import ./contract { Terms }
import ./pricing { Step }
import ./samples { date, matching, plain }

fn report_on(existing: [Terms], deal: Terms) -> Text {
  assessment_text(best_price.assess(existing, deal, date("2027-04-01")))
}

test "several reductions each show their amounts, and earlier cuts are set apart" {
  existing = [matching(plain("A", 1060), ["D", "X"]), plain("X", 55.125, months: 6)]
  expect report_on(existing, plain("D", 50)) == """
    Deal D (D), signed at $50.00
    As of 2027-04-01: refund $153.75, future revenue lost $60,753.75
    Prices are effective prices, for one unit for one month.

    Triggered
      A (A), signed at $1,060.00: refund $153.75, future revenue lost $60,753.75
        2027-01-01 to 2027-06-30: cut from $55.125000 to $50.00, by D -> A
          refund $153.75, future revenue lost $153.75
        2027-07-01 to 2027-12-31: cut from $1,060.00 to $50.00, by D -> A
          refund $0.00, future revenue lost $60,600.00

    Already due without this deal, and not counted above
      A (A), signed at $1,060.00: 2027-01-01 to 2027-06-30: cut from $1,060.00 to $55.125000, by X -> A

    """
}

test "each test that the deal failed is spelled out" {
  tests: List<Test> = [
    :one_of(Allowed { attribute: "name", values: [Name("X"), Name("Y")] }),
    :volume(Band { min_percent: 10, max_percent: 50 }),
    :term(Band { min_percent: 200 }),
  ]
  lines = report_on([Terms { ..plain("A", 60), clause: Clause { tests } }], plain("D", 50))
  expect lines.contains("No promise is triggered.")
  expect lines.ends_with(
    "the clause needs name to be one of [x, y], and a volume of 10% to 50% of this contract's, "
      + "and a term of at least 200% of this contract's\n"
  )
}

test "each reason has its own words" {
  holder = matching(plain("A", 60), ["D"])
  existing = [
    Terms { ..holder, id: "1", product: "Storage" },
    Terms { ..holder, id: "2", customer: "D" },
    Terms { ..holder, id: "3", start: date("2026-01-01") },
    matching(plain("4", 50), ["D"]),
  ]
  expect report_on(existing, plain("D", 50)).lines()[4..] == [
    "No promise is triggered.",
    "",
    "Not triggered",
    `  1 (A), signed at $60.00: the deal is for another product ("Seats", not "Storage")`,
    "  2 (D), signed at $60.00: the deal is with the same customer",
    "  3 (A), signed at $60.00: the deal is never in force at the same time",
    "  4 (4), signed at $50.00: the deal is comparable, but no cheaper than what this customer "
      + "already gets",
  ]
}

const west = Allowed { attribute: "region", values: [Name("EMEA"), Name("Americas")] }
const excluded = Excluded { attribute: "region", values: west.values }

test requirement {
  :same(Attribute { attribute: "region" })        => "the same region"
  :one_of(west)                                   => "region to be one of [emea, americas]"
  :none_of(excluded)                              => "region to be none of [emea, americas]"
  :volume(Band { max_percent: 50 })               => "a volume of at most 50% of this contract's"
  :term(Band { min_percent: 1, max_percent: 50 }) => "a term of 1% to 50% of this contract's"
}

test unit_price {
  0           => "$0.00"
  10_000      => "$10,000.00"
  0.001       => "$0.001000"
  1234.000001 => "$1,234.000001"
}

test "a name can't add a line to the report" {
  expect report_on([], plain("D\nTriggered", 50)).lines().size == 5

  holder = Terms { ..matching(plain("A", 60), ["D"]), product: "Disk\nTriggered" }
  expect report_on([holder], Terms { ..plain("D", 50), product: "Seats\nTriggered" }).lines().size
    == 8
}

fn statement_on(book: [Terms]) -> Text {
  paid = book.map(terms => Terms { ..terms, paid_through: date("2027-03-31") })
  statement_text(best_price.statement(paid, date("2027-04-01")))
}

test "an account ends with its closing refund or what's overpaid, if it has one" {
  ramp: List<Step> = [
    Step { months: 6, quantity: 100, unit_price: 90 },
    Step { months: 6, quantity: 100, unit_price: 0 },
  ]
  book = [
    Terms { ..plain("B", 600), invoice_months: 12, given_back: [1000] },
    Terms { ..matching(plain("A", 60), ["D"]), ramp, invoice_months: 6 },
    plain("D", 30),
  ]
  expect statement_on(book) == """
    Statement as of 2027-04-01: refund now $9,000.00, due later $9,000.00, overpaid $1,000.00
    Prices are effective prices, for one unit for one month.

    A (A), signed at $45.00: owed $18,000.00, given back $0.00
      2027-01-01 to 2027-12-31: cut from $45.00 to $30.00, by D -> A
      refund now $9,000.00
      invoice 2027-07-01 to 2027-12-31: $0.00, rebate $0.00, to pay $0.00
      closing refund $9,000.00

    B (B), signed at $600.00: owed $0.00, given back $1,000.00
      refund now $0.00
      overpaid $1,000.00

    """
}

test "a name can't add a line to a statement" {
  holder = Terms { ..plain("A\n", 60, months: 1), clause: Clause { tests: [] } }
  expect statement_on([holder, plain("D\n  refund now $1.00", 50)]).lines().size == 6
}
