import ./clause { Clause, Name }
import ./contract { Terms }
import ./samples { date, matching, plain }

fn report_on(existing: [Terms], deal: Terms) -> Text {
  text(best_price.assess(existing, deal, date("2027-04-01")))
}

test "several reductions each show their amounts, and earlier cuts are set apart" {
  existing = [matching(plain("A", 1060), ["D", "X"]), plain("X", 55.125, months: 6)]
  expect report_on(existing, plain("D", 50)) == """
    Deal D (D), signed at $50.00
    As of 2027-04-01: refund $153.75, future revenue lost $60,753.75
    Prices are effective prices, for one unit for one month.

    Triggered
      A (A), signed at $1,060.00: refund $153.75, future revenue lost $60,753.75
        2027-01-01 to 2027-06-30: cut from $55.125000 to $50.00, by D -> A
          refund $153.75, future revenue lost $153.75
        2027-07-01 to 2027-12-31: cut from $1,060.00 to $50.00, by D -> A
          refund $0.00, future revenue lost $60,600.00

    Already due without this deal, and not counted above
      A (A), signed at $1,060.00: 2027-01-01 to 2027-06-30: cut from $1,060.00 to $55.125000, by X -> A

    """
}

test "each test that the deal failed is spelled out" {
  tests: List<Test> = [
    :one_of(Choices { attribute: "name", values: [Name("X"), Name("Y")] }),
    :volume(Band { min_percent: 10, max_percent: 50 }),
    :term(Band { min_percent: 200 }),
  ]
  lines = report_on([Terms { ..plain("A", 60), clause: Clause { tests } }], plain("D", 50))
  expect lines.contains("No promise is triggered.")
  expect lines.ends_with(
    "the clause needs name to be one of [x, y], and a volume of 10% to 50% of this contract's, "
      + "and a term of at least 200% of this contract's\n"
  )
}

test "a name can't add a line to the report" {
  expect report_on([], plain("D\nTriggered", 50)).lines().size == 5
}
