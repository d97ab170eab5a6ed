import sim
import tasks
import ./clause { Attribute, Band, Clause }
import ./pricing { Step }
import ./samples { date, matching, plain }

const april = date("2027-04-01")

// A and B each have 10 seats for 2027. A has to match the deal D, and B has to match A.
const chained: List<Terms> = [matching(plain("B", 55), ["A"]), matching(plain("A", 60), ["D"])]

fn amounts(assessment: Assessment) -> List<Text> {
  assessment.triggered.map(promise => {
    "{promise.holder.contract} {promise.refund} {promise.future_revenue_lost}"
  })
}

test "a deal's cuts are split into refunds and future revenue lost" {
  assessment = assess(chained, plain("D", 50, "2027-02-01"), april)
  expect amounts(assessment) == ["A 200.00 900.00", "B 100.00 450.00"]
  expect assessment.refunds == 300 and assessment.future_revenue_lost == 1350
  expect assessment.triggered[1].reductions.map(reduction => reduction.cut) == [
    PriceCut {
      first_day: date("2027-02-01"),
      last_day: date("2027-12-31"),
      price_before: 55,
      price_after: 50,
      chain: ["D", "A", "B"],
    },
  ]
}

test "free months can undercut a lower stated price" {
  deal = Terms { ..plain("D", 76), free_months: 3 }
  expect amounts(assess(chained, deal, april)) == ["A 90.00 270.00"]
}

test "nothing is refunded before the deal starts, and everything is once it's over" {
  deal = plain("D", 58, "2027-07-01")
  expect amounts(assess(chained, deal, date(each("0000-01-01", "2027-07-01")))) == ["A 0.00 120.00"]
  expect amounts(assess(chained, deal, date(each("2028-01-01", "9999-12-31")))) == ["A 120.00 0.00"]
}

test "days that were paid for in advance are refunded" {
  prepaid = Terms { ..chained[1], paid_through: date("2027-09-30") }
  expect amounts(assess([prepaid], plain("D", 50, "2027-07-01"), april)) == ["A 300.00 300.00"]
}

test "a refund can exceed the cash that has been invoiced" {
  holder = Terms { ..chained[1], free_months: 3 }
  expect amounts(assess([holder], plain("D", 30), april)) == ["A 450.00 1350.00"]
}

test "a second deal is charged only with the further drop" {
  holder = matching(plain("A", 60), ["D", "E"])
  assessment = assess([holder, plain("D", 50)], plain("E", 49), april)
  expect amounts(assessment) == ["A 30.00 90.00"]
  expect assessment.earlier_cuts.map(earlier => earlier.cut.chain) == [["D", "A"]]
}

test "a deal for another product, or with no contracts before it, costs nothing" {
  expect assess(chained, Terms { ..plain("D", 1), product: "Storage" }, april).triggered == []
  expect assess([], plain("D", 1), april).refunds == 0
}

test "a product is the same however it's spelled" {
  deal = Terms {
    ..plain("D", 50),
    product: each("seats ", " SEATS", "Seats\u{200b}", "\u{feff}Seats"),
  }

  expect amounts(assess(chained, deal, april)) == ["A 300.00 900.00", "B 150.00 450.00"]
}

test "ids are shown and sorted as they were written" {
  existing = [
    Terms { ..chained[0], id: " B" },
    Terms { ..chained[1], id: "a" },
    matching(plain("C", 60), ["D"]),
  ]
  expect assess(existing, plain("D", 50), april).triggered.map(promise => promise.holder.contract)
    == [" B", "C", "a"]
}

test "attributes' names are compared exactly" {
  misspelled = Terms { ..plain("D", 50), attributes: Map.of_pairs([("Name", Text("D"))]) }
  expect assess([chained[1]], misspelled, april) fails :missing_attribute("D", "name", "A")
}

test "earlier cuts are listed by contract, and then by date" {
  existing = [
    matching(plain("B", 55), ["X", "Y"]),
    matching(plain("A", 60), ["X", "Y"]),
    plain("X", 40, "2027-07-01", 1),
    plain("Y", 45, "2027-03-01", 1),
  ]
  expect assess(existing, plain("D", 50), april).earlier_cuts.map(earlier => earlier.cut.chain)
    == [["Y", "A"], ["X", "A"], ["Y", "B"], ["X", "B"]]
}

test "each promise that isn't triggered has its reason" {
  short = Test.term(Band { max_percent: 50 })
  large = Test.volume(Band { min_percent: 200 })
  existing = [
    matching(plain("triggered", 60), ["D"]),
    plain("no clause", 60),
    Terms { ..matching(plain("1", 60), ["D"]), product: "Storage" },
    Terms { ..matching(plain("2", 60), ["D"]), customer: "d" },
    matching(plain("3", 60, "2026-01-01"), ["D"]),
    Terms { ..plain("4", 60), clause: Clause { tests: [short, :term(Band {}), large] } },
    matching(plain("5", 50), ["D"]),
    matching(plain("6", 60), ["D", "5"]),
  ]
  expect assess(existing.reversed(), plain("D", 50), april).untriggered
      .map(promise => promise.reason)
    == [
      :other_product(Products { deal_product: "Seats", holder_product: "Storage" }),
      :same_customer,
      :no_shared_days,
      :not_comparable(FailedTests { failed: [short, large] }),
      :not_cheaper,
      :not_cheaper,
    ]
}

test "a faulty contract or a repeated id is refused" {
  expect assess(chained, plain("A", 50), april) fails :repeated_id("A", "A")
  expect assess(chained, plain("a", 50), april) fails :repeated_id("A", "a")
  expect assess(chained, Terms { ..plain("D", 50), free_months: 13 }, april) fails :bad_contract(
    "D",
    :too_many_free_months,
  )
}

test "a term that ends on the calendar's last day is told the true limit" {
  expect assess([], plain("D", 50, "9998-12-31"), april).refunds == 0

  _ = assess([], plain("D", 50, "9999-01-01"), april) catch refusal {
    expect refusal.message() == "contract D: its last day has to be before 9999-12-31"
    return
  }

  panic("it should have been refused")
}

test "an attribute is needed just where a clause would read it" {
  bare = Terms { ..plain("D", 50), attributes: Map() }
  expect assess([chained[1]], bare, april) fails :missing_attribute("D", "name", "A")
  expect assess(chained, Terms { ..bare, start: date("2028-01-01") }, april).triggered == []

  holder = Terms { ..chained[1], attributes: Map() }
  expect assess([holder], plain("D", 50), april).refunds == 300
  same_name = Clause { tests: [:same(Attribute { attribute: "name" })] }
  expect assess(
    [Terms { ..holder, clause: same_name }],
    plain("D", 50),
    april,
  ) fails :missing_attribute("A", "name", "A")
}

test "a blank attribute counts as a missing one" {
  blank = Terms { ..plain("D", 50), attributes: Map.of_pairs([("name", Text(each("", " \t")))]) }
  expect assess([chained[1]], blank, april) fails :missing_attribute("D", "name", "A")

  // It does no harm where no clause reads it.
  expect assess([Terms { ..chained[1], clause: Clause { tests: [] } }], blank, april).refunds == 300
}

test "a caller can't get an assessment from a one_of with no values" {
  sim.allow_panics(1)
  expect tasks.isolated(
    () => assess([matching(plain("A", 60), [])], plain("D", 50), april)
  ) fails tasks.StopReport { reason: :panic, .. }
}

test "a caller can't get an assessment from a step with no units" {
  sim.allow_panics(1)
  expect tasks.isolated(
    () => assess(chained, with_last_month(plain("D", 50), 0), april)
  ) fails tasks.StopReport { reason: :panic, .. }
}

fn with_last_month(terms: Terms, quantity: Int) -> Terms {
  Terms { ..terms, ramp: terms.ramp + [Step { months: 1, quantity, unit_price: 50 }] }
}

test "a contract that a clause can't compare needs no attributes" {
  holder = matching(plain("A", 60, months: 6), ["D"])
  bare = Terms { ..plain("X", 40), attributes: Map() }
  unread = each(
    Terms { ..bare, customer: " a" },
    Terms { ..bare, start: date("2027-07-01") },
    Terms { ..bare, product: "Storage" },
  )

  expect amounts(assess([holder, unread], plain("D", 50), april)) == ["A 300.00 300.00"]

  one_shared_day = Terms { ..bare, start: date("2027-06-30") }
  expect assess([holder, one_shared_day], plain("D", 50), april) fails :missing_attribute(
    "X",
    "name",
    "A",
  )
}

test "the largest contract can be refunded in full" {
  ramp: List<Step> = [Step { months: 1, quantity: Int.max_value(), unit_price: 0.000001 }]
  holder = Terms { ..chained[1], ramp }
  expect assess([holder], plain("D", 0), april).refunds == 9_223_372_036_854.77
}

// A test that calls this fails if the assessment takes more than 16 MB.
fn assess_in_little_memory(existing: [Terms], deal: Terms) -> Assessment {
  tasks.isolated(limits: tasks.Limits { memory: 16 << 20 }, () => assess(existing, deal, april))
}

test "contracts that run almost for ever take little memory" {
  existing = List.filled_by(40, at => matching(plain("C{at}", 60, months: 95_000), ["D"]))
  expect assess_in_little_memory(existing, plain("D", 50)).refunds == 40 * 300
}

// A number is only a few bytes of input, however large it is.
type StepMonths = Int where 1 <= it <= 47_000

test "no number in a contract decides how much memory a book takes" (
  months: StepMonths,
  quantity: u16,
  deal_months: StepMonths,
  is_triggered: Bool,
) {
  step = Step { months, quantity: Int(quantity) + 1, unit_price: 60 }
  existing = List.filled_by(10, at => {
    Terms { ..matching(plain("C{at}", 60), ["D"]), ramp: [step, step] }
  })

  deal = plain("D", if is_triggered { 50 } else { 70 }, months: deal_months)
  expect assess_in_little_memory(existing, deal).triggered.size == if is_triggered { 10 } else { 0 }
}
