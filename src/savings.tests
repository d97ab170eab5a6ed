import ./contract { Terms }
import ./days { Days }
import ./market { Standing }
import ./pricing { Step }
import ./samples { date, plain }

fn day(text: Str) -> Int { date(text).day_number() }

// A cut to `dollars / unit_months`, from the day `first` up to `end`.
fn cut_to(holder: Contract, dollars: Int, unit_months: Int, first: Str, end: Str) -> Cut {
  Cut {
    days: Days { first: day(first), end: day(end) },
    before: holder.price,
    after: Standing { price: UnitPrice { micros: dollars * 1_000_000, unit_months }, chain: [] },
  }
}

test "the saving grows while a cut lasts, and stands still between cuts" {
  holder = Contract(plain("A", 60))
  cuts = [
    cut_to(holder, 50, 1, "2027-02-01", "2027-04-16"),
    cut_to(holder, 40, 1, "2027-10-01", "2027-11-01"),
    cut_to(holder, 0, 1, "2027-11-01", "2027-12-01"),
  ]
  ends = ["2027-02-01", "2027-03-01", "2027-05-01", "2027-07-01", "2028-01-01"].map(end => day(end))
  expect saved_until(holder, cuts, ends) == [0, 100, 250, 250, 1050]
  expect saved_until(holder, [], ends) == [0, 0, 0, 0, 0]
}

test "parts of a cent from cuts to different prices add up before they're rounded" {
  holder =
    Contract(Terms { ..plain("A", 1), ramp: [Step { months: 3, quantity: 1, unit_price: 1 }] })

  // These save a half, a third and a sixth of a dollar.
  cuts = [
    cut_to(holder, 1, 2, "2027-01-01", "2027-02-01"),
    cut_to(holder, 14, 21, "2027-02-01", "2027-03-01"),
    cut_to(holder, 55, 66, "2027-03-01", "2027-04-01"),
  ]
  expect saved_until(holder, cuts, cuts.map(cut => Int(cut.days.end))) == [0.5, 0.83, 1]
}

test "the sum is exact even if the prices' denominators are too large to multiply in an Int" {
  holder = Contract(plain("A", 60))
  cuts = List.filled_by(12, at => {
    unit_months = 100_000_000_003 + at
    cut = cut_to(holder, 50 * unit_months, unit_months, "2027-01-01", "2028-01-01")
    Cut { ..cut, days: holder.days_in_months(at, at + 1) }
  })

  expect saved_until(holder, cuts, [holder.days.end]) == [1200]
}
