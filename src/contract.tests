import ./pricing { Rate }
import ./samples { date, matching, plain }

test "a contract is in force for whole months from its start" {
  year = Contract(plain("A", 60, "2027-03-15")).days
  expect year.first_date() == date("2027-03-15") and year.last_date() == date("2028-03-14")
  expect year.size() == 366
  expect Contract(plain("A", 60, "2027-01-31", 1)).days.last_date() == date("2027-02-27")
}

test "a contract's price takes in its free months and credits" {
  terms = Terms { ..plain("A", 60), free_months: 3, credits: [120] }
  expect Contract(terms).price.rounded() == 44
}

test "no more can have been given back than the fees, after free months and credits" {
  terms = Terms { ..plain("A", 60), free_months: 3, credits: [400] }
  expect Contract(Terms { ..terms, given_back: [4000, 1000] }).price == Contract(terms).price
  expect Contract(Terms { ..terms, given_back: [5000, 0.01] }) fails :given_back_exceeds_fees

  most = Usd.units(Int.max_value())
  expect Contract(Terms { ..terms, given_back: [most, most] }) fails :given_back_exceeds_fees
}

test "a term has to fit in the calendar" {
  expect Contract(plain("A", 60, "9999-01-01")) fails :ends_too_late
  expect Contract(plain("A", 60, months: Int.max_value())) fails :ends_too_late
  expect Contract(Terms { ..plain("A", 60), ramp: [] }) fails :empty_ramp
}

test "the limit that a refusal gives is the first last day that's refused" {
  var latest = date("9998-01-01")
  for start in date("9998-12-01").through(date("9999-12-31")) {
    for months in 1..=13 {
      contract = Contract(plain("A", 60, "{start}", months)) catch :ends_too_late { continue }
      latest = max(latest, contract.days.last_date())
    }
  }

  limit = Date.from_day_number(latest.day_number() + 1)
  expect pricing.Problem.ends_too_late.message.ends_with("before {limit}")
}

test "only a contract with a clause has to match another" {
  buyer = Contract(plain("B", 50))
  expect Contract(matching(plain("A", 60), ["B"])).must_match(buyer)
  expect not Contract(matching(plain("A", 60), ["C"])).must_match(buyer)
  expect not Contract(plain("A", 60)).must_match(buyer)
}

// The saving from `first` through `last`, if the price drops to `lower`.
fn saving_of(terms: Terms, lower: Rate, first: Str, last: Str) -> Usd {
  contract = Contract(terms)
  days = Days { first: date(first).day_number(), end: date(last).day_number() + 1 }
  contract.saving(Meter(contract, days.end), days, contract.price, UnitPrice {
    micros: lower.units,
    unit_months: 1,
  })
}

test "part of a month is counted by that month's own days" {
  expect saving_of(plain("A", 60), 50, "2027-02-01", "2027-02-28") == 100
  expect saving_of(plain("A", 60), 50, "2027-02-01", "2027-02-14") == 50
  expect saving_of(plain("A", 60), 50, "2027-04-16", "2027-05-31") == 150
  expect saving_of(plain("A", 60, "2027-01-31"), 50, "2027-02-28", "2027-03-30") == 100
}

test "a saving follows the ramp's quantities" {
  ramp: List<Step> = [
    Step { months: 6, quantity: 10, unit_price: 60 },
    Step { months: 6, quantity: 50, unit_price: 60 },
  ]
  expect saving_of(Terms { ..plain("A", 60), ramp }, 50, "2027-06-01", "2027-07-31") == 600
}

test "a drop to nothing for the whole term saves just what was to be paid" {
  terms = Terms {
    ..plain("A", 60, each("2027-01-31", "2028-02-29")),
    free_months: 1,
    credits: [0.07],
  }

  expect saving_of(terms, 0, "2020-01-01", "2040-01-01") == 6599.93
}

test "every month's days add up to its quantity" (start: Date, months: u8) {
  terms = Terms { ..plain("A", 60, months: Int(months) + 1), start }
  if start.plus_months(Int(months) + 1) is none {
    expect Contract(terms) fails :ends_too_late
    return
  }

  contract = Contract(terms)
  expect Meter(contract, contract.days.end).usage(contract.days)
    == i128(contract.price.unit_months) * parts_per_unit_month
}

// Adds up the days one by one, each at its own month's rate.
fn usage_by_day(contract: Contract, days: Days) -> Int {
  var used = 0
  for at, month in pricing.months_of(contract.terms.ramp) {
    whole = contract.days_in_months(at, at + 1)
    for day in whole.first..whole.end {
      if days.first <= day < days.end {
        used += month.quantity * parts_per_unit_month / whole.size()
      }
    }
  }

  used
}

test "a meter reads the usage up to any day, even if it stops there" {
  ramp: List<Step> = [
    Step { months: 2, quantity: 7, unit_price: 60 },
    Step { months: 1, quantity: 1, unit_price: 60 },
    Step { months: 2, quantity: 50, unit_price: 60 },
  ]
  contract = Contract(Terms { ..plain("A", 60, each("2027-01-01", "2027-12-31")), ramp })
  (first, last_end) = (contract.days.first + each(-3, 40), contract.days.end + 2)
  for end in first + 1..=last_end {
    days = Days { first, end }
    for meter_end in [end, last_end] {
      expect Meter(contract, meter_end).usage(days) == usage_by_day(contract, days)
    }
  }
}
