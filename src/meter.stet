// Running totals of what a customer buys. With them, asking about each invoice of a long contract
// doesn't mean going through all of its months each time.
part of contract

pub type Meter { months: List<MeteredMonth> }

data MeteredMonth { days: Days, quantity: NonNegative, used_before: Usage }

pub fn Meter.new(contract: Contract) -> Meter {
  var months = List<MeteredMonth>(), used_before: Usage = 0
  for at, month in pricing.months_of(contract.terms.ramp) {
    days = contract.days_in_months(at, at + 1)
    months.push(MeteredMonth { days, quantity: month.quantity, used_before })
    used_before += i128(month.quantity) * parts_per_unit_month
  }

  Meter { months }
}

// What the customer buys from the start of the term up to the day `end`.
pub fn Meter.usage_until(self, end: Int) -> Usage {
  begun = @months.partition_point(month => month.days.first < end)
  if begun == 0 { return 0 }
  month = @months[begun - 1]
  days = min(end, month.days.end) - month.days.first
  month.used_before + i128(month.quantity) * days * (parts_per_unit_month / month.days.size())
}
