// Running totals of what a customer buys. With them, asking about each invoice of a long contract
// doesn't mean going through all of its months each time.
part of contract

pub type Meter { months: List<MeteredMonth> }

data MeteredMonth { days: Days, quantity: Positive, used_before: Usage }

pub fn Meter.new(contract: Contract) -> Meter {
  claim result.is_for(contract)

  var months = List<MeteredMonth>(), used_before: Usage = 0
  for at, month in pricing.months_of(contract.terms.ramp) {
    invariant months.size == at and are_metered(contract.months(), months)
    invariant used_before == whole_usage(contract.months()[..at])

    days = contract.days_in_months(at, at + 1)
    months.push(MeteredMonth { days, quantity: month.quantity, used_before })
    used_before += i128(month.quantity) * parts_per_unit_month
  }

  Meter { months }
}

// What the customer buys from the start of the term up to the day `end`.
pub fn Meter.usage_until(self, end: Int) -> Usage {
  claim every contract: Contract {
    if @is_for(contract) { result == contract.used(contract.days.first, end) }
  }

  begun = @months.partition_point(month => month.days.first < end)
  prove every contract: Contract {
    if @is_for(contract) {
      contract.used(contract.days.first, end) == usage_of_begun(contract.months(), begun, end)
    }
  } by {
    only_the_last_month_is_partial(contract, begun, end)
  }

  if begun == 0 { return 0 }
  month = @months[begun - 1]
  days = min(end, month.days.end) - month.days.first
  month.used_before + i128(month.quantity) * days * (parts_per_unit_month / month.days.size())
}

pub spec fn Meter.is_for(self, contract: Contract) -> Bool {
  opaque
  @months.size == contract.months().size and are_metered(contract.months(), @months)
}

spec fn are_metered(months: [ContractMonth], metered: [MeteredMonth]) -> Bool {
  metered.size <= months.size and every at, month in metered {
    month.days.first == months[at].first
      and month.days.end == months[at].end
      and month.quantity == months[at].quantity
      and month.used_before == whole_usage(months[..at])
  }
}

spec fn whole_usage(months: [ContractMonth]) -> Int {
  months.sum(month => month.quantity * parts_per_unit_month)
}
