// Works out what a customer buys on a run of days. It keeps running totals, so that asking about
// each cut or invoice of a long contract doesn't mean going through all of its months each time.
part of contract

// It covers the days before `end`. A Contract doesn't keep one, since a few bytes of input can
// stand for 120,000 months.
pub type Meter { months: List<MeteredMonth>, pub readonly end: Int }

data MeteredMonth { days: Days, quantity: Positive, used_before: Usage }

pub fn Meter.new(contract: Contract, end: Int) -> Meter {
  claim result.is_for(contract) and result.end == end

  var months = List<MeteredMonth>(), used_before: Usage = 0
  for at, month in pricing.months_of(contract.terms.ramp) {
    invariant months.size == at and are_metered(contract.months(), months)
    invariant used_before == whole_usage(contract.months()[..at])

    days = contract.days_in_months(at, at + 1)
    if days.first >= end { break }
    months.push(MeteredMonth { days, quantity: month.quantity, used_before })
    used_before += i128(month.quantity) * parts_per_unit_month
  }

  Meter { months, end }
}

// What the customer buys on these days. Each month's quantity is spread evenly over its days.
pub fn Meter.usage(self, days: Days) -> Usage {
  require days.end <= @end

  claim every contract: Contract {
    if @is_for(contract) { result == contract.used(days.first, days.end) }
  } by {
    usage_is_a_difference(contract, days.first, days.end)
  }

  @usage_until(days.end) - @usage_until(days.first)
}

// What the customer buys from the start of the term up to the day `end`.
fn Meter.usage_until(self, end: Int) -> Usage {
  proved require end <= @end

  claim every contract: Contract {
    if @is_for(contract) { result == contract.used(contract.days.first, end) }
  }

  begun = @months.partition_point(month => month.days.first < end)
  prove every contract: Contract {
    if @is_for(contract) {
      contract.used(contract.days.first, end) == usage_of_begun(contract.months(), begun, end)
    }
  } by {
    only_the_last_month_is_partial(contract, begun, end)
  }

  if begun == 0 { return 0 }
  month = @months[begun - 1]
  days = min(end, month.days.end) - month.days.first
  month.used_before + i128(month.quantity) * days * (parts_per_unit_month / month.days.size())
}

pub spec fn Meter.is_for(self, contract: Contract) -> Bool {
  opaque
  all = contract.months()
  are_metered(all, @months) and (@months.size == all.size or @end <= all[@months.size].first)
}

spec fn are_metered(months: [ContractMonth], metered: [MeteredMonth]) -> Bool {
  metered.size <= months.size and every at, month in metered {
    month.days.first == months[at].first
      and month.days.end == months[at].end
      and month.quantity == months[at].quantity
      and month.used_before == whole_usage(months[..at])
  }
}

spec fn whole_usage(months: [ContractMonth]) -> Int {
  months.sum(month => month.quantity * parts_per_unit_month)
}
