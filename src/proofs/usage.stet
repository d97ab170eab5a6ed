// Lemmas about what a customer buys on a run of days.
part of contract

pub proof fn usage_adds_up(contract: Contract, first: Int, middle: Int, end: Int) {
  require first <= middle <= end

  claim contract.used(first, middle) + contract.used(middle, end) == contract.used(first, end)

  prove every month in contract.months() {
    month.used(first, middle) + month.used(middle, end) == month.used(first, end)
  }
}

// This holds even for days before the start, since nothing is bought on them.
proof fn usage_is_a_difference(contract: Contract, first: Int, end: Int) {
  spec start = contract.days.first

  require first <= end

  claim contract.used(start, first) + contract.used(first, end) == contract.used(start, end)

  months_fill_the_term(contract)
  prove every month in contract.months() {
    month.used(start, first) + month.used(first, end) == month.used(start, end)
  }
}

pub proof fn usage_is_bounded(contract: Contract, first: Int, end: Int) {
  claim 0 <= contract.used(first, end) <= contract.price.unit_months * parts_per_unit_month
  claim if end <= first { contract.used(first, end) == 0 }

  months_fill_the_term(contract)
  prove every month in contract.months() {
    0 <= month.used(first, end) <= month.quantity * parts_per_unit_month
  } by {
    days_divide_a_month(month, first, end)
  }
}

// No part of a month is lost by spreading it over its days.
pub proof fn term_uses_every_unit(contract: Contract) {
  spec days = contract.days
  claim contract.used(days.first, days.end) == contract.price.unit_months * parts_per_unit_month

  months_fill_the_term(contract)
  prove every month in contract.months() {
    month.used(days.first, days.end) == month.quantity * parts_per_unit_month
  } by {
    days_divide_a_month(month, days.first, days.end)
  }
}

proof fn later_months_are_unused(contract: Contract, from: Int, first: Int, end: Int) {
  spec months = contract.months()

  require 0 <= from < months.size, end <= months[from].first

  claim contract.used(first, end) == months[..from].sum(month => month.used(first, end))

  prove every at in from..months.size { months[at].used(first, end) == 0 } by {
    // A later month starts no sooner than this one, which is already past the days.
    months_go_forward(contract.terms.start, from, at)
  }
}

proof fn days_divide_a_month(month: ContractMonth, first: Int, end: Int) {
  require 28 <= month.end - month.first <= 31, month.quantity >= 0

  claim 0 <= month.used(first, end) <= month.quantity * parts_per_unit_month
  claim if first <= month.first and month.end <= end {
    month.used(first, end) == month.quantity * parts_per_unit_month
  }

  size = month.end - month.first
  parts = parts_per_unit_month / size
  prove size * parts == parts_per_unit_month
}

proof fn months_fill_the_term(contract: Contract) {
  claim contract.months().sum(month => month.quantity) == contract.price.unit_months
  claim every month in contract.months() {
    28 <= month.end - month.first <= 31
      and contract.days.first <= month.first
      and month.end <= contract.days.end
      and month.quantity >= 0
  }

  start = contract.terms.start
  prove every at, month in contract.months() {
    28 <= month.end - month.first <= 31
      and contract.days.first <= month.first
      and month.end <= contract.days.end
      and month.quantity >= 0
  } by {
    month_is_whole(start, at)

    // The month starts no sooner than the term does.
    months_go_forward(start, 0, at)

    // It also ends no later.
    months_go_forward(start, at + 1, contract.months().size)
  }
}

proof fn month_is_whole(start: Date, at: Int) {
  require 0 <= at, is_in_calendar(start, at + 1)

  claim 28 <= month_start(start, at + 1) - month_start(start, at) <= 31

  if start.plus_months(at) is some(first) and start.plus_months(at + 1) is some(end) {
    time.year_length(first.year)
    prove end.day_number() - first.day_number()
      == time.month_length(first.year, first.month) + end.day - first.day
  }
}

proof fn months_go_forward(start: Date, from: Int, to: Int) {
  require 0 <= from <= to, is_in_calendar(start, to)

  claim month_start(start, from) <= month_start(start, to)
}

// The usage up to `end`, if it falls in the last of the `begun` months, or just after it.
spec fn usage_of_begun(months: [ContractMonth], begun: Int, end: Int) -> Int {
  if not (0 < begun <= months.size) { return 0 }
  last = months[begun - 1]
  whole_usage(months[..begun - 1]) + last.used(last.first, end)
}

proof fn only_the_last_month_is_partial(contract: Contract, begun: Int, end: Int) {
  spec months = contract.months()
  spec first = contract.days.first

  require 0 <= begun <= months.size
  require begun == 0 or months[begun - 1].first < end
  require begun == months.size or end <= months[begun].first

  claim contract.used(first, end) == usage_of_begun(months, begun, end)

  months_fill_the_term(contract)
  if begun < months.size { later_months_are_unused(contract, begun, first, end) }
  prove contract.used(first, end) == months[..begun].sum(month => month.used(first, end))
  if begun > 0 {
    prove every at in 0..begun - 1 {
      months[at].used(first, end) == months[at].quantity * parts_per_unit_month
    } by {
      days_divide_a_month(months[at], first, end)
    }

    prove months[..begun - 1].sum(month => month.used(first, end))
      == whole_usage(months[..begun - 1])
  }
}
