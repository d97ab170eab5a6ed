// Reduces a contract's ramp, free months and credits to one effective unit price.
import ./price { FineUsd, NonNegative, Positive, UnitPrice, Usd, micros_per_cent }

pub type Rate = FineUsd where it >= 0
pub type Credit = Usd where it >= 0  // comes off the fees, and so lowers the effective price

// A run of months with the same quantity. `unit_price` is for one unit for one month. A month with
// no units would cut other prices, though nobody pays less in it.
pub data Step { months: Positive, quantity: Positive, unit_price: Rate }

// One month of a contract.
pub data Month { quantity: Positive, unit_price: Rate }

pub table Problem         | message: Str {
  empty_ramp              | "its ramp has no units"
  too_many_free_months    | "it has more free months than months"
  credits_exceed_fees     | "its credits are more than its fees"
  given_back_exceeds_fees | "its given_back adds up to more than its fees"
  too_large               | "its fees or quantities are too large to add up"
  ends_too_late           | "its last day has to be before 9999-12-31"
}

// Lists the ramp a month at a time.
pub fn months_of(ramp: [Step]) -> List<Month> {
  claim result == schedule(ramp)
  claim result.size == ramp.sum(step => step.months)

  var months = List<Month>()
  for step in ramp {
    months.grow_by(step.months, Month { quantity: step.quantity, unit_price: step.unit_price })
  }

  months
}

// All that the customer pays, over all that they get. The first `free_months` cost nothing, but
// their units count.
pub fn effective_price(months: [Month], free_months: NonNegative, credits: [Credit]) -> UnitPrice {
  proved require not months.is_empty()

  claim if succeeds {
    result.unit_months == units(months) and result.micros == net_fees(months, free_months, credits)
  }

  claim succeeds == has_a_price(months, free_months, credits)

  if free_months > months.size { fail Problem.too_many_free_months }

  var unit_months = 0
  for month in months {
    unit_months = unit_months.checked_add(month.quantity) else fail Problem.too_large
  }

  var micros: NonNegative = 0
  for month in months[free_months..] {
    fee = month.quantity.checked_mul(month.unit_price.units) else fail Problem.too_large
    micros = micros.checked_add(fee) else fail Problem.too_large
  }

  for credit in credits {
    if credit.units > micros / micros_per_cent { fail Problem.credits_exceed_fees }
    micros -= credit.units * micros_per_cent
  }

  UnitPrice { micros, unit_months }
}

// Each step of the ramp, once for each of its months.
pub spec fn schedule(ramp: [Step]) -> [Month] {
  claim result.size == ramp.sum(step => step.months)

  step = ramp.last() else return []
  month = Month { quantity: step.quantity, unit_price: step.unit_price }
  schedule(ramp[..ramp.size - 1]) + range_list(0, step.months).map(_ => month)
}

pub spec fn units(months: [Month]) -> Int { months.sum(month => month.quantity) }

// Both kinds of fees are in millionths of a dollar.
pub spec fn gross_fees(months: [Month], free_months: Int) -> Int {
  months[free_months.clamp(0, months.size)..].sum(month => month.quantity * month.unit_price.units)
}

pub spec fn net_fees(months: [Month], free_months: Int, credits: [Credit]) -> Int {
  gross_fees(months, free_months) - credits.sum(credit => credit.units) * micros_per_cent
}

pub spec fn has_a_price(months: [Month], free_months: Int, credits: [Credit]) -> Bool {
  free_months <= months.size
    and 0 < units(months) <= Int.max_value()
    and gross_fees(months, free_months) <= Int.max_value()
    and net_fees(months, free_months, credits) >= 0
}
