// Lemmas about the arithmetic of savings.
part of price

pub proof fn saving_is_within_cost(
  cents: Int,
  signed: UnitPrice,
  before: UnitPrice,
  after: UnitPrice,
  usage: Int,
) {
  require usage >= 0, is_saving(cents, before, after, usage), not signed.is_below(before)

  claim cents >= 0 and is_within_cost(cents, signed, usage)

  prove is_within_cost(cents, before, usage)
}

pub proof fn less_usage_saves_less(
  before: UnitPrice,
  after: UnitPrice,
  part: Int,
  usage: Int,
  less: Int,
  cents: Int,
) {
  require after.is_below(before), part <= usage
  require is_saving(less, before, after, part), is_saving(cents, before, after, usage)

  claim 0 <= less <= cents
}

pub proof fn costs_add_up(
  price: UnitPrice,
  cents: Int,
  usage: Int,
  more_cents: Int,
  more_usage: Int,
  all_usage: Int,
) {
  require is_within_cost(cents, price, usage), is_within_cost(more_cents, price, more_usage)
  require usage + more_usage <= all_usage

  claim is_within_cost(cents + more_cents, price, all_usage)
}

pub proof fn whole_cost_is_the_fees(cents: Int, price: UnitPrice) {
  require is_within_cost(cents, price, price.unit_months * parts_per_unit_month)

  claim cents * micros_per_cent <= price.micros
}

pub proof fn cost_fits(signed: UnitPrice, price: UnitPrice, usage: Int) {
  require 0 <= usage <= signed.unit_months * parts_per_unit_month, not signed.is_below(price)

  claim not is_within_cost(Int.max_value(), price, usage)

  prove price.micros * usage <= price.micros * signed.unit_months * parts_per_unit_month
  prove price.micros * usage <= signed.micros * price.unit_months * parts_per_unit_month
}
