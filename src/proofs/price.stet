// Lemmas about the arithmetic of savings.
part of price

pub proof fn saving_is_within_cost(
  cents: Int,
  signed: UnitPrice,
  before: UnitPrice,
  after: UnitPrice,
  usage: Int,
) {
  require usage >= 0, is_saving(cents, before, after, usage), not signed.is_below(before)

  claim cents >= 0 and is_within_cost(cents, signed, usage)
}

pub proof fn whole_cost_is_the_fees(cents: Int, price: UnitPrice) {
  require is_within_cost(cents, price, price.unit_months * parts_per_unit_month)

  claim cents * micros_per_cent <= price.micros
}

pub proof fn cost_fits(signed: UnitPrice, price: UnitPrice, usage: Int) {
  require 0 <= usage <= signed.unit_months * parts_per_unit_month, not signed.is_below(price)

  claim not is_within_cost(Int.max_value(), price, usage)
}
