// Money, and effective unit prices. A price is an exact fraction, so rounding never decides whether
// one contract undercuts another.
part proofs/price

import big { Integer }

pub type Usd = Decimal(2)

// Dollars to six places, since one unit may cost much less than a cent.
pub type FineUsd = Decimal(6)

pub const micros_per_cent = 10_000

// The code and its claims both use that number, so a slip in it would fool them alike. This holds
// it to the two types.
claim FineUsd.units(micros_per_cent) == 0.01 and Usd.units(1) == 0.01

pub type NonNegative = Int where it >= 0
pub type Positive = Int where it >= 1

// What one unit costs for one month: `micros` millionths of a dollar buy `unit_months` of them.
// Compare two by `is_below` or `equals`, since the fraction isn't in its lowest terms.
pub data UnitPrice { micros: NonNegative, unit_months: Positive }

pub fn UnitPrice.is_below(self, other: UnitPrice) -> Bool {
  claim result == (@micros * other.unit_months < other.micros * @unit_months)

  i128(@micros) * other.unit_months < i128(other.micros) * @unit_months
}

pub fn UnitPrice.equals(self, other: UnitPrice) -> Bool {
  claim result == (@micros * other.unit_months == other.micros * @unit_months)

  not @is_below(other) and not other.is_below(self)
}

// The price to six places, for showing. Nothing is worked out from this.
pub fn UnitPrice.rounded(self) -> FineUsd {
  claim @is_shown_as(result)

  FineUsd.units(@micros).div(@unit_months, :half_up)
}

// `shown` is within half a millionth of a dollar of the price.
pub spec fn UnitPrice.is_shown_as(self, shown: FineUsd) -> Bool {
  opaque
  (2 * shown.units - 1) * @unit_months <= 2 * @micros < (2 * shown.units + 1) * @unit_months
}

// Usage is counted in parts of a unit-month. This number divides by 28, 29, 30 and 31, so a day of
// any month is a whole number of parts.
pub const parts_per_unit_month = 377_580

pub type Usage = i128 where it >= 0

// How much less `usage` costs at the price `lower`. It's rounded down to a cent, so that rounding
// never takes a customer below that price. Returns none if it's too large for a Usd.
pub fn UnitPrice.saving(self, lower: UnitPrice, usage: Usage) -> Usd? {
  require lower.is_below(self)

  claim if result is some(saved) { is_saving(saved.units, self, lower, usage) }
  claim if result is none { is_within_cost(Int.max_value(), self, usage) }

  gap = i128(@micros) * lower.unit_months - i128(lower.micros) * @unit_months
  dividend = Integer.from_i128(gap).mul(Integer.from_i128(usage))
  divisor = Integer.from_i128(i128(@unit_months) * lower.unit_months)
    .mul_int(parts_per_unit_month * micros_per_cent)
  cents = dividend.div_rem_floor(divisor) else panic("a price has some unit-months")
  Usd.units(try cents.quotient.to_int())
}

// `cents` is the exact saving on this usage, rounded down.
pub spec fn is_saving(cents: Int, before: UnitPrice, after: UnitPrice, usage: Int) -> Bool {
  opaque
  top = (before.micros * after.unit_months - after.micros * before.unit_months) * usage
  bottom = before.unit_months * after.unit_months * (parts_per_unit_month * micros_per_cent)
  cents >= 0 and cents * bottom <= top < (cents + 1) * bottom
}

// `cents` is no more than this usage costs at `price`.
pub spec fn is_within_cost(cents: Int, price: UnitPrice, usage: Int) -> Bool {
  cents * price.unit_months * (parts_per_unit_month * micros_per_cent) <= price.micros * usage
}
