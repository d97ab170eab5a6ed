// Money, and effective unit prices. A price is an exact fraction, so rounding never decides whether
// one contract undercuts another.

pub type Usd = Decimal(2)

// Dollars to six places, since one unit may cost much less than a cent.
pub type FineUsd = Decimal(6)

pub const micros_per_cent = 10_000

pub type NonNegative = Int where it >= 0
pub type Positive = Int where it >= 1

// What one unit costs for one month: `micros` millionths of a dollar buy `unit_months` of them.
// Compare two by `is_below` or `equals`, since the fraction isn't in its lowest terms.
pub data UnitPrice { micros: NonNegative, unit_months: Positive }

pub fn UnitPrice.is_below(self, other: UnitPrice) -> Bool {
  claim result == (@micros * other.unit_months < other.micros * @unit_months)

  i128(@micros) * other.unit_months < i128(other.micros) * @unit_months
}

pub fn UnitPrice.equals(self, other: UnitPrice) -> Bool {
  not @is_below(other) and not other.is_below(self)
}

// The price to six places, for showing. Nothing is worked out from this.
pub fn UnitPrice.rounded(self) -> FineUsd { FineUsd.units(@micros).div(@unit_months, :half_up) }
