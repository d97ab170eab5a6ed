fn price_of(ramp: [Step], free_months: NonNegative = 0, credits: [Credit] = []) -> FineUsd {
  effective_price(months_of(ramp), free_months, credits).rounded()
}

const flat_year = Step { months: 12, quantity: 100, unit_price: 60 }

test "a plain contract's effective price is the one that it states" {
  expect price_of([flat_year]) == 60
}

test "free months and credits are spread over the whole term" {
  expect price_of([flat_year], free_months: 3) == 45
  expect price_of([flat_year], credits: [1000, 200]) == 59
  expect price_of([flat_year], free_months: 3, credits: [1200]) == 44
}

test "a ramp is weighted by its quantities, and its first months are the free ones" {
  ramp = [
    Step { months: 2, quantity: 10, unit_price: 100 },
    Step { months: 2, quantity: 40, unit_price: 50 },
  ]
  expect price_of(ramp) == 60
  expect price_of(ramp, free_months: 1) == 50
  expect price_of(ramp, free_months: 3) == 20
}

test "a price may be zero, but not negative" {
  expect price_of([flat_year], free_months: 12) == 0
  expect price_of([flat_year], credits: [72_000]) == 0
  expect price_of([flat_year], credits: [72_000, 0.01]) fails :credits_exceed_fees
  expect price_of([flat_year], free_months: 13) fails :too_many_free_months
}

test "a contract's sums have to fit" {
  expect price_of([Step { ..flat_year, quantity: Int.max_value(), unit_price: 0 }]) fails :too_large
  expect price_of([Step { ..flat_year, quantity: 1 << 40 }]) fails :too_large

  // Here each month's fee fits, and only their sum doesn't.
  expect price_of([Step { ..flat_year, quantity: 1 << 36 }]) fails :too_large
}
