test "a total that doesn't fit is refused" {
  expect total([Usd.units(Int.max_value()), 0.01]) fails :totals_too_large
}
