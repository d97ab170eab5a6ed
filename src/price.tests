test "prices are compared exactly, even where they're shown alike" {
  third = UnitPrice { micros: 1_000_000, unit_months: 3 }
  nearly = UnitPrice { micros: 333_333, unit_months: 1 }
  expect third.rounded() == nearly.rounded()
  expect nearly.is_below(third) and not third.is_below(nearly)
  expect third.equals(UnitPrice { micros: 2_000_000, unit_months: 6 })
}

test "a price is shown to the nearest millionth, and a half goes up" {
  expect UnitPrice { micros: 2, unit_months: 3 }.rounded() == 0.000001
  expect UnitPrice { micros: 1, unit_months: 2 }.rounded() == 0.000001
  expect UnitPrice { micros: 1, unit_months: 3 }.rounded() == 0
}

test "the largest prices can be compared" {
  top = Int.max_value()
  expect UnitPrice { micros: top - 1, unit_months: top }.is_below(UnitPrice {
    micros: top,
    unit_months: top,
  })
}

test "a saving is rounded down to a cent" {
  dollar = UnitPrice { micros: 1_000_000, unit_months: 1 }
  third = UnitPrice { micros: 1_000_000, unit_months: 3 }
  expect dollar.saving(third, parts_per_unit_month) == 0.66
  expect dollar.saving(third, parts_per_unit_month * 3) == 2
  expect dollar.saving(third, 0) == 0
}
