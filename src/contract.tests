import ./samples { date, matching, plain }

test "a contract is in force for whole months from its start" {
  year = Contract(plain("A", 60, "2027-03-15")).days
  expect year.first_date() == date("2027-03-15") and year.last_date() == date("2028-03-14")
  expect year.size() == 366
  expect Contract(plain("A", 60, "2027-01-31", 1)).days.last_date() == date("2027-02-27")
}

test "a contract's price takes in its free months and credits" {
  terms = Terms { ..plain("A", 60), free_months: 3, credits: [120] }
  expect Contract(terms).price.rounded() == 44
}

test "a term has to fit in the calendar" {
  expect Contract(plain("A", 60, "9999-01-01")) fails :ends_too_late
  expect Contract(plain("A", 60, months: Int.max_value())) fails :ends_too_late
  expect Contract(Terms { ..plain("A", 60), ramp: [] }) fails :no_units
}

test "only a contract with a clause has to match another" {
  buyer = Contract(plain("B", 50))
  expect Contract(matching(plain("A", 60), ["B"])).must_match(buyer)
  expect not Contract(matching(plain("A", 60), ["C"])).must_match(buyer)
  expect not Contract(plain("A", 60)).must_match(buyer)
}
