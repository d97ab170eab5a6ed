test "each refusal says what's wrong" {
  expect Refusal.totals_too_large.message() == "the amounts are too large to add up"
  expect pricing.Problem.all.map(problem => Refusal.bad_contract("A", problem).message()) == [
    "contract A: its ramp has no units",
    "contract A: it has more free months than months",
    "contract A: its credits are more than its fees",
    "contract A: its given_back adds up to more than its fees",
    "contract A: its fees or quantities are too large to add up",
    "contract A: its last day has to be before 9999-12-31",
  ]
}
