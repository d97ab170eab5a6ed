// Mistakes in the input, and the messages that name them.
import json
import server/scenarios { run_command }
import ../main { example_deal, with_tool }
import ../samples { invisibles }
import ./running { needs_paid_through, refused, run_on }
import ./written { Mistake, Written, acme, attributes, bare_acme, delta, one_of, same, step }

// Returns the message with which examples/deal.json is refused, once `from` is mistyped as `to`.
fn refusal_of(from: Str, to: Str) -> Text {
  outcome = run_command("", input: example_deal().replace(from, to))
  expect outcome.exit_code == 1 and outcome.stdout == ""
  outcome.stderr.trim_prefix("best-price: ").trim()
}

test "a mistake in the input is refused, and named" with scenarios {
  with_tool(() => {
    expect refusal_of("free_months", "free_month").contains("Did you mean free_months?")
    expect refusal_of(`"max_percent"`, `"max"`).contains("Did you mean max_percent?")
    expect refusal_of("[2400]", "[-1]") == `"deal.credits[0]": must be at least 0`
    expect refusal_of("[2400]", "[24.001]")
      == `"deal.credits[0]": must have at most 2 digits after the point`
    expect refusal_of("[2400]", "[99999]")
      == "contract DELTA-27: its credits are more than its fees"
    expect refusal_of("2027-02-01", "2027-02-30")
      == `"deal.start": must be a date, such as 2026-01-02`
    expect refusal_of(`"months": 6`, `"months": 0`) == `"deal.ramp[0].months": must be at least 1`
    expect refusal_of(`"Acme"`, `" "`) == `"contracts[0].customer": can't be blank`
    expect refusal_of(`"volume"`, `"size"`)
      .ends_with("must be same, one_of, none_of, volume or term")
    expect refusal_of(`"max_percent": 100`, `"min_percent": 101, "max_percent": 100`)
      == `"contracts[0].clause.tests[1]": min_percent is above max_percent`
    expect refusal_of(`"attribute": "segment"`, `"attribute": "sector"`)
      == `contract DELTA-27 has no attribute "sector", which the clause of BIRCH-26 tests`
    expect refusal_of("BIRCH-26", "ACME-26") == "two contracts have the id ACME-26"
  })
}

test "a blank isn't taken for an attribute's value" with scenarios {
  with_tool(() => {
    blank = each(`""`, `" "`, `"\u00a0\u200b"`)
    expect refusal_of(`"EMEA"`, blank)
      == `contract DELTA-27 has no attribute "region", which the clause of ACME-26 tests`
    expect refusal_of(`"commercial"`, blank)
      == `contract DELTA-27 has no attribute "segment", which the clause of BIRCH-26 tests`
    expect refusal_of(`"education"`, blank)
      == `"contracts[1].clause.tests[0].values[1]": can't be blank`
  })
}

test "a name that's only an invisible character is blank, wherever it is" with scenarios {
  with_tool(() => {
    for char in invisibles {
      blank = json.quote("{char}")
      expect refusal_of(`"ACME-26"`, blank) == `"contracts[0].id": can't be blank`
      expect refusal_of(`"Acme"`, blank) == `"contracts[0].customer": can't be blank`
      expect refusal_of(`"Seats"`, blank) == `"deal.product": can't be blank`
      expect refusal_of(`"education"`, blank).ends_with(`values[1]": can't be blank`)
      expect refusal_of(`"EMEA"`, blank).contains(`has no attribute "region"`)
    }
  })
}

test "a one_of with no values is refused, whatever contract it's in" with scenarios {
  with_tool(() => {
    deal = Written { ..delta, attributes: attributes([("region", "EMEA")]) }
    unfilled = Written { ..bare_acme, clause: one_of("region", []) }
    holder = each(
      unfilled,
      Written { ..unfilled, product: "Disk" },
      Written { ..unfilled, start: "2020-01-01" },
    )

    options = each("", "--json", "--statement")
    expect run_on(deal, [holder], options)
      == refused(`"contracts[0].clause.tests[0].values": needs at least one value`)
    expect run_on(Written { ..deal, clause: unfilled.clause }, [bare_acme], options)
      == refused(`"deal.clause.tests[0].values": needs at least one value`)
  })
}

test "a step with no units is refused, whatever contract it's in" with scenarios {
  with_tool(() => {
    options = each("", "--statement")
    ramp = [step(50, months: 1, quantity: 1), step(50, months: 11, quantity: 0)]
    expect run_on(Written { ..delta, ramp }, [acme], options)
      == refused(`"deal.ramp[1].quantity": must be at least 1`)
    expect run_on(delta, [Written { ..acme, ramp, product: each("Seats", "Disk") }], options)
      == refused(`"contracts[0].ramp[1].quantity": must be at least 1`)
  })
}

test "a lump_sum that isn't true or false is refused, and named" with scenarios {
  with_tool(() => {
    value = each(`"yes"`, "1", "0", `"true"`, "null", "[]")
    mistake = Mistake { field: "lump_sum", value }
    reason = if value == "null" { "is null" } else { "must be true or false" }
    options = each("", "--statement")
    expect run_on(delta, [Written { ..bare_acme, mistake }], options)
      == refused("\"contracts[0].lump_sum\": {reason}")
    expect run_on(Written { ..delta, mistake }, [bare_acme], options)
      == refused("\"deal.lump_sum\": {reason}")
  })
}

test "a bad invoice_months or given_back is refused, and named" with scenarios {
  with_tool(() => {
    (field, value, message) = each(
      ("invoice_months", "0", `"contracts[0].invoice_months": must be at least 1`),
      ("given_back", "[-1]", `"contracts[0].given_back[0]": must be at least 0`),
      (
        "given_back",
        "[1.005]",
        `"contracts[0].given_back[0]": must have at most 2 digits after the point`,
      ),
      ("given_back", "[72000, 0.01]", "contract A: its given_back adds up to more than its fees"),
    )

    holder = Written { ..bare_acme, mistake: Mistake { field, value } }
    expect run_on(delta, [holder], each("", "--statement")) == refused(message)
  })
}

test "a statement refuses a misspelled field, or a missing attribute" with scenarios {
  with_tool(() => {
    misspelled = Written { ..bare_acme, mistake: Mistake { field: "givenback", value: "[1]" } }
    outcome = run_on(none, [misspelled], "--statement")
    expect outcome.exit_code == 1 and outcome.stderr.contains("Did you mean given_back?")

    holder = Written {
      ..bare_acme,
      attributes: attributes([("region", "EU")]),
      clause: same("region"),
    }

    echo = Written { id: "E", customer: "Echo", ramp: [step(40)] }
    expect run_on(none, [holder, echo], "--statement")
      == refused(`contract E has no attribute "region", which the clause of A tests`)
  })
}

test "of a faulty contract and a repeated id, the one that comes first is named" with scenarios {
  with_tool(() => {
    options = each("", "--statement")
    repeat = Written { ..acme, id: "a" }
    expect run_on(delta, [Written { ..acme, free_months: 13 }, repeat], options)
      == refused("contract A: it has more free months than months")
    expect run_on(delta, [acme, Written { ..repeat, free_months: 13 }], options)
      == refused(`two contracts have the same id, written as "A" and "a"`)
  })
}

test "an empty ramp is named before its free months" with scenarios {
  with_tool(() => {
    expect run_on(delta, [Written { ..acme, ramp: [], free_months: 1 }], each("", "--statement"))
      == refused("contract A: its ramp has no units")
  })
}

test "a missing attribute is named before a missing paid_through" with scenarios {
  with_tool(() => {
    in_eu = attributes([("region", "EU")])
    holder = Written { ..acme, attributes: in_eu, clause: same("region"), paid_through: none }
    expect run_on(delta, [holder], "--statement")
      == refused(`contract D has no attribute "region", which the clause of A tests`)
    expect run_on(Written { ..delta, attributes: in_eu }, [holder], "--statement")
      == refused("{needs_paid_through}: A")
  })
}
