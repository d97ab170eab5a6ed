// Which spellings the command takes for the same product, customer, value or id.
import json
import server/scenarios
import ../main { with_tool }
import ./running {
  costs_nothing, findings, payments, refused, report_on, run_on, usual_findings, usual_payments,
}
import ./written { Written, acme, attributes, bare_acme, delta, none_of, one_of, same, step }

test "a stray space inside a product doesn't hide a refund" with scenarios {
  with_tool(() => {
    product = each("team  seats", "Team\u{a0}Seats", "Team\tSeats", "Team Se\u{200b}ats")
    holder = Written { ..bare_acme, product: "Team Seats" }
    expect findings(Written { ..delta, product }, [holder]) == usual_findings
  })
}

test "an invisible character in a product doesn't hide a refund" with scenarios {
  with_tool(() => {
    product = each(
      "Team Se\u{ad}ats",
      "Team Seats\u{200e}",
      "Team Seats\u{fe0f}",
      "\u{2066}Team Seats\u{2069}",
    )
    holder = Written { ..acme, product: "Team Seats" }
    expect payments(Written { ..delta, product }, [holder]) == usual_payments
    expect payments(Written { ..delta, product: "Team Se-ats" }, [holder]) == ["Nothing is owed."]
  })
}

test "a misspelled product is another one, and both are named as they were written" with scenarios {
  with_tool(() => {
    product = each("Team Seat", "TeamSeats", " team\u{a0} SEAT")
    deal = Written { ..delta, product }
    holder = Written { ..bare_acme, product: "Team Seats" }
    expect findings(deal, [holder]) == [
      costs_nothing,
      "  A (Acme), signed at $60.00: the deal is for another product "
        + "(\"{product}\", not \"Team Seats\")",
    ]

    printed = json.parse(report_on(deal, [holder], "--json"))
    reason = printed.at("untriggered").item(0).at("reason")
    expect reason.decode<Map<Text, Text>>() == Map.of_pairs([
      ("kind", "other_product"),
      ("deal_product", product),
      ("holder_product", "Team Seats"),
    ])
  })
}

test "a stray space inside a customer doesn't invent a refund" with scenarios {
  with_tool(() => {
    deal = Written { ..delta, customer: "Acme\u{a0}Corp" }
    holder = Written { ..bare_acme, customer: "Acme Corp" }
    expect findings(deal, [holder])
      == [costs_nothing, "  A (Acme Corp), signed at $60.00: the deal is with the same customer"]
    expect report_on(deal, [holder]).starts_with("Deal D (Acme\u{a0}Corp),")
  })
}

test "an invisible character in a customer doesn't invent a refund" with scenarios {
  with_tool(() => {
    expect payments(Written { ..delta, customer: "Acme\u{200e}" }, [acme]) == ["Nothing is owed."]
  })
}

fn delta_in_segment(segment: Str) -> Written {
  Written { ..delta, attributes: attributes([("segment", segment)]) }
}

test "a stray space inside an attribute doesn't get a buyer past none_of" with scenarios {
  with_tool(() => {
    holder = Written { ..bare_acme, clause: none_of("segment", ["public sector"]) }
    expect findings(delta_in_segment("public  sector"), [holder]) == [
      costs_nothing,
      "  A (Acme), signed at $60.00: the clause needs segment to be none of [public sector]",
    ]
  })
}

test "an invisible character doesn't get a buyer past none_of" with scenarios {
  with_tool(() => {
    holder = Written { ..acme, clause: none_of("segment", ["government"]) }
    expect payments(delta_in_segment("govern\u{ad}ment"), [holder]) == ["Nothing is owed."]
    expect run_on(delta_in_segment("\u{200e}"), [holder], "--statement")
      == refused(`contract D has no attribute "segment", which the clause of A tests`)
  })
}

test "stray spaces in attributes and a clause's values don't break a chain" with scenarios {
  with_tool(() => {
    deal = Written {
      ..delta,
      attributes: attributes([("region", "North\u{202f}America"), ("segment", "enterprise")]),
    }

    holder = Written {
      ..bare_acme,
      attributes: attributes([("region", "North America"), ("segment", "mid  market")]),
      clause: same("region"),
    }

    cedar = Written {
      id: "C",
      customer: "Cedar",
      attributes: attributes([("region", "EMEA")]),
      ramp: [step(55)],
      clause: one_of("segment", ["mid\u{a0}market"]),
    }

    expect findings(deal, [holder, cedar]) == [
      "As of 2027-04-01: refund $4,500.00, future revenue lost $13,500.00",
      "  A (Acme), signed at $60.00: refund $3,000.00, future revenue lost $9,000.00",
      "    2027-01-01 to 2027-12-31: cut from $60.00 to $50.00, by D -> A",
      "  C (Cedar), signed at $55.00: refund $1,500.00, future revenue lost $4,500.00",
      "    2027-01-01 to 2027-12-31: cut from $55.00 to $50.00, by D -> A -> C",
    ]
  })
}

test "a contract that's entered twice is refused, with both ids as they were written"
    with scenarios {
  with_tool(() => {
    options = each("", "--statement")
    id = each("A ", "a", "A\u{200b}")
    expect run_on(delta, [acme, Written { ..acme, id }], options)
      == refused("two contracts have the same id, written as \"A\" and \"{id}\"")
    expect run_on(delta, [acme, Written { ..delta, id: "d" }], options)
      == refused(`two contracts have the same id, written as "d" and "D"`)
  })
}

test "a copy of a contract under another id has its own account" with scenarios {
  with_tool(() => {
    expect payments(delta, [acme, Written { ..acme, id: "A2" }]) == usual_payments + usual_payments
  })
}
