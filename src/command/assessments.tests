// What the command's assessment says.
import json
import server/scenarios { run_command }
import ../main { example_deal, with_tool }
import ./running { findings, report_on, usual_findings }
import ./written { Written, acme, attributes, bare_acme, delta, none_of }

test "a clause's values are read whatever their spelling" with scenarios {
  with_tool(() => {
    // Birch's cut comes through Acme, which is commercial.
    outcome = run_command("", input: example_deal().replace(`"education"`, `" COMMERCIAL "`))
    expect outcome.stdout.contains("refund $2,400.00, future revenue lost $10,800.00\nPrices")
  })
}

test "a none_of with no values excludes nobody" with scenarios {
  with_tool(() => {
    deal = Written { ..delta, attributes: attributes([("region", "EMEA")]) }
    expect findings(deal, [Written { ..bare_acme, clause: none_of("region", []) }])
      == usual_findings
  })
}

test "prepaid days are refunded even if they haven't come" with scenarios {
  with_tool(() => {
    prepaid = Written { ..bare_acme, paid_through: "2027-12-31" }
    expect findings(Written { ..delta, start: "2027-07-01" }, [prepaid]) == [
      "As of 2027-04-01: refund $6,000.00, future revenue lost $0.00",
      "  A (Acme), signed at $60.00: refund $6,000.00, future revenue lost $0.00",
      "    2027-07-01 to 2027-12-31: cut from $60.00 to $50.00, by D -> A",
    ]
  })
}

test "an assessment ignores how a contract is invoiced, and what it's been given back"
    with scenarios {
  with_tool(() => {
    holder = each(
      Written { ..bare_acme, invoice_months: 60 },
      Written { ..bare_acme, given_back: [1000, 500] },
      Written { ..bare_acme, given_back: [72_000] },
    )

    expect findings(delta, [holder]) == usual_findings
  })
}

test "an assessment ignores lump_sum" with scenarios {
  with_tool(() => {
    lump_sum = each(true, false)
    holder = Written { ..bare_acme, invoice_months: 3, lump_sum }
    expect findings(Written { ..delta, lump_sum }, [holder]) == usual_findings
  })
}

test "a reason with no details is just its kind in the JSON" with scenarios {
  with_tool(() => {
    (holder, reason) = each(
      (Written { ..acme, customer: "delta" }, `{"kind":"same_customer"}`),
      (Written { ..acme, start: "2026-01-01" }, `{"kind":"no_shared_days"}`),
    )

    printed = json.parse(report_on(delta, [holder], "--json"))
    expect printed.at("untriggered").item(0).at("reason").json() == reason
  })
}
