// What the command's statement says.
import json
import server/scenarios { run_command }
import ../main { with_tool }
import ./running {
  cuts, findings, needs_paid_through, payments, rebated_quarters, refused, report_on, run_on,
  usual_payments,
}
import ./written { Written, acme, bare_acme, delta, delta_at, no_tests, step, term }

// ---- Accounts and cuts

test "in a statement, the deal is just one more contract" with scenarios {
  with_tool(() => {
    (deal, holder) = (delta_at(30), Written { ..acme, free_months: 3 })
    printed = report_on(deal, [holder], "--statement")
    expect report_on(none, [holder, deal], "--statement") == printed
    expect printed == """
      Statement as of 2027-04-01: refund now $0.00, due later $18,000.00, overpaid $0.00
      Prices are effective prices, for one unit for one month.

      A (Acme), signed at $45.00: owed $18,000.00, given back $0.00
        2027-01-01 to 2027-12-31: cut from $45.00 to $30.00, by D -> A
        refund now $0.00
        invoice 2027-04-01 to 2027-06-30: $18,000.00, rebate $9,000.00, to pay $9,000.00
        invoice 2027-07-01 to 2027-09-30: $18,000.00, rebate $4,500.00, to pay $13,500.00
        invoice 2027-10-01 to 2027-12-31: $18,000.00, rebate $4,500.00, to pay $13,500.00

      """

    expect findings(deal, [holder])[0]
      == "As of 2027-04-01: refund $4,500.00, future revenue lost $13,500.00"
    expect run_on(none, [holder, deal]) == refused(`"deal": is needed`)
  })
}

test "a statement with no accounts says that nothing is owed" with scenarios {
  with_tool(() => {
    expect report_on(delta_at(60), [Written { ..acme, free_months: 3 }], "--statement") == """
      Statement as of 2027-04-01: refund now $0.00, due later $0.00, overpaid $0.00
      Prices are effective prices, for one unit for one month.

      Nothing is owed.

      """
  })
}

test "a cut lasts for just the months that have units, even at a price of 0" with scenarios {
  with_tool(() => {
    one_month = Written { ..delta, ramp: [step(50, months: 1, quantity: 1)] }
    expect report_on(one_month, [acme], "--statement")
      .starts_with("Statement as of 2027-04-01: refund now $1,000.00, due later $0.00,")

    starts_free = Written { ..delta, ramp: [step(0, months: 2), step(60, months: 10)] }
    expect payments(starts_free, [acme]) == usual_payments
  })
}

test "an empty book has a statement with a deal of null, but no assessment" with scenarios {
  with_tool(() => {
    input = `{"as_of": "2027-04-01", "deal": null, "contracts": []}`
    outcome = run_command("--statement --json", input: input)
    expect outcome.exit_code == 0
      and json.parse(outcome.stdout).json()
        == `{"as_of":"2027-04-01","accounts":[],"refund_now":0.00,"due_later":0.00,"overpaid":0.00}`
    expect run_command("--json", input: input) == refused(`"deal": is null`)
  })
}

test "a free trial cuts prices to $0, even through a clause that excludes it" with scenarios {
  with_tool(() => {
    trial = Written { ..delta, ramp: [step(50, months: 1, quantity: 1)], free_months: 1 }
    birch = Written {
      id: "B",
      customer: "Birch",
      ramp: [step(55)],
      invoice_months: 12,
      paid_through: "2027-03-31",
      clause: term(min_percent: 100),
    }

    expect cuts(trial, [acme, birch]) == [
      "A (Acme), signed at $60.00: owed $11,500.00, given back $0.00",
      "2027-01-01 to 2027-01-31: cut from $60.00 to $0.00, by D -> A",
      "2027-02-01 to 2027-12-31: cut from $60.00 to $55.00, by B -> A",
      "B (Birch), signed at $55.00: owed $5,500.00, given back $0.00",
      "2027-01-01 to 2027-01-31: cut from $55.00 to $0.00, by D -> A -> B",
    ]

    expect payments(trial, [acme, birch]) == [
      "refund now $7,000.00",
      "invoice 2027-04-01 to 2027-06-30: $18,000.00, rebate $1,500.00, to pay $16,500.00",
      "invoice 2027-07-01 to 2027-09-30: $18,000.00, rebate $1,500.00, to pay $16,500.00",
      "invoice 2027-10-01 to 2027-12-31: $18,000.00, rebate $1,500.00, to pay $16,500.00",
      "refund now $5,500.00",
    ]
  })
}

// ---- Parts of a month, and of a cent

test "both reports count part of a month alike" with scenarios {
  with_tool(() => {
    deal = Written { ..delta, start: "2027-02-15", ramp: [step(9, months: 1, quantity: 1)] }
    holder = Written {
      ..acme,
      start: "2027-01-31",
      ramp: [step(10, months: 3, quantity: 1)],
      invoice_months: 1,
      paid_through: "2027-02-28",
    }

    cut: Text = "2027-02-15 to 2027-03-14: cut from $10.00 to $9.00, by D -> A"
    expect cuts(deal, [holder]) == ["A (Acme), signed at $10.00: owed $0.94, given back $0.00", cut]
    expect payments(deal, [holder]) == [
      "refund now $0.94",
      "invoice 2027-03-31 to 2027-04-29: $10.00, rebate $0.00, to pay $10.00",
    ]

    expect findings(deal, [holder])[1..]
      == ["  A (Acme), signed at $10.00: refund $0.49, future revenue lost $0.45", "    {cut}"]
  })
}

test "a statement rounds once, and an assessment rounds each reduction" with scenarios {
  with_tool(() => {
    deal = Written { ..delta, ramp: [step(9.995, months: 2, quantity: 1)] }
    holder = Written { ..acme, ramp: [step(10, months: 2, quantity: 1)] }
    xeno = Written {
      id: "X",
      customer: "Xeno",
      start: "2027-02-01",
      ramp: [step(9.999, months: 1, quantity: 1)],
    }

    expect cuts(deal, [holder, xeno]) == [
      "A (Acme), signed at $10.00: owed $0.01, given back $0.00",
      "2027-01-01 to 2027-02-28: cut from $10.00 to $9.995000, by D -> A",
    ]

    expect report_on(deal, [holder, xeno]).lines()[4..] == [
      "Triggered",
      "  A (Acme), signed at $10.00: refund $0.00, future revenue lost $0.00",
      "    2027-01-01 to 2027-01-31: cut from $10.00 to $9.995000, by D -> A",
      "      refund $0.00, future revenue lost $0.00",
      "    2027-02-01 to 2027-02-28: cut from $9.999000 to $9.995000, by D -> A",
      "      refund $0.00, future revenue lost $0.00",
      "",
      "Already due without this deal, and not counted above",
      "  A (Acme), signed at $10.00: 2027-02-01 to 2027-02-28: cut from $10.00 to $9.999000, "
        + "by X -> A",
    ]
  })
}

// ---- When paid_through is needed

const undated_acme = Written { ..acme, paid_through: none }

const no_refund: List<Text> = ["refund now $0.00"]

// The invoices that `acme` hasn't paid, with no rebates.
const whole_quarters: List<Text> = [
  "invoice 2027-04-01 to 2027-06-30: $18,000.00, rebate $0.00, to pay $18,000.00",
  "invoice 2027-07-01 to 2027-09-30: $18,000.00, rebate $0.00, to pay $18,000.00",
  "invoice 2027-10-01 to 2027-12-31: $18,000.00, rebate $0.00, to pay $18,000.00",
]

test "a rebate on an invoice that's still unpaid doesn't come back as a refund" with scenarios {
  with_tool(() => {
    holder = Written { ..acme, given_back: [3000] }
    expect run_on(delta, [Written { ..holder, paid_through: none }], "--statement", "2027-04-02")
      == refused("{needs_paid_through}: A")
    expect payments(delta, [holder], "2027-04-02") == no_refund + rebated_quarters[1..]

    rebated = Written { ..acme, paid_through: "2027-06-30", given_back: [3000, 3000] }
    expect payments(delta, [rebated], "2027-04-02") == no_refund + rebated_quarters[2..]
  })
}

test "each contract that needs paid_through is named, in order of id" with scenarios {
  with_tool(() => {
    birch = Written { ..bare_acme, id: "B", customer: "Birch", ramp: [step(55)] }
    expect run_on(delta, [birch, undated_acme], "--statement")
      == refused("{needs_paid_through}: A, B")
  })
}

test "paid_through isn't needed before the start, with no cut, or in an assessment" with scenarios {
  with_tool(() => {
    expect payments(delta, [undated_acme], "2027-01-01") == no_refund + rebated_quarters
    expect payments(delta_at(60), [undated_acme]) == ["Nothing is owed."]
    expect findings(delta, [undated_acme])[0]
      == "As of 2027-04-01: refund $3,000.00, future revenue lost $9,000.00"
  })
}

test "the deal needs paid_through if it has a cut" with scenarios {
  with_tool(() => {
    (deal, cheaper) = (Written { ..delta, clause: no_tests }, Written { ..acme, ramp: [step(40)] })
    expect run_on(deal, [cheaper], "--statement") == refused("{needs_paid_through}: D")

    dated = Written { ..deal, paid_through: "2027-03-31", invoice_months: 6 }
    expect cuts(dated, [cheaper]) == [
      "D (Delta), signed at $50.00: owed $12,000.00, given back $0.00",
      "2027-01-01 to 2027-12-31: cut from $50.00 to $40.00, by A -> D",
    ]

    expect payments(dated, [cheaper]) == [
      "refund now $6,000.00",
      "invoice 2027-07-01 to 2027-12-31: $30,000.00, rebate $6,000.00, to pay $24,000.00",
    ]
  })
}

test "a cut that hasn't begun needs paid_through" with scenarios {
  with_tool(() => {
    deal = Written { ..delta, start: "2027-07-01" }
    expect payments(deal, [acme]) == no_refund + whole_quarters[..1] + rebated_quarters[2..]
    expect run_on(deal, [undated_acme], "--statement") == refused("{needs_paid_through}: A")
  })
}

test "with no cut, paid_through decides only which invoices are listed" with scenarios {
  with_tool(() => {
    (terms, first_listed) = each((acme, 0), (undated_acme, 1))
    holder = Written { ..terms, given_back: [250] }
    expect cuts(delta_at(60), [holder], "2027-04-02")
      == ["A (Acme), signed at $60.00: owed $0.00, given back $250.00"]
    expect payments(delta_at(60), [holder], "2027-04-02")
      == no_refund + whole_quarters[first_listed..] + [Text("overpaid $250.00")]
  })
}

// ---- Lump sums

test "a lump sum is all refunded now, and its unpaid invoices are still listed" with scenarios {
  with_tool(() => {
    holder = Written { ..acme, lump_sum: true }
    printed = report_on(delta, [holder], "--statement")
    expect report_on(holder, [delta], "--statement") == printed
    expect printed == """
      Statement as of 2027-04-01: refund now $12,000.00, due later $0.00, overpaid $0.00
      Prices are effective prices, for one unit for one month.

      A (Acme), signed at $60.00: owed $12,000.00, given back $0.00
        2027-01-01 to 2027-12-31: cut from $60.00 to $50.00, by D -> A
        refund now $12,000.00
        invoice 2027-04-01 to 2027-06-30: $18,000.00, rebate $0.00, to pay $18,000.00
        invoice 2027-07-01 to 2027-09-30: $18,000.00, rebate $0.00, to pay $18,000.00
        invoice 2027-10-01 to 2027-12-31: $18,000.00, rebate $0.00, to pay $18,000.00

      """

    expect payments(delta, [each(acme, Written { ..acme, lump_sum: false })]) == usual_payments
  })
}

test "lump_sum doesn't give a contract an account" with scenarios {
  with_tool(() => {
    deal = Written { ..delta_at(60), lump_sum: true }
    expect report_on(deal, [Written { ..undated_acme, lump_sum: true }], "--statement")
      .ends_with("\n\nNothing is owed.\n")
  })
}

test "a lump sum isn't refunded on a guess that its invoice was paid" with scenarios {
  with_tool(() => {
    holder = Written { ..bare_acme, invoice_months: 12, lump_sum: true }
    expect run_on(delta, [holder], "--statement", "2027-01-02")
      == refused("{needs_paid_through}: A")
    expect payments(delta, [Written { ..holder, paid_through: "2026-12-31" }], "2027-01-02") == [
      "refund now $0.00",
      "invoice 2027-01-01 to 2027-12-31: $72,000.00, rebate $12,000.00, to pay $60,000.00",
    ]
  })
}

// ---- Invoices for $0

// It's invoiced monthly, and its last three months cost nothing. A deal at $30 saves it $18,000.
const ends_free = Written { ..bare_acme, ramp: [step(60, months: 9), step(0, months: 3)] }

const free_invoices: List<Text> = [
  "invoice 2027-10-01 to 2027-10-31: $0.00, rebate $0.00, to pay $0.00",
  "invoice 2027-11-01 to 2027-11-30: $0.00, rebate $0.00, to pay $0.00",
  "invoice 2027-12-01 to 2027-12-31: $0.00, rebate $0.00, to pay $0.00",
]

test "a closing refund is released as the invoices for $0 begin" with scenarios {
  with_tool(() => {
    (deal, holder) = (delta_at(30), Written { ..ends_free, paid_through: "2027-09-30" })
    expect payments(deal, [holder], "2030-01-01") == ["refund now $18,000.00"]
    expect payments(deal, [holder], "2027-11-01")
      == ["refund now $15,000.00", free_invoices[1], free_invoices[2], "closing refund $3,000.00"]
    expect payments(deal, [holder], "2027-11-02")
      == ["refund now $16,500.00", free_invoices[2], "closing refund $1,500.00"]
    expect findings(deal, [holder], "2030-01-01")[0]
      == "As of 2030-01-01: refund $13,500.00, future revenue lost $4,500.00"
  })
}

test "an invoice for $0 isn't paid while an earlier one is unpaid" with scenarios {
  with_tool(() => {
    holder = Written { ..ends_free, paid_through: "2027-08-31" }
    expect payments(delta_at(30), [holder], "2030-01-01") == [
      "refund now $12,000.00",
      "invoice 2027-09-01 to 2027-09-30: $6,000.00, rebate $1,500.00, to pay $4,500.00",
      free_invoices[0],
      free_invoices[1],
      free_invoices[2],
      "closing refund $4,500.00",
    ]
  })
}

test "an opening invoice for $0 is paid once it begins, but covers no lump sum" with scenarios {
  with_tool(() => {
    ramp = [step(0, months: 3), step(60, months: 9)]
    unpaid = Written { ..acme, ramp, lump_sum: true, paid_through: "2026-12-31" }
    expect cuts(delta_at(30), [unpaid], "2027-01-02")[0]
      == "A (Acme), signed at $45.00: owed $18,000.00, given back $0.00"
    expect payments(delta_at(30), [unpaid], "2027-01-02") == [
      "refund now $0.00",
      "invoice 2027-04-01 to 2027-06-30: $18,000.00, rebate $9,000.00, to pay $9,000.00",
      "invoice 2027-07-01 to 2027-09-30: $18,000.00, rebate $4,500.00, to pay $13,500.00",
      "invoice 2027-10-01 to 2027-12-31: $18,000.00, rebate $4,500.00, to pay $13,500.00",
    ]

    paid = Written { ..unpaid, paid_through: "2027-04-01" }
    expect payments(delta_at(30), [paid], "2027-04-02")
      == [Text("refund now $18,000.00")] + whole_quarters[1..]
  })
}
