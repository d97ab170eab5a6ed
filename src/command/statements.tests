// What the command's statement says.
import server/scenarios
import ../main { with_tool }
import ./running {
  findings, payments, rebated_quarters, refused, report_on, run_on, usual_payments,
}
import ./written { Written, acme, bare_acme, delta, delta_at, step }

// ---- Accounts and cuts

test "in a statement, the deal is just one more contract" with scenarios {
  with_tool(() => {
    (deal, holder) = (delta_at(30), Written { ..acme, free_months: 3 })
    printed = report_on(deal, [holder], "--statement")
    expect report_on(none, [holder, deal], "--statement") == printed
    expect printed == """
      Statement as of 2027-04-01: refund now $0.00, due later $18,000.00, overpaid $0.00
      Prices are effective prices, for one unit for one month.

      A (Acme), signed at $45.00: owed $18,000.00, given back $0.00
        2027-01-01 to 2027-12-31: cut from $45.00 to $30.00, by D -> A
        refund now $0.00
        invoice 2027-04-01 to 2027-06-30: $18,000.00, rebate $9,000.00, to pay $9,000.00
        invoice 2027-07-01 to 2027-09-30: $18,000.00, rebate $4,500.00, to pay $13,500.00
        invoice 2027-10-01 to 2027-12-31: $18,000.00, rebate $4,500.00, to pay $13,500.00

      """

    expect findings(deal, [holder])[0]
      == "As of 2027-04-01: refund $4,500.00, future revenue lost $13,500.00"
    expect run_on(none, [holder, deal]) == refused(`"deal": is needed`)
  })
}

test "a statement with no accounts says that nothing is owed" with scenarios {
  with_tool(() => {
    expect report_on(delta_at(60), [Written { ..acme, free_months: 3 }], "--statement") == """
      Statement as of 2027-04-01: refund now $0.00, due later $0.00, overpaid $0.00
      Prices are effective prices, for one unit for one month.

      Nothing is owed.

      """
  })
}

test "a cut lasts for just the months that have units, even at a price of 0" with scenarios {
  with_tool(() => {
    one_month = Written { ..delta, ramp: [step(50, months: 1, quantity: 1)] }
    expect report_on(one_month, [acme], "--statement")
      .starts_with("Statement as of 2027-04-01: refund now $1,000.00, due later $0.00,")

    starts_free = Written { ..delta, ramp: [step(0, months: 2), step(60, months: 10)] }
    expect payments(starts_free, [acme]) == usual_payments
  })
}

// ---- When paid_through is needed

const undated_acme = Written { ..acme, paid_through: none }

const no_refund: List<Text> = ["refund now $0.00"]

const needs_paid_through: Text =
  "paid_through is needed for each contract that has a cut and starts before as_of"

test "a rebate on an invoice that's still unpaid doesn't come back as a refund" with scenarios {
  with_tool(() => {
    holder = Written { ..acme, given_back: [3000] }
    expect run_on(delta, [Written { ..holder, paid_through: none }], "--statement", "2027-04-02")
      == refused("{needs_paid_through}: A")
    expect payments(delta, [holder], "2027-04-02") == no_refund + rebated_quarters[1..]

    rebated = Written { ..acme, paid_through: "2027-06-30", given_back: [3000, 3000] }
    expect payments(delta, [rebated], "2027-04-02") == no_refund + rebated_quarters[2..]
  })
}

test "each contract that needs paid_through is named, in order of id" with scenarios {
  with_tool(() => {
    birch = Written { ..bare_acme, id: "B", customer: "Birch", ramp: [step(55)] }
    expect run_on(delta, [birch, undated_acme], "--statement")
      == refused("{needs_paid_through}: A, B")
  })
}

test "paid_through isn't needed before the start, with no cut, or in an assessment" with scenarios {
  with_tool(() => {
    expect payments(delta, [undated_acme], "2027-01-01") == no_refund + rebated_quarters
    expect payments(delta_at(60), [undated_acme]) == ["Nothing is owed."]
    expect findings(delta, [undated_acme])[0]
      == "As of 2027-04-01: refund $3,000.00, future revenue lost $9,000.00"
  })
}

// ---- Lump sums

test "a lump sum is all refunded now, and its unpaid invoices are still listed" with scenarios {
  with_tool(() => {
    holder = Written { ..acme, lump_sum: true }
    printed = report_on(delta, [holder], "--statement")
    expect report_on(holder, [delta], "--statement") == printed
    expect printed == """
      Statement as of 2027-04-01: refund now $12,000.00, due later $0.00, overpaid $0.00
      Prices are effective prices, for one unit for one month.

      A (Acme), signed at $60.00: owed $12,000.00, given back $0.00
        2027-01-01 to 2027-12-31: cut from $60.00 to $50.00, by D -> A
        refund now $12,000.00
        invoice 2027-04-01 to 2027-06-30: $18,000.00, rebate $0.00, to pay $18,000.00
        invoice 2027-07-01 to 2027-09-30: $18,000.00, rebate $0.00, to pay $18,000.00
        invoice 2027-10-01 to 2027-12-31: $18,000.00, rebate $0.00, to pay $18,000.00

      """

    expect payments(delta, [each(acme, Written { ..acme, lump_sum: false })]) == usual_payments
  })
}

test "lump_sum doesn't give a contract an account" with scenarios {
  with_tool(() => {
    deal = Written { ..delta_at(60), lump_sum: true }
    expect report_on(deal, [Written { ..undated_acme, lump_sum: true }], "--statement")
      .ends_with("\n\nNothing is owed.\n")
  })
}

test "a lump sum isn't refunded on a guess that its invoice was paid" with scenarios {
  with_tool(() => {
    holder = Written { ..bare_acme, invoice_months: 12, lump_sum: true }
    expect run_on(delta, [holder], "--statement", "2027-01-02")
      == refused("{needs_paid_through}: A")
    expect payments(delta, [Written { ..holder, paid_through: "2026-12-31" }], "2027-01-02") == [
      "refund now $0.00",
      "invoice 2027-01-01 to 2027-12-31: $72,000.00, rebate $12,000.00, to pay $60,000.00",
    ]
  })
}

// ---- Invoices for $0

// It's invoiced monthly, and its last three months cost nothing. A deal at $30 saves it $18,000.
const ends_free = Written { ..bare_acme, ramp: [step(60, months: 9), step(0, months: 3)] }

const free_invoices: List<Text> = [
  "invoice 2027-10-01 to 2027-10-31: $0.00, rebate $0.00, to pay $0.00",
  "invoice 2027-11-01 to 2027-11-30: $0.00, rebate $0.00, to pay $0.00",
  "invoice 2027-12-01 to 2027-12-31: $0.00, rebate $0.00, to pay $0.00",
]

test "a closing refund is released as the invoices for $0 begin" with scenarios {
  with_tool(() => {
    (deal, holder) = (delta_at(30), Written { ..ends_free, paid_through: "2027-09-30" })
    expect payments(deal, [holder], "2030-01-01") == ["refund now $18,000.00"]
    expect payments(deal, [holder], "2027-11-01")
      == ["refund now $15,000.00", free_invoices[1], free_invoices[2], "closing refund $3,000.00"]
    expect payments(deal, [holder], "2027-11-02")
      == ["refund now $16,500.00", free_invoices[2], "closing refund $1,500.00"]
    expect findings(deal, [holder], "2030-01-01")[0]
      == "As of 2030-01-01: refund $13,500.00, future revenue lost $4,500.00"
  })
}

test "an invoice for $0 isn't paid while an earlier one is unpaid" with scenarios {
  with_tool(() => {
    holder = Written { ..ends_free, paid_through: "2027-08-31" }
    expect payments(delta_at(30), [holder], "2030-01-01") == [
      "refund now $12,000.00",
      "invoice 2027-09-01 to 2027-09-30: $6,000.00, rebate $1,500.00, to pay $4,500.00",
      free_invoices[0],
      free_invoices[1],
      free_invoices[2],
      "closing refund $4,500.00",
    ]
  })
}
