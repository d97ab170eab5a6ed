// Lemmas about the order of a contract's invoices.
part of invoicing

proof fn invoices_go_forward(holder: Contract, invoices: [Invoice], from: Int, to: Int) {
  require are_first_invoices(holder, invoices), 0 <= from <= to < invoices.size
  decreases to

  claim invoices[from].days.first <= invoices[to].days.first

  if from < to { invoices_go_forward(holder, invoices, from, to - 1) }
}

// An invoice after an unpaid one starts later still, so it hasn't been paid for. Nor can it be
// waived, since an earlier one is unpaid.
proof fn later_invoices_are_unpaid(
  holder: Contract,
  invoices: [Invoice],
  unpaid: Int,
  as_of: Date,
) {
  require are_first_invoices(holder, invoices), 0 <= unpaid < invoices.size
  require not counts_as_paid(holder, unpaid, as_of)

  claim every at in unpaid..invoices.size { not counts_as_paid(holder, at, as_of) } by {
    // Its first day is no sooner than the unpaid one's, which hasn't been paid for.
    invoices_go_forward(holder, invoices, unpaid, at)
  }
}
