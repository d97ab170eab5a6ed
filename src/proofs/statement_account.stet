// Lemmas that carry what's proved of invoices, savings and their payback over to an account.
part of best_price

spec fn reports_account(
  account: Account,
  contracts: [Contract],
  holder: Contract,
  cuts: [Cut],
  as_of: Date,
) -> Bool {
  opaque
  cut_spec.shows_party(account.holder, holder)
    and account.given_back.units == contract.cents_given_back(holder.terms)
    and account.cuts.size == cuts.size
    and (every at, cut in cuts { copies_cut(account.cuts[at], contracts, holder, cut) })
    and statement_spec.lists_unpaid_invoices(account, holder, as_of)
    and statement_spec.has_account_amounts(account, holder, cuts.map(drop_of))
    and keeps_payback_rules(account, holder, as_of)
}

// The rules about paying back that hold of one account, whatever else is in the book.
spec fn keeps_payback_rules(account: Account, holder: Contract, as_of: Date) -> Bool {
  opaque
  statement_spec.account_adds_up(account)
    and statement_spec.stays_within_invoices(account, holder)
    and statement_spec.settles_any_lump_sum(account, holder)
    and statement_spec.settles_in_the_end(account, holder, as_of)
}

// These are the claims of `invoicing.invoices_for`, `invoicing.count_paid` and `payback.plan`.
spec fn is_planned(
  account: Account,
  holder: Contract,
  invoices: [invoicing.Invoice],
  saved: [Usd],
  paid: Int,
  as_of: Date,
) -> Bool {
  given_back = account.given_back.units
  refunded = given_back + account.refund_now.units
  invoices.size == statement_spec.invoice_count(holder)
    and invoices.size >= 1
    and invoicing.are_first_invoices(holder, invoices)
    and invoices[invoices.size - 1].days.end == holder.days.end
    and invoices[invoices.size - 1].running_total.units == holder.price.micros / micros_per_cent
    and saved.size == invoices.size
    and 0 <= paid <= invoices.size
    and (every at in 0..invoices.size {
      (at < paid) == statement_spec.counts_as_paid(holder, at, as_of)
    })
    and given_back == contract.cents_given_back(holder.terms)
    and account.owed == saved[saved.size - 1]
    and account.refund_now.units
      == (if paid == 0 {
        0
      } else {
        refundable = if holder.terms.lump_sum { account.owed } else { saved[paid - 1] }
        max(min(refundable.units, invoices[paid - 1].running_total.units) - given_back, 0)
      })
    and account.invoices.size == invoices.size - paid
    and payback.are_rebated(account.invoices, invoices[paid..], saved[paid..], refunded)
    and account.closing_refund.units
      == max(account.owed.units - refunded - payback.rebates(account.invoices), 0)
    and account.overpaid.units == max(given_back - account.owed.units, 0)
}

proof fn amounts_follow_the_rules(
  account: Account,
  holder: Contract,
  drops: [cut_spec.Drop],
  invoices: [invoicing.Invoice],
  saved: [Usd],
  paid: Int,
  as_of: Date,
) {
  require is_planned(account, holder, invoices, saved, paid, as_of)
  require every at, amount in saved {
    amount.units == statement_spec.saved(holder, drops, invoices[at].days.end)
  }

  claim statement_spec.has_account_amounts(account, holder, drops)
}

proof fn plan_keeps_payback_rules(
  account: Account,
  holder: Contract,
  invoices: [invoicing.Invoice],
  saved: [Usd],
  paid: Int,
  as_of: Date,
) {
  require is_planned(account, holder, invoices, saved, paid, as_of)
  require 0 <= account.owed.units * micros_per_cent <= holder.price.micros
  require account.refund_now.units + payback.rebates(account.invoices)
    <= max(account.owed.units - account.given_back.units, 0)

  claim keeps_payback_rules(account, holder, as_of)

  prove statement_spec.account_adds_up(account)

  nothing_is_held_for_ever(account, holder, invoices, saved, paid, as_of)
}

// Every invoice has begun by the end of the term, so only one above $0 can then be unpaid.
proof fn nothing_is_held_for_ever(
  account: Account,
  holder: Contract,
  invoices: [invoicing.Invoice],
  saved: [Usd],
  paid: Int,
  as_of: Date,
) {
  require is_planned(account, holder, invoices, saved, paid, as_of)
  require account.owed.units * micros_per_cent <= holder.price.micros

  claim statement_spec.settles_in_the_end(account, holder, as_of)

  if paid < invoices.size { prove not statement_spec.counts_as_paid(holder, paid, as_of) }
}
