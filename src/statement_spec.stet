// Says what a right statement holds. Only claims use this, and its amounts are in cents.
import time { Date }
import ./best_price { Account, PriceCut, Refusal, Statement }
import ./contract { Contract, cents_given_back, month_start }
import ./cut_spec { Drop, is_true_chain, shows_drop, shows_party }
import ./due { is_due_on, is_lowered }
import ./input_spec { has_what_is_read, lacks }
import ./payback { UnpaidInvoice }
import ./price { micros_per_cent, parts_per_unit_month }
import ./pricing { net_fees, schedule }

// What's been given back and what will be come to exactly what's owed plus what's overpaid.
pub spec fn account_adds_up(account: Account) -> Bool {
  returned(account, account.invoices.size) + account.closing_refund.units
      == account.owed.units + account.overpaid.units
    and account.owed >= 0
    and account.given_back >= 0
    and account.refund_now >= 0
    and account.closing_refund >= 0
    and account.overpaid >= 0
    and every invoice in account.invoices { 0 <= invoice.rebate <= invoice.amount }
}

// No refund or rebate takes the total given back above what has been invoiced by then, and in the
// end no more has gone back than the fees.
pub spec fn stays_within_invoices(account: Account, holder: Contract) -> Bool {
  paid = paid_count(account, holder)
  in_all = returned(account, account.invoices.size) + account.closing_refund.units
  (account.refund_now == 0 or returned(account, 0) <= invoiced(holder, paid))
    and (every at, invoice in account.invoices {
      invoice.rebate == 0 or returned(account, at + 1) <= invoiced(holder, paid + at + 1)
    })
    and (account.closing_refund == 0 or in_all <= invoiced(holder, invoice_count(holder)))
    and in_all * micros_per_cent <= holder.price.micros
}

// Money is refunded only if the terms say that each invoice which it rests on was paid, or else
// that invoice is for nothing.
pub spec fn refunds_on_no_guess(account: Account, holder: Contract) -> Bool {
  if account.refund_now == 0 { return true }
  last_paid = holder.terms.paid_through else return false
  every at in 0..paid_count(account, holder) {
    invoiced_until(holder, at) <= last_paid.day_number() or invoice_amount(holder, at) == 0
  }
}

// A customer who takes a lump sum is left waiting only if its paid invoices come to less than it's
// owed.
pub spec fn settles_any_lump_sum(account: Account, holder: Contract) -> Bool {
  if holder.terms.lump_sum and account.owed.units <= invoiced(holder, paid_count(account, holder)) {
    due_later(account) == 0
  } else {
    true
  }
}

// Once the term has ended and every invoice above $0 has been paid for, nothing is due later.
pub spec fn settles_in_the_end(account: Account, holder: Contract, as_of: Date) -> Bool {
  is_paid_up = every at in 0..invoice_count(holder) {
    invoice_amount(holder, at) == 0 or invoiced_until(holder, at) <= holder.last_paid_day(as_of)
  }

  if is_paid_up and holder.days.end <= as_of.day_number() { due_later(account) == 0 } else { true }
}

// The account's cuts are the ones that are due, and its amounts follow from them by the rules.
pub spec fn follows_the_rules(
  account: Account,
  holder: Contract,
  book: [Contract],
  as_of: Date,
) -> Bool {
  opaque
  (not account.cuts.is_empty() or account.given_back > 0)
    and lists_unpaid_invoices(account, holder, as_of)
    and any drops: Drops {
      are_due(account.cuts, holder, drops.list, book)
        and has_account_amounts(account, holder, drops.list)
    }
}

pub spec data Drops { list: [Drop] }

// Each cut is from the signed price to the lower one that's due, by a true chain. They're in order
// of date with no day in two, and they cover every day on which a lower price is due.
pub spec fn are_due(cuts: [PriceCut], holder: Contract, drops: [Drop], book: [Contract]) -> Bool {
  opaque
  cuts.size == drops.size
    and (every at, drop in drops {
      shows_drop(cuts[at], drop)
        and drop.before == holder.price
        and drop.after.is_below(drop.before)
        and is_due_on(book, drop.days, holder, drop.after)
        and is_true_chain(cuts[at].chain, holder, drop, book)
    })
    and (every at in 1..drops.size { drops[at - 1].days.end <= drops[at].days.first })
    and every day: Int {
      if is_lowered([], book, day, holder) {
        any drop in drops { drop.days.has(day) }
      }
    }
}

pub spec fn lists_unpaid_invoices(account: Account, holder: Contract, as_of: Date) -> Bool {
  opaque
  paid = paid_count(account, holder)
  paid >= 0
    and (every at in 0..invoice_count(holder) { (at < paid) == counts_as_paid(holder, at, as_of) })
    and every at, invoice in account.invoices { shows_invoice(invoice, holder, paid + at) }
}

// An invoice counts as paid if its first day has been paid for. So does one for $0 that starts
// before `as_of`, if every earlier invoice counts as paid.
pub spec fn counts_as_paid(holder: Contract, at: Int, as_of: Date) -> Bool {
  decreases at

  first_day = invoiced_until(holder, at)
  first_day <= holder.last_paid_day(as_of)
    or (invoice_amount(holder, at) == 0
      and first_day < as_of.day_number()
      and every earlier in 0..at { counts_as_paid(holder, earlier, as_of) })
}

pub spec fn shows_invoice(invoice: UnpaidInvoice, holder: Contract, at: Int) -> Bool {
  invoice.first_day.day_number() == invoiced_until(holder, at)
    and invoice.last_day.day_number() == invoiced_until(holder, at + 1) - 1
    and invoice.amount.units == invoice_amount(holder, at)
    and invoice.to_pay.units == invoice.amount.units - invoice.rebate.units
}

pub spec fn has_account_amounts(account: Account, holder: Contract, drops: [Drop]) -> Bool {
  opaque
  paid = paid_count(account, holder)
  given_back = account.given_back.units
  refundable = if holder.terms.lump_sum {
    min(account.owed.units, invoiced(holder, paid))
  } else {
    earned(holder, drops, paid)
  }

  given_back == cents_given_back(holder.terms)
    and account.owed.units == saved(holder, drops, holder.days.end)
    and account.refund_now.units == (if paid == 0 { 0 } else { max(refundable - given_back, 0) })
    and (every at, invoice in account.invoices {
      left = earned(holder, drops, paid + at + 1) - returned(account, at)
      invoice.rebate.units == min(max(left, 0), invoice.amount.units)
    })
    and account.closing_refund.units
      == max(account.owed.units - returned(account, account.invoices.size), 0)
    and account.overpaid.units == max(given_back - account.owed.units, 0)
}

// A contract that's due a lower price on any day, or has been given something back, has an account.
pub spec fn has_any_account_due(accounts: [Account], holder: Contract, book: [Contract]) -> Bool {
  opaque
  if cents_given_back(holder.terms) > 0 or is_ever_lowered(holder, book) {
    any account in accounts { shows_party(account.holder, holder) }
  } else {
    true
  }
}

pub spec fn totals_sum_the_accounts(statement: Statement) -> Bool {
  statement.refund_now.units == statement.accounts.sum(account => account.refund_now.units)
    and statement.due_later.units == statement.accounts.sum(due_later)
    and statement.overpaid.units == statement.accounts.sum(account => account.overpaid.units)
}

pub spec fn due_later(account: Account) -> Int {
  account.invoices.sum(invoice => invoice.rebate.units) + account.closing_refund.units
}

// No contract for the holder's product lacks an attribute that the holder's clause would read.
pub spec fn has_attributes_for_clause(holder: Contract, book: [Contract]) -> Bool {
  every other in book {
    if other.profile.product == holder.profile.product { has_what_is_read(other, holder) }
  }
}

// The book really lacks the attribute that `refusal` names, where a clause would read it.
pub spec fn names_attribute_missing_in_book(book: [Contract], refusal: Refusal) -> Bool {
  :missing_attribute(id, attribute, holder_id) = refusal else return false
  any holder in book {
    any other in book {
      other.terms.id == id
        and holder.terms.id == holder_id
        and other.profile.product == holder.profile.product
        and lacks(other, attribute, holder)
    }
  }
}

// The contract has begun and is due a lower price on some day, but doesn't say what has been paid.
pub spec fn lacks_paid_through(holder: Contract, book: [Contract], as_of: Date) -> Bool {
  holder.terms.paid_through is none
    and holder.days.first < as_of.day_number()
    and is_ever_lowered(holder, book)
}

pub spec fn is_ever_lowered(holder: Contract, book: [Contract]) -> Bool {
  any day: Int { is_lowered([], book, day, holder) }
}

// `refusal` names every contract that lacks its paid_through, and no other.
pub spec fn names_who_lacks_paid_through(refusal: Refusal, book: [Contract], as_of: Date) -> Bool {
  :missing_paid_through(ids) = refusal else return false
  not ids.is_empty()
    and (every id in ids {
      any holder in book {
        holder.terms.id == id and lacks_paid_through(holder, book, as_of)
      }
    })
    and every holder in book {
      if lacks_paid_through(holder, book, as_of) { ids.has(holder.terms.id) }
    }
}

// What's been given back, with the refund now and the rebates on the first `count` unpaid invoices.
pub spec fn returned(account: Account, count: Int) -> Int {
  rebated = account.invoices[..count.clamp(0, account.invoices.size)]
  account.given_back.units + account.refund_now.units + rebated.sum(invoice => invoice.rebate.units)
}

// What has been earned at the last of the first `count` invoices.
pub spec fn earned(holder: Contract, drops: [Drop], count: Int) -> Int {
  min(saved(holder, drops, invoiced_until(holder, count)), invoiced(holder, count))
}

pub spec fn paid_count(account: Account, holder: Contract) -> Int {
  invoice_count(holder) - account.invoices.size
}

pub spec fn invoice_count(holder: Contract) -> Int {
  (holder.profile.months + holder.terms.invoice_months - 1) / holder.terms.invoice_months
}

// The number of months that the first `count` invoices cover.
pub spec fn months_invoiced(holder: Contract, count: Int) -> Int {
  (count * holder.terms.invoice_months).clamp(0, schedule(holder.terms.ramp).size)
}

// The first day that the first `count` invoices don't cover.
pub spec fn invoiced_until(holder: Contract, count: Int) -> Int {
  opaque
  month_start(holder.terms.start, months_invoiced(holder, count))
}

// The sum of the first `count` invoices.
pub spec fn invoiced(holder: Contract, count: Int) -> Int {
  opaque
  months = schedule(holder.terms.ramp)[..months_invoiced(holder, count)]
  max(net_fees(months, holder.terms.free_months, holder.terms.credits), 0) / micros_per_cent
}

pub spec fn invoice_amount(holder: Contract, at: Int) -> Int {
  invoiced(holder, at + 1) - invoiced(holder, at)
}

// What the drops in price save up to the day `end`. It's rounded down once, after they're added up.
pub spec fn saved(holder: Contract, drops: [Drop], end: Int) -> Int {
  opaque
  exact = exact_saving(holder, drops, end)
  exact.top / (exact.bottom * (parts_per_unit_month * micros_per_cent))
}

pub spec data Fraction { top: Int, bottom: Int }

// The sum of each drop in price times the usage on its days before `end`.
pub spec fn exact_saving(holder: Contract, drops: [Drop], end: Int) -> Fraction {
  claim result.bottom > 0

  last = drops.last() else return Fraction { top: 0, bottom: 1 }
  earlier = exact_saving(holder, drops[..drops.size - 1], end)
  (before, after) = (last.before, last.after)
  top = (before.micros * after.unit_months - after.micros * before.unit_months)
    * holder.used(last.days.first, min(last.days.end, end))
  bottom = before.unit_months * after.unit_months
  Fraction { top: earlier.top * bottom + top * earlier.bottom, bottom: earlier.bottom * bottom }
}
