// The slow model of a statement, which goes a day and an invoice at a time.
import time { Date }
import ../best_price { Account, PriceCut, Statement }
import ../contract { Terms }
import ../payback { UnpaidInvoice }
import ../price { Usd }
import ../samples { date, day_before }
import ./cuts { expect_best_chain, expect_true_chain, expect_whole_runs, prices_reported }
import ./matching {
  Fraction, is_less, micros_in_a_cent, month_start, party, plus, prices_on, schedule, shown,
  signed_price,
}

// Every day on which a drawn contract can be in force.
fn every_day() -> List<Date> { date("2027-12-30").through(date("2028-12-16")) }

// Every invoice of the contract, with no rebate.
pub fn invoices_of(terms: Terms) -> List<UnpaidInvoice> {
  var invoices = List<UnpaidInvoice>(), month = 0, exact_total = 0
  var credit_left = terms.credits.sum(credit => credit.units * micros_in_a_cent)
  for steps in schedule(terms).chunks(terms.invoice_months) {
    first_day = month_start(terms, month)
    var micros = 0
    for step in steps {
      if month >= terms.free_months { micros += step.quantity * step.unit_price.units }
      month += 1
    }

    credited = min(credit_left, micros)
    credit_left -= credited
    exact_total += micros - credited
    amount = Usd.units(exact_total / micros_in_a_cent) - invoices.sum(invoice => invoice.amount)
    last_day = day_before(month_start(terms, month))
    invoices.push(UnpaidInvoice { first_day, last_day, amount, rebate: 0, to_pay: amount })
  }

  invoices
}

pub fn is_paid(invoice: UnpaidInvoice, terms: Terms, as_of: Date) -> Bool {
  if terms.paid_through is some(last) {
    invoice.first_day <= last
  } else {
    invoice.first_day < as_of
  }
}

// The ids of the contracts that have a cut and have begun, but don't say what has been paid.
pub fn lacking_paid_through(book: [Terms], as_of: Date) -> List<Text> {
  prices = every_day().map(day => prices_on(day, book))
  var lacking = List<Text>()
  for at, terms in book {
    has_cut = prices.any(due => is_less(due[at], signed_price(terms)))
    if has_cut and terms.start < as_of and terms.paid_through is none { lacking.push(terms.id) }
  }

  lacking
}

// Adds up each day's exact saving through `last_day`, and then rounds down to a cent.
fn saving_through(last_day: Date, terms: Terms, due: Map<Date, Fraction>) -> Usd {
  signed = signed_price(terms)
  var saving = Fraction { top: 0, bottom: 1 }
  for month, step in schedule(terms) {
    (first, end) = (month_start(terms, month), month_start(terms, month + 1))
    for day in first.through(min(end, last_day)) {
      if day == end { break }
      price = due.get(day) else panic("the calendar covers every term")
      drop = plus(signed, Fraction { ..price, top: -price.top })
      saving = plus(saving, Fraction {
        top: drop.top * step.quantity,
        bottom: drop.bottom * time.days_between(first, end),
      })
    }
  }

  Usd.units(Int(saving.top * 100 / saving.bottom))
}

// The cuts are checked separately.
fn model_account(terms: Terms, cuts: [PriceCut], due: Map<Date, Fraction>, as_of: Date) -> Account {
  given_back = terms.given_back.sum(amount => Usd(amount))
  owed = saving_through(date("2099-01-01"), terms, due)
  var invoiced: Usd = 0, refund_now: Usd = 0, unpaid = List<UnpaidInvoice>()
  for invoice in invoices_of(terms) {
    invoiced += invoice.amount
    earned = min(saving_through(invoice.last_day, terms, due), invoiced)
    is_waived = invoice.amount == 0 and invoice.first_day < as_of and unpaid.is_empty()
    if is_paid(invoice, terms, as_of) or is_waived {
      refund_now = max((if terms.lump_sum { owed } else { earned }) - given_back, 0)

      // No refund may take the total given back above what has been invoiced.
      if given_back + refund_now > invoiced { refund_now = max(invoiced - given_back, 0) }
    } else {
      left = earned - given_back - refund_now - unpaid.sum(earlier => earlier.rebate)
      rebate = min(max(left, 0), invoice.amount)
      unpaid.push(UnpaidInvoice { ..invoice, rebate, to_pay: invoice.amount - rebate })
    }
  }

  left = owed - given_back - refund_now - unpaid.sum(invoice => invoice.rebate)
  Account {
    holder: party(terms),
    cuts,
    owed,
    given_back,
    refund_now,
    invoices: unpaid,
    closing_refund: max(left, 0),
    overpaid: max(given_back - owed, 0),
  }
}

pub fn rebated(account: Account) -> Usd { account.invoices.sum(invoice => invoice.rebate) }

// The book is in order of id.
pub fn expect_statement_matches_model(found: Statement, book: [Terms], as_of: Date) {
  calendar = every_day()
  prices = calendar.map(day => prices_on(day, book))
  var accounts = List<Account>()
  for at, terms in book {
    cuts = found.accounts.first_where(account => account.holder.contract == terms.id)?.cuts else []
    var due = Map<Date, Fraction>()
    for d, day in calendar {
      (signed, now) = (signed_price(terms), prices[d][at])
      due[day] = now
      expect prices_reported(cuts, day)
        == if is_less(now, signed) { [(shown(signed), shown(now))] } else { [] }
      expect_best_chain(cuts, at, now, day, book)
    }

    expect_whole_runs(cuts)
    for cut in cuts { expect_true_chain(cut, terms.id, book) }
    if not cuts.is_empty() or terms.given_back.any(amount => amount > 0) {
      accounts.push(model_account(terms, cuts, due, as_of))
    }
  }

  expect found == Statement {
    as_of,
    refund_now: accounts.sum(account => account.refund_now),
    due_later: accounts.sum(account => rebated(account) + account.closing_refund),
    overpaid: accounts.sum(account => account.overpaid),
    accounts,
  }
}
