// What must never change an amount, and what all the payments have to come to.
import random
import time
import ../best_price { Account, Party, PriceCut, assess, statement }
import ../contract { Terms }
import ../model/matching { fees_in_micros, micros_in_a_cent }
import ../model/statements { invoices_of, is_paid }
import ../payback { UnpaidInvoice }
import ../price { Usd }
import ../pricing { Step }
import ../samples { date, day_before }
import ./books {
  assess_last, part_of_fees, random_billed_book, random_book, random_day, random_terms,
  with_some_lump_sums,
}

fn cuts_and_owed(accounts: [Account]) -> List<(Party, List<PriceCut>, Usd)> {
  accounts
    .filter(account => not account.cuts.is_empty())
    .map(account => (account.holder, account.cuts, account.owed))
}

fn without_payments(account: Account) -> Account {
  invoices = account.invoices.map(each => UnpaidInvoice { ..each, rebate: 0, to_pay: each.amount })
  Account { ..account, refund_now: 0, invoices, closing_refund: 0 }
}

test "the order of the contracts makes no difference" (seed: u64) {
  var rng = random.new(seed)
  var existing = random_book(edit rng)
  deal = random_terms(edit rng, "deal")
  assessment = assess(existing, deal, date("2028-03-01"))
  rng.shuffle(edit existing)
  expect assess(existing, deal, date("2028-03-01")) == assessment
}

test "the order of the contracts makes no difference to a statement" (seed: u64) {
  var rng = random.new(seed)
  var book = random_billed_book(edit rng, date("2028-03-01"))
  found = statement(book, date("2028-03-01"))
  rng.shuffle(edit book)
  expect statement(book, date("2028-03-01")) == found
}

test "money given back changes no price, no assessment and no other account" (seed: u64) {
  var rng = random.new(seed)
  as_of = random_day(edit rng)
  book = random_billed_book(edit rng, as_of)
  at = rng.below(book.size)
  var changed = copy book
  changed[at].given_back = [part_of_fees(edit rng, book[at], 1)]
  expect assess_last(changed, as_of) == assess_last(book, as_of)

  (before, after) = (statement(book, as_of).accounts, statement(changed, as_of).accounts)
  expect before.filter(account => account.holder.contract != book[at].id)
    == after.filter(account => account.holder.contract != book[at].id)
  expect cuts_and_owed(before) == cuts_and_owed(after)
}

test "a lump sum changes only when its own contract is paid, and never delays that" (seed: u64) {
  var rng = random.new(seed)
  as_of = random_day(edit rng)
  billed = random_billed_book(edit rng, as_of)
  book = with_some_lump_sums(edit rng, billed)
  expect assess_last(book, as_of) == assess_last(billed, as_of)

  (before, after) = (statement(billed, as_of).accounts, statement(book, as_of).accounts)
  expect after.size == before.size
  for at, now in after {
    was = before[at]
    if not book.any(terms => terms.id == now.holder.contract and terms.lump_sum) {
      expect now == was
    }

    expect now.refund_now >= was.refund_now
    expect without_payments(now) == without_payments(was)
  }
}

test "deal after deal never gives back more than a contract's fees" (seed: u64) {
  var rng = random.new(seed)
  free = Terms {
    ..random_terms(edit rng, "free"),
    ramp: [Step { months: 9, quantity: 2, unit_price: 0 }],
    credits: [],
  }

  book = random_book(edit rng) + [free]
  var given_back = Map<Text, Usd>()
  for at, deal in book {
    for promise in assess(book[..at], deal, random_day(edit rng)).triggered {
      expect promise.refund >= 0 and promise.future_revenue_lost >= 0
      given_back.get_or_insert(promise.holder.contract, 0) += promise.refund
        + promise.future_revenue_lost
    }
  }

  for terms in book {
    expect (given_back.get(terms.id) else 0).units * micros_in_a_cent <= fees_in_micros(terms)
  }
}

test "paying what each month's statement says gives back just what's owed, and never ahead of the cash" (
  seed: u64,
) {
  var rng = random.new(seed)
  opening = date("2027-12-20")
  var book = random_billed_book(edit rng, opening).map(terms => Terms { ..terms, given_back: [] })
  if each(false, true) { book = with_some_lump_sums(edit rng, book) }
  skips_free_invoices = each(false, true)
  for month in 0..14 {
    as_of = opening.plus_months(month) else panic("it's near 2028")
    for edit terms in book {
      last_real =
        invoices_of(terms).last_where(each => each.amount > 0 and each.first_day < as_of)?.first_day
      terms.paid_through = if skips_free_invoices {
        last_real else opening
      } else {
        day_before(as_of)
      }
    }

    for account in statement(book, as_of).accounts {
      edit terms =
        book.first_where(each => each.id == account.holder.contract) else panic("unknown id")
      terms.given_back.push(account.refund_now)
      received = invoices_of(terms)
        .filter(invoice => is_paid(invoice, terms, as_of))
        .sum(invoice => invoice.amount)
      expect account.given_back + account.refund_now <= received and account.overpaid == 0

      // The next invoice's rebate is sometimes granted, and otherwise left to the next refund.
      if account.invoices.first() is some(next)
          and time.days_between(as_of, next.first_day) < 28
          and rng.below(2) == 0 {
        terms.given_back.push(next.rebate)
      }
    }
  }

  expect statement(book, date("2030-01-01")).accounts
    .all(account => account.given_back == account.owed)
}
