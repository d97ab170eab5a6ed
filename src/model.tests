// Compares `assess` and `statement` with a slow model that works a day at a time. The model is
// written from the spec's words, and uses only the library's types, so that it can't share a
// mistake with the code.
import random
import time { Date }
import ./best_price {
  Account, Assessment, FailedTests, Party, PriceCut, Products, Reason, Reduction, Refusal,
  Statement, Untriggered, assess, statement,
}
import ./contract { Terms }
import ./model/matching {
  Fraction, fees_in_micros, is_in_force, is_less, is_same_name, micros_in_a_cent, month_start,
  party, passes, plus, prices_on, region, schedule, share_a_day, shown, signed_price,
}
import ./drawn/books {
  assess_last, part_of_fees, random_billed_book, random_book, random_day, random_terms, regions,
  with_billing, with_some_lump_sums,
}
import ./drawn/respelling { respaced, respell_names, spelled, with_invisibles }
import ./model/assessments { expect_assessment_matches_model }
import ./model/statements {
  expect_statement_matches_model, invoices_of, is_paid, lacking_paid_through, rebated,
}
import ./payback { Invoice }
import ./price { FineUsd, Usd }
import ./pricing { Step }
import ./samples { date, day_before, invisibles, wide_spaces }

test "an assessment agrees with a model that goes day by day" {
  set_time_limit(120s)
  var chained = 0, after_earlier = 0
  for seed in 0..400 {
    var rng = random.new(u64(seed))
    book = random_book(edit rng)
    as_of = random_day(edit rng)
    assessment = assess_last(book, as_of)
    expect_assessment_matches_model(assessment, book, as_of)
    for promise in assessment.triggered {
      chained += promise.reductions.count(reduction => reduction.cut.chain.size > 2)
      after_earlier += promise.reductions.count(
        reduction => reduction.cut.price_before < promise.holder.effective_price
      )
    }
  }

  // The books have to reach the hard cases.
  expect chained >= 30 and after_earlier >= 30
}

test "the order of the contracts makes no difference" (seed: u64) {
  var rng = random.new(seed)
  var existing = random_book(edit rng)
  deal = random_terms(edit rng, "deal")
  assessment = assess(existing, deal, date("2028-03-01"))
  rng.shuffle(edit existing)
  expect assess(existing, deal, date("2028-03-01")) == assessment
}

// Who is triggered, with their cuts and amounts. The deal is the last of the book.
fn owed_in(book: [Terms]) -> List<(Text, List<Reduction>)> {
  assess_last(book, date("2028-03-01")).triggered
    .map(promise => (promise.holder.contract, promise.reductions))
}

test "doubling or swapping spaces never changes an amount or who is triggered" (seed: u64) {
  var rng = random.new(seed)
  var book = random_book(edit rng)
  owed = owed_in(book)
  respell_names(edit book, name => respaced(edit rng, name))
  expect owed_in(book) == owed
}

// The accounts, without their customers' names.
fn payable_in(book: [Terms]) -> List<Account> {
  statement(book, date("2028-03-01")).accounts
    .map(account => Account { ..account, holder: Party { ..account.holder, customer: "" } })
}

test "adding invisible characters never changes an amount in either report" (seed: u64) {
  var rng = random.new(seed)
  var book = random_billed_book(edit rng, date("2028-03-01"))
  (owed, payable) = (owed_in(book), payable_in(book))
  respell_names(edit book, name => with_invisibles(edit rng, name))
  expect owed_in(book) == owed and payable_in(book) == payable
}

test "respelling an id never gets a repeat accepted" (seed: u64) {
  var rng = random.new(seed)
  as_of = random_day(edit rng)
  var book = random_billed_book(edit rng, as_of)
  for edit terms in book { terms.id = spelled(edit rng, "order {terms.id}") }
  ids = book.map(terms => terms.id)
  expect statement(book, as_of).accounts.all(account => ids.has(account.holder.contract))

  var repeat = copy book[rng.below(book.size)]
  repeat.id = respaced(edit rng, repeat.id)
  if rng.below(2) == 0 { repeat.id = repeat.id.upper_ascii() }
  if rng.below(2) == 0 { repeat.id = " {repeat.id} " }
  if rng.below(2) == 0 { repeat.id = with_invisibles(edit rng, repeat.id) }
  book.insert(rng.below(book.size + 1), repeat)
  expect statement(book, as_of) fails :repeated_id(_, _)
  expect assess_last(book, as_of) fails :repeated_id(_, _)
}

test "a missing or blank attribute is refused, or else its value couldn't have mattered" {
  var accepted = 0, refused = 0
  for seed in 0..400 {
    var rng = random.new(u64(seed))
    var book = random_book(edit rng)
    bare = rng.below(book.size)
    book[bare].attributes = match rng.below(4) {
      0 => Map()
      1 => Map.of_pairs([("region", Text(""))])
      2 => Map.of_pairs([("region", with_invisibles(edit rng, " "))])
      else => Map.of_pairs([("region", Text(" "))])
    }

    assessment = assess_last(book, date("2028-03-01")) catch refusal {
      expect refusal is :missing_attribute(id, "region", _) and id == book[bare].id
      refused += 1
      continue
    }

    accepted += 1
    for guess in regions {
      book[bare].attributes["region"] = guess
      expect assess_last(book, date("2028-03-01")) == assessment
    }
  }

  expect accepted >= 100 and refused >= 100
}

test "deal after deal never gives back more than a contract's fees" (seed: u64) {
  var rng = random.new(seed)
  free = Terms {
    ..random_terms(edit rng, "free"),
    ramp: [Step { months: 9, quantity: 2, unit_price: 0 }],
    credits: [],
  }

  book = random_book(edit rng) + [free]
  var given_back = Map<Text, Usd>()
  for at, deal in book {
    for promise in assess(book[..at], deal, random_day(edit rng)).triggered {
      expect promise.refund >= 0 and promise.future_revenue_lost >= 0
      given_back.get_or_insert(promise.holder.contract, 0) += promise.refund
        + promise.future_revenue_lost
    }
  }

  for terms in book {
    expect (given_back.get(terms.id) else 0).units * micros_in_a_cent <= fees_in_micros(terms)
  }
}

test "a statement agrees with a model that goes day by day" {
  set_time_limit(120s)
  var accounts = List<Account>()
  for seed in 0..400 {
    var rng = random.new(u64(seed))
    as_of = random_day(edit rng)
    book = random_billed_book(edit rng, as_of)
    found = statement(book, as_of)
    expect_statement_matches_model(found, book, as_of)
    accounts += found.accounts
  }

  // The books have to reach the hard cases.
  expect accounts.count(account => account.cuts.size > 1) >= 30
  expect accounts.count(account => account.closing_refund > 0) >= 30
  expect accounts.count(account => account.overpaid > 0 and account.owed > 0) >= 30
  expect accounts.count(account => account.refund_now > 0 and account.given_back > 0) >= 30
  expect accounts.count(
    account => account.invoices.any(each => each.rebate > 0 and each.to_pay == 0)
  ) >= 30
}

test "a statement with lump sums agrees with the model" {
  set_time_limit(120s)
  var early = List<Account>()
  for seed in 400..800 {
    var rng = random.new(u64(seed))
    as_of = random_day(edit rng)
    spread = random_billed_book(edit rng, as_of)
    book = with_some_lump_sums(edit rng, spread)
    found = statement(book, as_of)
    expect_statement_matches_model(found, book, as_of)
    usual = statement(spread, as_of).accounts
    early += found.accounts.filter(account => not usual.has(account))
  }

  // The books have to reach lump sums that are whole, and ones that the invoices hold back.
  expect early.count(account => rebated(account) + account.closing_refund == 0) >= 30
  expect early.count(account => rebated(account) + account.closing_refund > 0) >= 5
}

test "a statement is refused for just the contracts that have a cut, have begun and lack paid_through" {
  set_time_limit(120s)
  var accepted = 0, several = 0
  for seed in 800..1100 {
    var rng = random.new(u64(seed))
    var book = random_book(edit rng).map(terms => with_billing(edit rng, terms))
    as_of = random_day(edit rng)
    lacking = lacking_paid_through(book, as_of)
    if lacking.is_empty() {
      expect_statement_matches_model(statement(book, as_of), book, as_of)
      accepted += 1
    } else {
      rng.shuffle(edit book)
      expect statement(book, as_of) fails Refusal.missing_paid_through(lacking)
      if lacking.size > 1 { several += 1 }
    }
  }

  expect accepted >= 30 and several >= 30
}

test "the order of the contracts makes no difference to a statement" (seed: u64) {
  var rng = random.new(seed)
  var book = random_billed_book(edit rng, date("2028-03-01"))
  found = statement(book, date("2028-03-01"))
  rng.shuffle(edit book)
  expect statement(book, date("2028-03-01")) == found
}

test "money given back changes no price, no assessment and no other account" (seed: u64) {
  var rng = random.new(seed)
  as_of = random_day(edit rng)
  book = random_billed_book(edit rng, as_of)
  at = rng.below(book.size)
  var changed = copy book
  changed[at].given_back = [part_of_fees(edit rng, book[at], 1)]
  expect assess_last(changed, as_of) == assess_last(book, as_of)

  (before, after) = (statement(book, as_of).accounts, statement(changed, as_of).accounts)
  expect before.filter(account => account.holder.contract != book[at].id)
    == after.filter(account => account.holder.contract != book[at].id)
  expect cuts_and_owed(before) == cuts_and_owed(after)
}

test "a lump sum changes only when its own contract is paid, and never delays that" (seed: u64) {
  var rng = random.new(seed)
  as_of = random_day(edit rng)
  billed = random_billed_book(edit rng, as_of)
  book = with_some_lump_sums(edit rng, billed)
  expect assess_last(book, as_of) == assess_last(billed, as_of)

  (before, after) = (statement(billed, as_of).accounts, statement(book, as_of).accounts)
  expect after.size == before.size
  for at, now in after {
    was = before[at]
    if not book.any(terms => terms.id == now.holder.contract and terms.lump_sum) {
      expect now == was
    }

    expect now.refund_now >= was.refund_now
    expect without_payments(now) == without_payments(was)
  }
}

fn without_payments(account: Account) -> Account {
  invoices = account.invoices.map(each => Invoice { ..each, rebate: 0, to_pay: each.amount })
  Account { ..account, refund_now: 0, invoices, closing_refund: 0 }
}

fn cuts_and_owed(accounts: [Account]) -> List<(Party, List<PriceCut>, Usd)> {
  accounts
    .filter(account => not account.cuts.is_empty())
    .map(account => (account.holder, account.cuts, account.owed))
}

test "paying what each month's statement says gives back just what's owed, and never ahead of the cash" (
  seed: u64,
) {
  var rng = random.new(seed)
  opening = date("2027-12-20")
  var book = random_billed_book(edit rng, opening).map(terms => Terms { ..terms, given_back: [] })
  if each(false, true) { book = with_some_lump_sums(edit rng, book) }
  skips_free_invoices = each(false, true)
  for month in 0..14 {
    as_of = opening.plus_months(month) else panic("it's near 2028")
    for edit terms in book {
      last_real =
        invoices_of(terms).last_where(each => each.amount > 0 and each.first_day < as_of)?.first_day
      terms.paid_through = if skips_free_invoices {
        last_real else opening
      } else {
        day_before(as_of)
      }
    }

    for account in statement(book, as_of).accounts {
      edit terms =
        book.first_where(each => each.id == account.holder.contract) else panic("unknown id")
      terms.given_back.push(account.refund_now)
      received = invoices_of(terms)
        .filter(invoice => is_paid(invoice, terms, as_of))
        .sum(invoice => invoice.amount)
      expect account.given_back + account.refund_now <= received and account.overpaid == 0

      // The next invoice's rebate is sometimes granted, and otherwise left to the next refund.
      if account.invoices.first() is some(next)
          and time.days_between(as_of, next.first_day) < 28
          and rng.below(2) == 0 {
        terms.given_back.push(next.rebate)
      }
    }
  }

  expect statement(book, date("2030-01-01")).accounts
    .all(account => account.given_back == account.owed)
}
