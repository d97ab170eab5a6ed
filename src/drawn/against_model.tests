// Compares both reports with the slow model in model/, on drawn books.
import random
import ../best_price { Account, Refusal, statement }
import ../model/assessments { expect_assessment_matches_model }
import ../model/statements { expect_statement_matches_model, lacking_paid_through, rebated }
import ./books {
  assess_last, random_billed_book, random_book, random_day, with_billing, with_some_lump_sums,
}

test "an assessment agrees with a model that goes day by day" {
  set_time_limit(120s)
  var chained = 0, after_earlier = 0
  for seed in 0..400 {
    var rng = random.new(u64(seed))
    book = random_book(edit rng)
    as_of = random_day(edit rng)
    assessment = assess_last(book, as_of)
    expect_assessment_matches_model(assessment, book, as_of)
    for promise in assessment.triggered {
      chained += promise.reductions.count(reduction => reduction.cut.chain.size > 2)
      after_earlier += promise.reductions.count(
        reduction => reduction.cut.price_before < promise.holder.effective_price
      )
    }
  }

  // The books have to reach the hard cases.
  expect chained >= 30 and after_earlier >= 30
}

test "a statement agrees with a model that goes day by day" {
  set_time_limit(120s)
  var accounts = List<Account>()
  for seed in 0..400 {
    var rng = random.new(u64(seed))
    as_of = random_day(edit rng)
    book = random_billed_book(edit rng, as_of)
    found = statement(book, as_of)
    expect_statement_matches_model(found, book, as_of)
    accounts += found.accounts
  }

  // The books have to reach the hard cases.
  expect accounts.count(account => account.cuts.size > 1) >= 30
  expect accounts.count(account => account.closing_refund > 0) >= 30
  expect accounts.count(account => account.overpaid > 0 and account.owed > 0) >= 30
  expect accounts.count(account => account.refund_now > 0 and account.given_back > 0) >= 30
  expect accounts.count(
    account => account.invoices.any(each => each.rebate > 0 and each.to_pay == 0)
  ) >= 30
}

test "a statement with lump sums agrees with the model" {
  set_time_limit(120s)
  var early = List<Account>()
  for seed in 400..800 {
    var rng = random.new(u64(seed))
    as_of = random_day(edit rng)
    spread = random_billed_book(edit rng, as_of)
    book = with_some_lump_sums(edit rng, spread)
    found = statement(book, as_of)
    expect_statement_matches_model(found, book, as_of)
    usual = statement(spread, as_of).accounts
    early += found.accounts.filter(account => not usual.has(account))
  }

  // The books have to reach lump sums that are whole, and ones that the invoices hold back.
  expect early.count(account => rebated(account) + account.closing_refund == 0) >= 30
  expect early.count(account => rebated(account) + account.closing_refund > 0) >= 5
}

test "a statement is refused for just the contracts that have a cut, have begun and lack paid_through" {
  set_time_limit(120s)
  var accepted = 0, several = 0
  for seed in 800..1100 {
    var rng = random.new(u64(seed))
    var book = random_book(edit rng).map(terms => with_billing(edit rng, terms))
    as_of = random_day(edit rng)
    lacking = lacking_paid_through(book, as_of)
    if lacking.is_empty() {
      expect_statement_matches_model(statement(book, as_of), book, as_of)
      accepted += 1
    } else {
      rng.shuffle(edit book)
      expect statement(book, as_of) fails Refusal.missing_paid_through(lacking)
      if lacking.size > 1 { several += 1 }
    }
  }

  expect accepted >= 30 and several >= 30
}
