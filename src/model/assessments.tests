// The slow model of an assessment, which goes a day at a time.
import time { Date }
import ../best_price { Assessment, FailedTests, Products, Reason, Untriggered }
import ../contract { Terms }
import ../price { Usd }
import ../samples { date, split_deal }
import ./cuts { expect_best_chain, expect_true_chain, expect_whole_runs, prices_reported }
import ./matching {
  Fraction, is_in_force, is_less, is_same_name, month_start, party, passes, prices_on, schedule,
  share_a_day, shown, signed_price,
}

// What the drop from `before` to `after` is worth on these days, in whole cents.
fn worth(terms: Terms, days: [Date], before: Fraction, after: Fraction) -> Usd {
  whole = 28 * 29 * 30 * 31
  var used = 0
  for month, step in schedule(terms) {
    (first, end) = (month_start(terms, month), month_start(terms, month + 1))
    used += days.count(day => first <= day and day < end) * step.quantity * whole
      / time.days_between(first, end)
  }

  drop = before.top * after.bottom - after.top * before.bottom
  Usd.units(Int(drop * used * 100 / (before.bottom * after.bottom * whole)))
}

fn reason_not_triggered(holder: Terms, deal: Terms) -> Reason {
  if not is_same_name(holder.product, deal.product) {
    return :other_product(Products { deal_product: deal.product, holder_product: holder.product })
  }

  if is_same_name(holder.customer, deal.customer) { return :same_customer }
  if not share_a_day(holder, deal) { return :no_shared_days }
  promise = holder.clause else panic("only a promise has a reason")
  failed = promise.tests.filter(comparison => not passes(comparison, holder, deal))
  if failed.is_empty() { :not_cheaper } else { :not_comparable(FailedTests { failed }) }
}

// The deal is the last of the book.
pub fn expect_assessment_matches_model(assessment: Assessment, book: [Terms], as_of: Date) {
  (existing, deal) = split_deal(book)
  expect assessment.as_of == as_of and assessment.deal == party(deal)
  expect assessment.triggered.map(found => found.holder.contract).is_sorted()
  expect assessment.untriggered.map(found => found.holder.contract).is_sorted()
  expect assessment.earlier_cuts.map(found => found.holder.contract).is_sorted()

  calendar = date("2027-12-30").through(date("2028-10-16"))
  before = calendar.map(day => prices_on(day, existing) + [signed_price(deal)])
  after = calendar.map(day => prices_on(day, book))
  var refunds: Usd = 0, lost: Usd = 0
  for at, terms in book {
    promise = assessment.triggered.first_where(found => found.holder.contract == terms.id)
    reductions = promise?.reductions else []
    caused = reductions.map(reduction => reduction.cut)
    earlier =
      assessment.earlier_cuts.filter(found => found.holder == party(terms)).map(found => found.cut)
    for d, day in calendar {
      (signed, was, now) = (signed_price(terms), before[d][at], after[d][at])
      expect prices_reported(caused, day)
        == if is_less(now, was) { [(shown(was), shown(now))] } else { [] }

      is_relevant = is_in_force(deal, day) and is_same_name(terms.product, deal.product)
      expect prices_reported(earlier, day)
        == if is_relevant and is_less(was, signed) { [(shown(signed), shown(was))] } else { [] }

      expect_best_chain(caused, at, now, day, book)
      expect_best_chain(earlier, at, was, day, existing)
    }

    expect_whole_runs(caused)
    expect_whole_runs(earlier)
    for cut in earlier { expect_true_chain(cut, terms.id, existing) }
    for reduction in reductions {
      expect_true_chain(reduction.cut, terms.id, book)
      expect reduction.cut.chain.has(deal.id)
      days = reduction.cut.first_day.through(reduction.cut.last_day)
      paid =
        days.filter(day => if terms.paid_through is some(last) { day <= last } else { day < as_of })
      d = time.days_between(calendar[0], days[0])
      expect reduction.refund == worth(terms, paid, before[d][at], after[d][at])
      expect reduction.refund + reduction.future_revenue_lost
        == worth(terms, days, before[d][at], after[d][at])
    }

    is_untriggered = at < existing.size and terms.clause is not none and promise is none
    expect assessment.untriggered.filter(found => found.holder.contract == terms.id)
      == if is_untriggered {
        [Untriggered { holder: party(terms), reason: reason_not_triggered(terms, deal) }]
      } else {
        []
      }

    found = promise else continue
    expect found.holder == party(terms) and not reductions.is_empty()
    expect found.refund == reductions.sum(reduction => reduction.refund)
    expect found.future_revenue_lost == reductions.sum(reduction => reduction.future_revenue_lost)
    refunds += found.refund
    lost += found.future_revenue_lost
  }

  expect assessment.refunds == refunds and assessment.future_revenue_lost == lost
}
