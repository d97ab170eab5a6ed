// `assess` finds what one new deal costs, and whose promises it triggers.
part of best_price

import ./assessment_spec
import ./clause { Clause, Test }
import ./contract { Meter }

pub data Assessment {
  as_of: Date,
  deal: Party,
  refunds: Usd,
  future_revenue_lost: Usd,
  triggered: List<Triggered>,
  untriggered: List<Untriggered>,
  earlier_cuts: List<EarlierCut>,  // due without the deal, and in none of the amounts
}

pub Assessment is Json

// A promise that the deal triggers, by itself or through others.
pub data Triggered {
  holder: Party,
  refund: Usd,
  future_revenue_lost: Usd,
  reductions: List<Reduction>,
}

pub data Reduction { cut: PriceCut, refund: Usd, future_revenue_lost: Usd }

// A promise in an existing contract that neither the deal nor any of its cuts triggers.
pub data Untriggered { holder: Party, reason: Reason }

// Why the deal itself doesn't trigger a promise. The first that applies is given.
pub type Reason =
  | other_product(Products)
  | same_customer
  | no_shared_days
  | not_comparable(FailedTests)
  | not_cheaper

// Both are as they were written, so that a reader can spot a misspelling.
pub data Products { deal_product: Text, holder_product: Text }

pub data FailedTests { failed: List<Test> }

pub Reason is Json { tag = :member("kind") }

pub data EarlierCut { holder: Party, cut: PriceCut }

// Assesses `deal` against the `existing` contracts. A cut is a refund on the days that have been
// paid for, which by default are those before `as_of`, and is lost revenue on the rest.
pub fn assess(existing: [Terms], deal: Terms, as_of: Date) -> Assessment fails Refusal {
  // `checked` is the existing contracts, and then the deal.
  claim if succeeds {
    checked_contracts(existing + [deal]) returns checked
      and assessment_spec.has_only_owed_cuts(result, checked, as_of)
      and assessment_spec.misses_no_cut(result, checked)
      and assessment_spec.has_the_earlier_cuts(result, checked)
      and assessment_spec.totals_sum_the_promises(result)
      and assessment_spec.gives_back_at_most_the_fees(result, checked)
  }

  // No contract is counted twice, however its id is spelled.
  claim if succeeds { input_spec.ids_differ_as_names(existing + [deal]) }

  // No refund rests on a guess at an attribute, and input is refused only for a fault that it has.
  claim if succeeds {
    checked_contracts(existing + [deal]) returns checked
      and assessment_spec.has_attributes_in_scope(checked)
  }

  claim if fails refusal {
    input_spec.is_faulty(existing + [deal], refusal)
      or (checked_contracts(existing + [deal]) returns checked
        and (assessment_spec.names_attribute_missing_in_scope(checked, refusal)
          or input_spec.is_too_large(checked, refusal)))
  }

  // No assessment rests on a list that was left unfilled. SomeNames sees to that, and this keeps
  // it from being loosened.
  claim if succeeds {
    every terms in existing + [deal] { input_spec.has_no_unfilled_list(terms) }
  }

  book = checked_contracts(existing + [deal])
  signed = book[existing.size]
  market = market_for(signed, book)
  check_attributes(market.contracts)
  deal_at = market.contracts.find_where(contract => contract.terms.id == deal.id)
    else panic("the deal is in its own market")

  timeline.DealCuts { earlier, caused } = timeline.cuts_for_assessment(market, deal_at)
  triggered = triggered_promises(market, caused, as_of)
  proof promises_are_within_fees(triggered, book, market.contracts, caused, signed.days, as_of)
  proof totals_are_within_fees(triggered, book)
  proof promises_are_owed(triggered, book, market.contracts, deal_at, caused, as_of)
  proof no_promise_is_missed(triggered, book, market.contracts, deal_at, caused, as_of)

  earlier_cuts = list_earlier_cuts(market, earlier)
  proof earlier_cuts_are_due(earlier_cuts, book, market.contracts, deal_at, earlier)
  proof no_earlier_cut_is_missed(earlier_cuts, book, market.contracts, deal_at, earlier)

  Assessment {
    as_of,
    deal: party(signed),
    refunds: total(triggered.map(promise => promise.refund)),
    future_revenue_lost: total(triggered.map(promise => promise.future_revenue_lost)),
    untriggered: untriggered_promises(book[..existing.size], signed, triggered),
    triggered,
    earlier_cuts,
  }
}

// No other contract can be in a chain with the deal.
fn market_for(deal: Contract, book: [Contract]) -> Market {
  proved require ids_differ_as_written(book)

  claim ids_differ_as_written(result.contracts)
  claim is_market_for(deal, book, result.contracts)

  Market(book.filter(contract => {
    contract.profile.product == deal.profile.product
      and contract.days.overlap(deal.days) is not none
  }))
}

fn triggered_promises(market: Market, caused: [List<Cut>], as_of: Date) -> List<Triggered> {
  proved require caused.size == market.contracts.size and ids_differ_as_written(market.contracts)

  claim reports_all(result, market.contracts, caused, as_of)
  claim result.all_distinct(promise => promise.holder.contract)

  var triggered = List<Triggered>()
  for at, cuts in caused {
    invariant reports_all(triggered, market.contracts, caused[..at], as_of)

    if not cuts.is_empty() {
      triggered.push(triggered_promise(market, market.contracts[at], cuts, as_of))
    }
  }

  triggered.sort_by(promise => promise.holder.contract[..])
  triggered
}

fn triggered_promise(market: Market, holder: Contract, cuts: [Cut], as_of: Date) -> Triggered {
  proved require not cuts.is_empty()

  claim reports(result, market.contracts, holder, cuts, as_of)

  // The contract may go on far longer than its last cut.
  meter = Meter(holder, cuts[cuts.size - 1].days.end)
  reductions = cuts.map(cut => reduction_for(market, holder, meter, cut, as_of))

  // These sums are within one contract's fees, so they fit.
  Triggered {
    holder: party(holder),
    refund: reductions.sum(reduction => reduction.refund),
    future_revenue_lost: reductions.sum(reduction => reduction.future_revenue_lost),
    reductions,
  }
}

fn reduction_for(
  market: Market,
  holder: Contract,
  meter: Meter,
  cut: Cut,
  as_of: Date,
) -> Reduction {
  proved require meter.is_for(holder)

  claim copies_cut(result.cut, market.contracts, holder, cut)
    and values_cut(result, holder, cut, as_of)

  saving = holder.saving(meter, cut.days, cut.before, cut.after.price)
  refund = if holder.paid_days(cut.days, as_of) is some(paid) {
    holder.saving(meter, paid, cut.before, cut.after.price)
  } else {
    0
  }

  proof refund_is_part_of_saving(holder, cut, as_of, refund.units, saving.units)

  // The future is what's left, so that the sum of the two is rounded just once.
  Reduction { cut: price_cut(market, holder, cut), refund, future_revenue_lost: saving - refund }
}

fn list_earlier_cuts(market: Market, found: [List<Cut>]) -> List<EarlierCut> {
  proved require found.size == market.contracts.size

  claim lists_all(result, market.contracts, found)

  var listed = List<EarlierCut>()
  for at, cuts in found {
    invariant lists_all(listed, market.contracts, found[..at])

    holder = market.contracts[at]
    listed += cuts.map(cut => EarlierCut {
      holder: party(holder),
      cut: price_cut(market, holder, cut),
    })
  }

  listed.sort_by(earlier => earlier.holder.contract[..])
  listed
}

fn untriggered_promises(
  existing: [Contract],
  deal: Contract,
  triggered: [Triggered],
) -> List<Untriggered> {
  triggered_ids = Set.of(triggered.map(promise => promise.holder.contract))
  var untriggered = List<Untriggered>()
  for holder in existing {
    if holder.terms.clause is some(promise) and not triggered_ids.has(holder.terms.id) {
      untriggered.push(Untriggered { holder: party(holder), reason: reason(holder, promise, deal) })
    }
  }

  untriggered.sorted_by(promise => promise.holder.contract[..])
}

fn reason(holder: Contract, promise: Clause, deal: Contract) -> Reason {
  if deal.profile.product != holder.profile.product {
    return :other_product(Products {
      deal_product: deal.terms.product,
      holder_product: holder.terms.product,
    })
  }

  if deal.profile.customer == holder.profile.customer { return :same_customer }
  if deal.days.overlap(holder.days) is none { return :no_shared_days }
  failed = promise.tests.filter(comparison => not comparison.is_met(holder.profile, deal.profile))
  if failed.is_empty() { :not_cheaper } else { :not_comparable(FailedTests { failed }) }
}
