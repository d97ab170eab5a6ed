// The library's entry points. `assess` finds what a new deal costs under best-price clauses, and
// `statement`, which is in statement.stet, says what to pay back.
part statement, proofs/best_price, proofs/whole_book, proofs/account, proofs/statement

import json { Json }
import time { Date }
import ./clause { Clause, Name, Test }
import ./contract { Contract, Terms, has_unique_ids }
import ./due { is_among }
import ./days { Days }
import ./market { Market }
import ./owed
import ./price { FineUsd, Usd }
import ./pricing
import ./timeline { Cut, History, drop_of }

pub data Assessment {
  as_of: Date,
  deal: Party,
  refunds: Usd,
  future_revenue_lost: Usd,
  triggered: List<Triggered>,
  untriggered: List<Untriggered>,
  earlier_cuts: List<EarlierCut>,  // due without the deal, and in none of the amounts
}

pub Assessment is Json

// A contract, with its effective unit price as signed.
pub data Party { contract: Text, customer: Text, effective_price: FineUsd }

// A promise that the deal triggers, by itself or through others.
pub data Triggered {
  holder: Party,
  refund: Usd,
  future_revenue_lost: Usd,
  reductions: List<Reduction>,
}

pub data Reduction { cut: PriceCut, refund: Usd, future_revenue_lost: Usd }

// A promise in an existing contract that neither the deal nor any of its cuts triggers.
pub data Untriggered { holder: Party, reason: Reason }

// Why the deal itself doesn't trigger a promise. The first that applies is given.
pub type Reason =
  | other_product(Products)
  | same_customer
  | no_shared_days
  | not_comparable(FailedTests)
  | not_cheaper

// Both are as they were written, so that a reader can spot a misspelling.
pub data Products { deal_product: Text, holder_product: Text }

pub data FailedTests { failed: List<Test> }

pub Reason is Json { tag = :member("kind") }

pub data EarlierCut { holder: Party, cut: PriceCut }

// The chain starts at the contract that was signed at `price_after`, and ends at the one that's
// cut.
pub data PriceCut {
  first_day: Date,
  last_day: Date,
  price_before: FineUsd,
  price_after: FineUsd,
  chain: List<Text>,
}

pub type Refusal =
  | bad_contract(id: Text, problem: pricing.Problem)
  | repeated_id(first: Text, second: Text)  // both as they were written
  | missing_attribute(id: Text, attribute: Text, holder: Text)
  | missing_paid_through(ids: List<Text>)  // only from `statement`
  | totals_too_large

pub fn Refusal.message(self) -> Text {
  match self {
    :bad_contract(id, problem) => "contract {id}: {problem.message}"
    :repeated_id(first, second) if first == second => "two contracts have the id {first}"
    :repeated_id(first, second) =>
      "two contracts have the same id, written as \"{first}\" and \"{second}\""
    :missing_attribute(id, attribute, holder) =>
      "contract {id} has no attribute \"{attribute}\", which the clause of {holder} tests"
    :missing_paid_through(ids) => "paid_through is needed for each contract that has a cut and "
      + "starts before as_of: {ids.join(", ")}"
    :totals_too_large => "the amounts are too large to add up"
  }
}

// Assesses `deal` against the `existing` contracts. A cut is a refund on the days that have been
// paid for, which by default are those before `as_of`, and is lost revenue on the rest.
pub fn assess(existing: [Terms], deal: Terms, as_of: Date) -> Assessment fails Refusal {
  // `checked` is the existing contracts, and then the deal.
  claim if succeeds {
    checked_contracts(existing + [deal]) returns checked
      and owed.has_only_owed_cuts(result, checked, as_of)
      and owed.misses_no_cut(result, checked)
      and owed.has_the_earlier_cuts(result, checked)
      and owed.has_true_totals(result)
      and owed.gives_back_at_most_the_fees(result, checked)
  }

  // No contract is counted twice, however its id is spelled.
  claim if succeeds { owed.has_no_repeats(existing + [deal]) }

  // No refund rests on a guess at an attribute, and input is refused only for a fault that it has.
  claim if succeeds {
    checked_contracts(existing + [deal]) returns checked and owed.has_every_attribute(checked)
  }

  claim if fails refusal {
    owed.is_faulty(existing + [deal], refusal)
      or (checked_contracts(existing + [deal]) returns checked
        and (owed.is_missing(checked, refusal) or owed.is_too_large(checked, refusal)))
  }

  // No assessment rests on a list that was left unfilled. SomeNames sees to that, and this keeps
  // it from being loosened.
  claim if succeeds {
    every terms in existing + [deal] { owed.has_no_unfilled_list(terms) }
  }

  book = checked_contracts(existing + [deal])
  signed = book[existing.size]
  market = market_for(signed, book)
  check_attributes(market.contracts)
  deal_at = market.contracts.find_where(contract => contract.terms.id == deal.id)
    else panic("the deal is in its own market")

  histories = timeline.histories(market, deal_at)
  triggered = triggered_promises(market, histories, as_of)
  proof promises_are_within_fees(triggered, book, market.contracts, histories, signed.days, as_of)
  proof totals_are_within_fees(triggered, book)
  proof promises_are_owed(triggered, book, market.contracts, deal_at, histories, as_of)
  proof no_promise_is_missed(triggered, book, market.contracts, deal_at, histories, as_of)

  earlier_cuts = list_earlier_cuts(market, histories)
  proof earlier_cuts_are_due(earlier_cuts, book, market.contracts, deal_at, histories)
  proof no_earlier_cut_is_missed(earlier_cuts, book, market.contracts, deal_at, histories)

  Assessment {
    as_of,
    deal: party(signed),
    refunds: total(triggered.map(promise => promise.refund)),
    future_revenue_lost: total(triggered.map(promise => promise.future_revenue_lost)),
    untriggered: untriggered_promises(book[..existing.size], signed, triggered),
    triggered,
    earlier_cuts,
  }
}

fn checked_contracts(book: [Terms]) -> List<Contract> fails Refusal {
  claim if succeeds {
    identical(result.map(contract => contract.terms), book) and has_unique_ids(result)
  }

  claim if succeeds {
    owed.has_no_repeats(book) and every terms in book { contract.is_valid(terms) }
  }

  claim if fails refusal { owed.is_faulty(book, refusal) }

  var contracts = List<Contract>(), positions = Map<Name, Int>()
  for at, terms in book {
    invariant every id, earlier in positions { 0 <= earlier < at and id.is_for(book[earlier].id) }
    invariant every earlier in 0..at {
      any id, _ in positions { id.is_for(book[earlier].id) }
    }

    invariant owed.has_no_repeats(book[..at])

    id = Name(terms.id)
    if positions.get(id) is some(earlier) { fail :repeated_id(book[earlier].id, terms.id) }
    positions[id] = at
    contracts.push(Contract(terms) catch problem { fail :bad_contract(terms.id, problem) })
  }

  contracts
}

// No other contract can be in a chain with the deal.
fn market_for(deal: Contract, book: [Contract]) -> Market {
  proved require has_unique_ids(book)

  claim has_unique_ids(result.contracts)
  claim is_market_for(deal, book, result.contracts)

  Market(book.filter(contract => {
    contract.profile.product == deal.profile.product
      and contract.days.overlap(deal.days) is not none
  }))
}

// Guessing at an attribute that was left out or misspelled could hide a refund.
fn check_attributes(contracts: [Contract]) fails Refusal {
  claim if succeeds {
    every holder in contracts {
      every other in contracts { owed.has_what_is_read(other, holder) }
    }
  }

  claim if fails refusal {
    refusal is :missing_attribute(id, attribute, holder_id) and any holder in contracts {
      any other in contracts {
        other.terms.id == id
          and holder.terms.id == holder_id
          and owed.lacks(other, attribute, holder)
      }
    }
  }

  for holder in contracts {
    promise = holder.terms.clause else continue
    for comparison in promise.tests {
      attribute = comparison.attribute() else continue
      lacking = contracts.first_where(contract => {
        is_read = if contract.terms.id == holder.terms.id {
          comparison is :same(_)
        } else {
          contract.profile.customer != holder.profile.customer
            and contract.days.overlap(holder.days) is not none
        }

        is_read and not contract.profile.attributes.has(attribute)
      }) else continue

      fail :missing_attribute(lacking.terms.id, attribute, holder.terms.id)
    }
  }
}

fn triggered_promises(market: Market, histories: [History], as_of: Date) -> List<Triggered> {
  proved require histories.size == market.contracts.size and has_unique_ids(market.contracts)

  claim reports_all(result, market.contracts, histories, as_of)
  claim result.all_distinct(promise => promise.holder.contract)

  var triggered = List<Triggered>()
  for at, history in histories {
    invariant reports_all(triggered, market.contracts, histories[..at], as_of)

    if not history.caused.is_empty() {
      triggered.push(triggered_promise(market, market.contracts[at], history.caused, as_of))
    }
  }

  triggered.sort_by(promise => promise.holder.contract[..])
  triggered
}

fn triggered_promise(market: Market, holder: Contract, cuts: [Cut], as_of: Date) -> Triggered {
  claim reports(result, market.contracts, holder, cuts, as_of)

  // These sums are within one contract's fees, so they fit.
  reductions = cuts.map(cut => reduction_for(market, holder, cut, as_of))
  Triggered {
    holder: party(holder),
    refund: reductions.sum(reduction => reduction.refund),
    future_revenue_lost: reductions.sum(reduction => reduction.future_revenue_lost),
    reductions,
  }
}

fn reduction_for(market: Market, holder: Contract, cut: Cut, as_of: Date) -> Reduction {
  claim copies_cut(result.cut, market.contracts, holder, cut)
    and values_cut(result, holder, cut, as_of)

  saving = holder.saving(cut.days, cut.before, cut.after.price)
  refund = if holder.paid_days(cut.days, as_of) is some(paid) {
    holder.saving(paid, cut.before, cut.after.price)
  } else {
    0
  }

  proof refund_is_part_of_saving(holder, cut, as_of, refund.units, saving.units)

  // The future is what's left, so that the sum of the two is rounded just once.
  Reduction { cut: price_cut(market, holder, cut), refund, future_revenue_lost: saving - refund }
}

fn list_earlier_cuts(market: Market, histories: [History]) -> List<EarlierCut> {
  proved require histories.size == market.contracts.size

  claim lists_all(result, market.contracts, histories)

  var listed = List<EarlierCut>()
  for at, history in histories {
    invariant lists_all(listed, market.contracts, histories[..at])

    holder = market.contracts[at]
    listed += history.earlier.map(cut => EarlierCut {
      holder: party(holder),
      cut: price_cut(market, holder, cut),
    })
  }

  listed.sort_by(earlier => earlier.holder.contract[..])
  listed
}

fn untriggered_promises(
  existing: [Contract],
  deal: Contract,
  triggered: [Triggered],
) -> List<Untriggered> {
  triggered_ids = Set.of(triggered.map(promise => promise.holder.contract))
  var untriggered = List<Untriggered>()
  for holder in existing {
    if holder.terms.clause is some(promise) and not triggered_ids.has(holder.terms.id) {
      untriggered.push(Untriggered { holder: party(holder), reason: reason(holder, promise, deal) })
    }
  }

  untriggered.sorted_by(promise => promise.holder.contract[..])
}

fn reason(holder: Contract, promise: Clause, deal: Contract) -> Reason {
  if deal.profile.product != holder.profile.product {
    return :other_product(Products {
      deal_product: deal.terms.product,
      holder_product: holder.terms.product,
    })
  }

  if deal.profile.customer == holder.profile.customer { return :same_customer }
  if deal.days.overlap(holder.days) is none { return :no_shared_days }
  failed = promise.tests.filter(comparison => not comparison.is_met(holder.profile, deal.profile))
  if failed.is_empty() { :not_cheaper } else { :not_comparable(FailedTests { failed }) }
}

fn party(contract: Contract) -> Party {
  claim owed.shows_party(result, contract)

  Party {
    contract: contract.terms.id,
    customer: contract.terms.customer,
    effective_price: contract.price.rounded(),
  }
}

fn price_cut(market: Market, holder: Contract, cut: Cut) -> PriceCut {
  claim copies_cut(result, market.contracts, holder, cut)

  PriceCut {
    first_day: cut.days.first_date(),
    last_day: cut.days.last_date(),
    price_before: cut.before.rounded(),
    price_after: cut.after.price.rounded(),
    chain: cut.after.chain.map(link => Text(market.contracts[link].terms.id)) + [holder.terms.id],
  }
}

fn total(amounts: [Usd]) -> Usd fails Refusal {
  spec cents = amounts.sum(amount => amount.units)
  claim if Int.min_value() <= cents <= Int.max_value() {
    succeeds and result.units == cents
  } else {
    fails :totals_too_large
  }

  Usd.units(Int.of(amounts.sum(amount => i128(amount.units))) else fail :totals_too_large)
}
