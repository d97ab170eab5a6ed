// Says what a right assessment holds. Only claims use this. A `book` is all the existing contracts,
// for every product, and then the deal.
import time { Date }
import ./best_price { Assessment, EarlierCut, PriceCut, Reduction, Refusal, Triggered }
import ./contract { Contract }
import ./cut_spec { Drop, is_true_chain, shows_drop, shows_party }
import ./due { is_due_on, is_lowered }
import ./input_spec { has_what_is_read, lacks }
import ./price { is_saving, micros_per_cent }

pub spec fn has_only_owed_cuts(assessment: Assessment, book: [Contract], as_of: Date) -> Bool {
  every promise in assessment.triggered {
    any holder in book { is_owed(promise, holder, book, as_of) }
  }
}

// If the deal lowers the price that any contract is due on any day, a reduction covers that day.
pub spec fn misses_no_cut(assessment: Assessment, book: [Contract]) -> Bool {
  every holder in book {
    every day: Int {
      if is_lowered(existing(book), book, day, holder) {
        has_reduction(assessment.triggered, holder, day)
      }
    }
  }
}

// Each earlier cut was due without the deal, and none is missed for the deal's product and term.
pub spec fn has_the_earlier_cuts(assessment: Assessment, book: [Contract]) -> Bool {
  (every earlier in assessment.earlier_cuts {
    any holder in book { was_due(earlier, holder, book) }
  }) and misses_no_earlier_cut(assessment.earlier_cuts, book)
}

pub spec fn misses_no_earlier_cut(listed: [EarlierCut], book: [Contract]) -> Bool {
  deal = book.last() else return false
  every holder in book {
    every day in deal.days.first..deal.days.end {
      if is_in_scope(holder, deal) and is_lowered([], existing(book), day, holder) {
        has_earlier_cut(listed, holder, day)
      }
    }
  }
}

pub spec fn totals_sum_the_promises(assessment: Assessment) -> Bool {
  triggered = assessment.triggered
  assessment.refunds.units == triggered.sum(promise => promise.refund.units)
    and assessment.future_revenue_lost.units
      == triggered.sum(promise => promise.future_revenue_lost.units)
    and every promise in triggered { promise_adds_up(promise) }
}

// No contract is listed twice, is billed for a cut, or gets back more than its fees.
pub spec fn gives_back_at_most_the_fees(assessment: Assessment, book: [Contract]) -> Bool {
  assessment.triggered.all_distinct(promise => promise.holder.contract)
    and every promise in assessment.triggered {
      any holder in book {
        shows_party(promise.holder, holder) and promise_is_within_fees(promise, holder)
      }
    }
}

pub spec fn existing(book: [Contract]) -> [Contract] { book[..max(book.size - 1, 0)] }

pub spec fn has_reduction(triggered: [Triggered], holder: Contract, day: Int) -> Bool {
  any promise in triggered {
    shows_party(promise.holder, holder)
      and any reduction in promise.reductions { is_on(reduction.cut, day) }
  }
}

pub spec fn has_earlier_cut(listed: [EarlierCut], holder: Contract, day: Int) -> Bool {
  any earlier in listed {
    shows_party(earlier.holder, holder) and is_on(earlier.cut, day)
  }
}

pub spec fn is_on(cut: PriceCut, day: Int) -> Bool {
  cut.first_day.day_number() <= day <= cut.last_day.day_number()
}

// Each of the promise's reductions is owed, and they're in order of date with no day in two.
pub spec fn is_owed(promise: Triggered, holder: Contract, book: [Contract], as_of: Date) -> Bool {
  opaque
  reductions = promise.reductions
  shows_party(promise.holder, holder)
    and not reductions.is_empty()
    and (every at in 1..reductions.size {
      reductions[at - 1].cut.last_day.day_number() < reductions[at].cut.first_day.day_number()
    })
    and every reduction in reductions {
      any drop: Drop {
        is_caused_by_deal(reduction.cut, holder, drop, book)
          and has_reduction_amounts(reduction, holder, drop, as_of)
      }
    }
}

// On each of its days, the cut is from the price that's due without the deal to the lower one
// that's due with it. The deal is part of the chain, and so is in force on all of them.
pub spec fn is_caused_by_deal(
  cut: PriceCut,
  holder: Contract,
  drop: Drop,
  book: [Contract],
) -> Bool {
  opaque
  shows_drop(cut, drop)
    and drop.after.is_below(drop.before)
    and not holder.price.is_below(drop.before)
    and is_due_on(existing(book), drop.days, holder, drop.before)
    and is_due_on(book, drop.days, holder, drop.after)
    and is_true_chain(cut.chain, holder, drop, book)
    and book.last() is some(deal)
    and cut.chain.has(deal.terms.id)
    and deal.days.covers(drop.days)
    and holder.days.covers(drop.days)
}

// The cut is from the signed price to the lower one that's due among the existing contracts.
pub spec fn was_due(earlier: EarlierCut, holder: Contract, book: [Contract]) -> Bool {
  opaque
  shows_party(earlier.holder, holder) and any drop: Drop {
    shows_drop(earlier.cut, drop)
      and drop.before.equals(holder.price)
      and drop.after.is_below(drop.before)
      and is_due_on(existing(book), drop.days, holder, drop.after)
      and is_true_chain(earlier.cut.chain, holder, drop, book)
  }
}

// The contract is for the deal's product, and is in force at some time in the deal's term.
pub spec fn is_in_scope(contract: Contract, deal: Contract) -> Bool {
  contract.profile.product == deal.profile.product
    and contract.days.first < deal.days.end
    and deal.days.first < contract.days.end
}

// The refund is the saving on those of the days that have been paid for, and the two amounts
// together are the saving on all of them.
pub spec fn has_reduction_amounts(
  reduction: Reduction,
  holder: Contract,
  drop: Drop,
  as_of: Date,
) -> Bool {
  days = drop.days
  paid_end = min(days.end, holder.last_paid_day(as_of) + 1)
  is_saving(reduction.refund.units, drop.before, drop.after, holder.used(days.first, paid_end))
    and is_saving(cents(reduction), drop.before, drop.after, holder.used(days.first, days.end))
    and reduction.refund >= 0
    and reduction.future_revenue_lost >= 0
}

pub spec fn cents(reduction: Reduction) -> Int {
  reduction.refund.units + reduction.future_revenue_lost.units
}

pub spec fn promise_adds_up(promise: Triggered) -> Bool {
  promise.refund.units == promise.reductions.sum(reduction => reduction.refund.units)
    and promise.future_revenue_lost.units
      == promise.reductions.sum(reduction => reduction.future_revenue_lost.units)
}

pub spec fn promise_is_within_fees(promise: Triggered, holder: Contract) -> Bool {
  promise.refund >= 0
    and promise.future_revenue_lost >= 0
    and (promise.refund.units + promise.future_revenue_lost.units) * micros_per_cent
      <= holder.price.micros
}

pub spec fn has_attributes_in_scope(book: [Contract]) -> Bool {
  deal = book.last() else return false
  every holder in book {
    every other in book {
      if is_in_scope(holder, deal) and is_in_scope(other, deal) { has_what_is_read(other, holder) }
    }
  }
}

// The book really lacks the attribute that `refusal` names, where a clause would read it.
pub spec fn names_attribute_missing_in_scope(book: [Contract], refusal: Refusal) -> Bool {
  :missing_attribute(id, attribute, holder_id) = refusal else return false
  deal = book.last() else return false
  any holder in book {
    any other in book {
      other.terms.id == id
        and holder.terms.id == holder_id
        and is_in_scope(holder, deal)
        and is_in_scope(other, deal)
        and lacks(other, attribute, holder)
    }
  }
}
