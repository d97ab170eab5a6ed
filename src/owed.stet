// Says what a right assessment holds. Only claims use this.
import time { Date }
import ./best_price { Assessment, Party, PriceCut, Reduction, Triggered }
import ./contract { Contract }
import ./days { Days }
import ./price { UnitPrice, is_saving }

pub spec fn has_true_totals(assessment: Assessment) -> Bool {
  triggered = assessment.triggered
  assessment.refunds.units == triggered.sum(promise => promise.refund.units)
    and assessment.future_revenue_lost.units
      == triggered.sum(promise => promise.future_revenue_lost.units)
    and every promise in triggered { adds_up(promise) }
}

// No contract is listed twice, is billed for a cut, or gets back more than its fees.
pub spec fn gives_back_at_most_the_fees(assessment: Assessment, book: [Contract]) -> Bool {
  assessment.triggered.all_distinct(promise => promise.holder.contract)
    and every promise in assessment.triggered {
      any holder in book {
        shows_party(promise.holder, holder) and is_within_fees(promise, holder)
      }
    }
}

// The contract is for the deal's product, and is in force at some time in the deal's term.
pub spec fn is_in_scope(contract: Contract, deal: Contract) -> Bool {
  contract.profile.product == deal.profile.product
    and contract.days.first < deal.days.end
    and deal.days.first < contract.days.end
}

pub spec fn shows_party(party: Party, contract: Contract) -> Bool {
  party.contract == contract.terms.id
    and party.customer == contract.terms.customer
    and contract.price.is_shown_as(party.effective_price)
}

pub spec fn shows_drop(cut: PriceCut, days: Days, before: UnitPrice, after: UnitPrice) -> Bool {
  cut.first_day.day_number() == days.first
    and cut.last_day.day_number() == days.end - 1
    and before.is_shown_as(cut.price_before)
    and after.is_shown_as(cut.price_after)
}

// The refund is the saving on those of the days that have been paid for, and the two amounts
// together are the saving on all of them.
pub spec fn has_amounts(
  reduction: Reduction,
  holder: Contract,
  days: Days,
  before: UnitPrice,
  after: UnitPrice,
  as_of: Date,
) -> Bool {
  paid_end = min(days.end, holder.last_paid_day(as_of) + 1)
  is_saving(reduction.refund.units, before, after, holder.used(days.first, paid_end))
    and is_saving(cents(reduction), before, after, holder.used(days.first, days.end))
    and reduction.refund >= 0
    and reduction.future_revenue_lost >= 0
}

pub spec fn cents(reduction: Reduction) -> Int {
  reduction.refund.units + reduction.future_revenue_lost.units
}

pub spec fn adds_up(promise: Triggered) -> Bool {
  promise.refund.units == promise.reductions.sum(reduction => reduction.refund.units)
    and promise.future_revenue_lost.units
      == promise.reductions.sum(reduction => reduction.future_revenue_lost.units)
}

pub spec fn is_within_fees(promise: Triggered, holder: Contract) -> Bool {
  promise.refund >= 0
    and promise.future_revenue_lost >= 0
    and (promise.refund.units + promise.future_revenue_lost.units) * 10_000 <= holder.price.micros
}
