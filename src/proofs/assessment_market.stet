// Lemmas that carry what's proved of the timeline over to the assessment.
part of best_price

spec fn values_cut(reduction: Reduction, holder: Contract, cut: Cut, as_of: Date) -> Bool {
  assessment_spec.has_reduction_amounts(reduction, holder, drop_of(cut), as_of)
}

spec fn reports(
  promise: Triggered,
  contracts: [Contract],
  holder: Contract,
  cuts: [Cut],
  as_of: Date,
) -> Bool {
  opaque
  cut_spec.shows_party(promise.holder, holder)
    and assessment_spec.promise_adds_up(promise)
    and promise.reductions.size == cuts.size
    and every at, reduction in promise.reductions {
      copies_cut(reduction.cut, contracts, holder, cuts[at])
        and values_cut(reduction, holder, cuts[at], as_of)
    }
}

// There's a promise for each contract that the deal cuts, and for no other.
spec fn reports_all(
  triggered: [Triggered],
  contracts: [Contract],
  caused: [List<Cut>],
  as_of: Date,
) -> Bool {
  caused.size <= contracts.size
    and (every promise in triggered {
      any at in 0..caused.size {
        not caused[at].is_empty()
          and promise.holder.contract == contracts[at].terms.id
          and reports(promise, contracts, contracts[at], caused[at], as_of)
      }
    })
    and every at, cuts in caused {
      cuts.is_empty()
        or any promise in triggered { reports(promise, contracts, contracts[at], cuts, as_of) }
    }
}

spec fn lists(earlier: EarlierCut, contracts: [Contract], holder: Contract, cut: Cut) -> Bool {
  cut_spec.shows_party(earlier.holder, holder) and copies_cut(earlier.cut, contracts, holder, cut)
}

// Each earlier cut that was found is listed, and nothing else is.
spec fn lists_all(listed: [EarlierCut], contracts: [Contract], found: [List<Cut>]) -> Bool {
  found.size <= contracts.size
    and (every earlier in listed {
      any at in 0..found.size {
        any cut in found[at] { lists(earlier, contracts, contracts[at], cut) }
      }
    })
    and every at, cuts in found {
      every cut in cuts {
        any earlier in listed { lists(earlier, contracts, contracts[at], cut) }
      }
    }
}

// The market has just those contracts of the book that are for the deal's product in its term.
spec fn is_market_for(deal: Contract, book: [Contract], contracts: [Contract]) -> Bool {
  (every each in contracts {
    is_among(book, each) and assessment_spec.is_in_scope(each, deal)
  })
    and every each in book {
      if assessment_spec.is_in_scope(each, deal) { is_among(contracts, each) }
    }
}

proof fn promises_are_within_fees(
  triggered: [Triggered],
  book: [Contract],
  contracts: [Contract],
  caused: [List<Cut>],
  term: Days,
  as_of: Date,
) {
  require reports_all(triggered, contracts, caused, as_of)
  require every each in contracts { is_among(book, each) }
  require every at, cuts in caused { timeline.are_sound(contracts, at, cuts, term) }

  claim every promise in triggered {
    assessment_spec.promise_adds_up(promise) and any holder in book {
      cut_spec.shows_party(promise.holder, holder)
        and assessment_spec.promise_is_within_fees(promise, holder)
    }
  }

  prove every promise in triggered {
    every at, cuts in caused {
      if reports(promise, contracts, contracts[at], cuts, as_of) {
        assessment_spec.promise_is_within_fees(promise, contracts[at])
      }
    }
  } by {
    savings_are_within_fees(promise, contracts, at, cuts, term, as_of)
  }
}

// Each promise is within the fees of a different contract.
proof fn totals_are_within_fees(triggered: [Triggered], book: [Contract]) {
  require triggered.all_distinct(promise => promise.holder.contract)
  require every promise in triggered {
    any holder in book {
      cut_spec.shows_party(promise.holder, holder)
        and assessment_spec.promise_is_within_fees(promise, holder)
    }
  }

  spec refunds = triggered.sum(promise => promise.refund.units)
  spec lost = triggered.sum(promise => promise.future_revenue_lost.units)
  claim refunds >= 0 and lost >= 0 and (refunds + lost) * micros_per_cent <= input_spec.fees(book)

  if triggered.last() is some(last)
      and book.find_where(holder => {
        cut_spec.shows_party(last.holder, holder)
          and assessment_spec.promise_is_within_fees(last, holder)
      }) is some(at) {
    totals_are_within_fees(triggered[..triggered.size - 1], book.without(at))
  }
}

// No day is in two cuts, and each day's saving is no more than that day cost as signed.
proof fn savings_are_within_fees(
  promise: Triggered,
  contracts: [Contract],
  at: Int,
  cuts: [Cut],
  term: Days,
  as_of: Date,
) {
  require 0 <= at < contracts.size, timeline.are_sound(contracts, at, cuts, term)
  require reports(promise, contracts, contracts[at], cuts, as_of)

  claim assessment_spec.promise_is_within_fees(promise, contracts[at])

  holder = contracts[at]
  reductions = promise.reductions
  savings_are_within_cost(reductions, holder, cuts, as_of, cuts.size, holder.days.end)
  contract.term_uses_every_unit(holder)
  prove reductions.sum(assessment_spec.cents)
    == promise.refund.units + promise.future_revenue_lost.units
  price.whole_cost_is_the_fees(reductions.sum(assessment_spec.cents), holder.price)
}

proof fn savings_are_within_cost(
  reductions: [Reduction],
  holder: Contract,
  cuts: [Cut],
  as_of: Date,
  count: Int,
  end: Int,
) {
  require 0 <= count <= cuts.size, reductions.size == cuts.size
  require every at, cut in cuts {
    values_cut(reductions[at], holder, cut, as_of)
      and not holder.price.is_below(cut.before)
      and holder.days.covers(cut.days)
  }

  require every at in 1..cuts.size { cuts[at - 1].days.end <= cuts[at].days.first }
  require count == 0 or cuts[count - 1].days.end <= end

  claim price.is_within_cost(
    reductions[..count].sum(assessment_spec.cents),
    holder.price,
    holder.used(holder.days.first, end),
  )

  // With no cuts, it's enough that a cost is never negative.
  contract.usage_is_bounded(holder, holder.days.first, end)
  if count > 0 {
    cut = cuts[count - 1]
    days = cut.days
    saved = assessment_spec.cents(reductions[count - 1])
    savings_are_within_cost(reductions, holder, cuts, as_of, count - 1, days.first)
    contract.usage_adds_up(holder, holder.days.first, days.first, end)
    contract.usage_adds_up(holder, days.first, days.end, end)
    contract.usage_is_bounded(holder, days.end, end)
    price.saving_is_within_cost(
      saved,
      holder.price,
      cut.before,
      cut.after.price,
      holder.used(days.first, days.end),
    )
  }
}

proof fn refund_is_part_of_saving(
  holder: Contract,
  cut: Cut,
  as_of: Date,
  refund: Int,
  saving: Int,
) {
  spec first = cut.days.first
  spec paid_end = min(cut.days.end, holder.last_paid_day(as_of) + 1)
  spec paid = holder.used(first, paid_end)
  spec all = holder.used(first, cut.days.end)

  require cut.after.price.is_below(cut.before),
    price.is_saving(saving, cut.before, cut.after.price, all)
  require if first < paid_end {
    price.is_saving(refund, cut.before, cut.after.price, paid)
  } else {
    refund == 0
  }

  claim price.is_saving(refund, cut.before, cut.after.price, paid) and 0 <= refund <= saving

  contract.usage_is_bounded(holder, first, paid_end)
  contract.usage_is_bounded(holder, paid_end, cut.days.end)
  if first < paid_end {
    contract.usage_adds_up(holder, first, paid_end, cut.days.end)
  }
}
