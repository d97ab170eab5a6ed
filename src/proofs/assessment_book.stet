// Lemmas that carry what's proved of the deal's market over to the whole book.
part of best_price

// `contracts` is the market for the book's deal, which is at the position `deal` in it.
spec fn is_drawn_from(book: [Contract], contracts: [Contract], deal: Int) -> Bool {
  0 <= deal < contracts.size
    and book.size > 0
    and identical(contracts[deal], book[book.size - 1])
    and ids_differ_as_written(book)
    and ids_differ_as_written(contracts)
    and is_market_for(contracts[deal], book, contracts)
}

// In the deal's term, the contracts that were left out of its market can't affect one that's in it.
proof fn market_stands_for_book(
  book: [Contract],
  contracts: [Contract],
  deal: Int,
  at: Int,
  day: Int,
) {
  require is_drawn_from(book, contracts, deal),
    0 <= at < contracts.size,
    contracts[deal].days.has(day)

  claim due.are_alike(contracts, book, day, contracts[at])
  claim due.are_alike(contracts.without(deal), assessment_spec.existing(book), day, contracts[at])

  timeline.all_but_the_deal(contracts, deal)
  due.same_rivals_are_alike(contracts, book, day, contracts[at])
  due.same_rivals_are_alike(
    contracts.without(deal),
    assessment_spec.existing(book),
    day,
    contracts[at],
  )
}

proof fn promises_are_owed(
  triggered: [Triggered],
  book: [Contract],
  contracts: [Contract],
  deal: Int,
  caused: [List<Cut>],
  as_of: Date,
) {
  require is_drawn_from(book, contracts, deal), timeline.are_caused_cuts(contracts, deal, caused)
  require reports_all(triggered, contracts, caused, as_of)

  claim every promise in triggered {
    any holder in book { assessment_spec.is_owed(promise, holder, book, as_of) }
  }

  prove every promise in triggered {
    every at, cuts in caused {
      if not cuts.is_empty() and reports(promise, contracts, contracts[at], cuts, as_of) {
        assessment_spec.is_owed(promise, contracts[at], book, as_of)
      }
    }
  } by {
    promise_is_owed(promise, book, contracts, deal, caused, at, as_of)
  }
}

proof fn promise_is_owed(
  promise: Triggered,
  book: [Contract],
  contracts: [Contract],
  deal: Int,
  caused: [List<Cut>],
  at: Int,
  as_of: Date,
) {
  require is_drawn_from(book, contracts, deal), timeline.are_caused_cuts(contracts, deal, caused)
  require 0 <= at < contracts.size, not caused[at].is_empty()
  require reports(promise, contracts, contracts[at], caused[at], as_of)

  claim assessment_spec.is_owed(promise, contracts[at], book, as_of)

  cuts = caused[at]
  prove every index, reduction in promise.reductions {
    assessment_spec.is_caused_by_deal(reduction.cut, contracts[at], drop_of(cuts[index]), book)
      and assessment_spec.has_reduction_amounts(
        reduction,
        contracts[at],
        drop_of(cuts[index]),
        as_of,
      )
      and cut_spec.shows_drop(reduction.cut, drop_of(cuts[index]))
  } by {
    cut_is_caused_by_deal(reduction.cut, book, contracts, deal, at, cuts[index])
  }
}

proof fn cut_is_caused_by_deal(
  shown: PriceCut,
  book: [Contract],
  contracts: [Contract],
  deal: Int,
  at: Int,
  cut: Cut,
) {
  require is_drawn_from(book, contracts, deal), 0 <= at < contracts.size
  require copies_cut(shown, contracts, contracts[at], cut)
  require timeline.is_sound(contracts, at, cut, contracts[deal].days)
  require due.is_due_on(contracts.without(deal), cut.days, contracts[at], cut.before)
  require due.is_due_on(contracts, cut.days, contracts[at], cut.after.price)

  claim assessment_spec.is_caused_by_deal(shown, contracts[at], drop_of(cut), book)

  prove every day in cut.days.first..cut.days.end {
    due.is_due(assessment_spec.existing(book), day, contracts[at], cut.before)
      and due.is_due(book, day, contracts[at], cut.after.price)
  } by {
    market_stands_for_book(book, contracts, deal, at, day)

    // Both prices carry over from the market to the book.
    due.alike_are_due(
      contracts.without(deal),
      assessment_spec.existing(book),
      day,
      contracts[at],
      cut.before,
    )
    due.alike_are_due(contracts, book, day, contracts[at], cut.after.price)
  }

  chain_is_true(shown, book, contracts, at, cut, contracts[deal].days)

  // A chain that left the deal out would have made the lower price due already.
  if at != deal and not cut.after.chain.has(deal) {
    timeline.all_but_the_deal(contracts, deal)
    due.no_chain_is_below_due(
      contracts,
      contracts.without(deal),
      cut.days.first,
      at,
      cut.after,
      cut.before,
    )
  }

  prove shown.chain.has(contracts[deal].terms.id)
}

proof fn no_promise_is_missed(
  triggered: [Triggered],
  book: [Contract],
  contracts: [Contract],
  deal: Int,
  caused: [List<Cut>],
  as_of: Date,
) {
  require is_drawn_from(book, contracts, deal), timeline.are_caused_cuts(contracts, deal, caused)
  require reports_all(triggered, contracts, caused, as_of)

  claim every holder in book {
    every day: Int {
      if due.is_lowered(assessment_spec.existing(book), book, day, holder) {
        assessment_spec.has_reduction(triggered, holder, day)
      }
    }
  } by {
    deal_lowers_only_its_market(book, day, holder)
    prove every at in 0..contracts.size {
      if identical(contracts[at], holder) { assessment_spec.has_reduction(triggered, holder, day) }
    } by {
      lowered_day_is_reported(triggered, book, contracts, deal, caused, as_of, at, day)
    }
  }
}

proof fn deal_lowers_only_its_market(book: [Contract], day: Int, holder: Contract) {
  require book.size > 0, due.is_lowered(assessment_spec.existing(book), book, day, holder)

  spec deal = book[book.size - 1]
  claim deal.days.has(day) and assessment_spec.is_in_scope(holder, deal)

  due.lowered_is_in_force(assessment_spec.existing(book), book, day, holder)
  if not deal.days.has(day) or deal.profile.product != holder.profile.product {
    due.same_rivals_are_alike(assessment_spec.existing(book), book, day, holder)
  }
}

proof fn lowered_day_is_reported(
  triggered: [Triggered],
  book: [Contract],
  contracts: [Contract],
  deal: Int,
  caused: [List<Cut>],
  as_of: Date,
  at: Int,
  day: Int,
) {
  require is_drawn_from(book, contracts, deal), timeline.are_caused_cuts(contracts, deal, caused)
  require reports_all(triggered, contracts, caused, as_of)
  require 0 <= at < contracts.size, contracts[deal].days.has(day)
  require due.is_lowered(assessment_spec.existing(book), book, day, contracts[at])

  claim assessment_spec.has_reduction(triggered, contracts[at], day)

  market_stands_for_book(book, contracts, deal, at, day)
  cuts = caused[at]
  prove any cut in cuts { cut.days.has(day) }
  prove every promise in triggered {
    every index, cut in cuts {
      if reports(promise, contracts, contracts[at], cuts, as_of) and cut.days.has(day) {
        cut_spec.shows_party(promise.holder, contracts[at])
          and index < promise.reductions.size
          and assessment_spec.is_on(promise.reductions[index].cut, day)
      }
    }
  }
}

proof fn earlier_cuts_are_due(
  listed: [EarlierCut],
  book: [Contract],
  contracts: [Contract],
  deal: Int,
  found: [List<Cut>],
) {
  require is_drawn_from(book, contracts, deal), timeline.are_earlier_cuts(contracts, deal, found)
  require lists_all(listed, contracts, found)

  claim every earlier in listed {
    any holder in book { assessment_spec.was_due(earlier, holder, book) }
  }

  prove every earlier in listed {
    every at, cuts in found {
      every cut in cuts {
        if lists(earlier, contracts, contracts[at], cut) {
          assessment_spec.was_due(earlier, contracts[at], book)
        }
      }
    }
  } by {
    earlier_cut_is_due(earlier, book, contracts, deal, at, cut)
  }
}

proof fn earlier_cut_is_due(
  earlier: EarlierCut,
  book: [Contract],
  contracts: [Contract],
  deal: Int,
  at: Int,
  cut: Cut,
) {
  require is_drawn_from(book, contracts, deal), 0 <= at < contracts.size
  require lists(earlier, contracts, contracts[at], cut)
  require timeline.is_sound(contracts, at, cut, contracts[deal].days)
  require due.is_due_on([], cut.days, contracts[at], cut.before)
  require due.is_due_on(contracts.without(deal), cut.days, contracts[at], cut.after.price)

  claim assessment_spec.was_due(earlier, contracts[at], book)

  prove every day in cut.days.first..cut.days.end {
    due.is_due(assessment_spec.existing(book), day, contracts[at], cut.after.price)
  } by {
    market_stands_for_book(book, contracts, deal, at, day)
    due.alike_are_due(
      contracts.without(deal),
      assessment_spec.existing(book),
      day,
      contracts[at],
      cut.after.price,
    )
  }

  due.signed_is_due(cut.days.first, contracts[at])
  due.one_price_is_due([], cut.days.first, contracts[at], cut.before, contracts[at].price)
  chain_is_true(earlier.cut, book, contracts, at, cut, contracts[deal].days)
}

proof fn no_earlier_cut_is_missed(
  listed: [EarlierCut],
  book: [Contract],
  contracts: [Contract],
  deal: Int,
  found: [List<Cut>],
) {
  require is_drawn_from(book, contracts, deal), timeline.are_earlier_cuts(contracts, deal, found)
  require lists_all(listed, contracts, found)

  claim assessment_spec.misses_no_earlier_cut(listed, book)

  term = contracts[deal].days
  prove every at, holder in contracts {
    every day in term.first..term.end {
      if due.is_lowered([], assessment_spec.existing(book), day, holder) {
        assessment_spec.has_earlier_cut(listed, holder, day)
      }
    }
  } by {
    market_stands_for_book(book, contracts, deal, at, day)
    prove due.is_lowered([], contracts.without(deal), day, holder)
    prove any cut in found[at] { cut.days.has(day) }
  }
}
