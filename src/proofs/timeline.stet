// Lemmas about recording one run of days after another.
part of timeline

proof fn appending_is_sound(contracts: [Contract], holder: Int, cuts: [Cut], cut: Cut, term: Days) {
  require 0 <= holder < contracts.size
  require are_sound(contracts, holder, cuts, term) and is_sound(contracts, holder, cut, term)
  require every past in cuts { past.days.end <= cut.days.first }

  claim are_sound(contracts, holder, appended(cuts, cut), term)
  claim every past in appended(cuts, cut) { past.days.end <= cut.days.end }
}

proof fn recording_is_exact(
  before: [Contract],
  after: [Contract],
  holder: Contract,
  cuts: [Cut],
  first: Int,
  cut: Cut,
) {
  spec days = cut.days

  require are_the_drops(before, after, holder, cuts, first, days.first)
  require is_due_on(before, days, holder, cut.before),
    is_due_on(after, days, holder, cut.after.price)

  spec longer = if cut.after.price.is_below(cut.before) { appended(cuts, cut) } else { cuts }
  claim are_the_drops(before, after, holder, longer, first, days.end)
}

proof fn settled_on_steady_days(
  contracts: [Contract],
  in_force: [Bool],
  standings: [Standing],
  among: [Contract],
  days: Days,
  at: Int,
) {
  require standings.size == contracts.size, 0 <= at < contracts.size
  require is_steady(contracts, days), due.is_settled(contracts, in_force, standings)
  require due.marks(in_force, contracts, among, days.first)

  claim is_due_on(among, days, contracts[at], standings[at].price)

  prove every day in days.first..days.end {
    due.is_due(among, day, contracts[at], standings[at].price)
  } by {
    due.settled_is_due(contracts, in_force, standings, among, day, at)
  }
}

proof fn signed_is_due_on(days: Days, holder: Contract) {
  claim is_due_on([], days, holder, holder.price)

  prove every day in days.first..days.end { due.is_due([], day, holder, holder.price) } by {
    due.signed_is_due(day, holder)
  }
}

pub proof fn all_but_the_deal(contracts: [Contract], deal: Int) {
  require 0 <= deal < contracts.size, ids_differ_as_written(contracts)

  claim every contract in contracts.without(deal) { is_among(contracts, contract) }
  claim every at, contract in contracts {
    is_among(contracts.without(deal), contract) == (at != deal)
  }
}

proof fn signed_are_standings(contracts: [Contract], days: Days, signed: [Standing]) {
  require signed.size == contracts.size
  require every at, standing in signed {
    standing.price == contracts[at].price and standing.chain.is_empty()
  }

  claim are_standings(contracts, [], days, signed)

  prove every contract in contracts { is_due_on([], days, contract, contract.price) } by {
    signed_is_due_on(days, contract)
  }
}

// `was` and `now` are what's due on these days among the contracts `before` and `after`.
proof fn recording_keeps_all(
  contracts: [Contract],
  before: [Contract],
  after: [Contract],
  found: [List<Cut>],
  span: Days,
  days: Days,
  was: [Standing],
  now: [Standing],
) {
  require are_all_until(contracts, before, after, found, span, days.first), span.covers(days)
  require are_standings(contracts, before, days, was), are_standings(contracts, after, days, now)

  claim every at, cuts in found {
    are_cuts_until(
      contracts,
      before,
      after,
      at,
      recorded(cuts, days, was[at], now[at]),
      span,
      days.end,
    )
  } by {
    cut = Cut { days, before: was[at].price, after: now[at] }
    recording_is_exact(before, after, contracts[at], cuts, span.first, cut)
    if cut.after.price.is_below(cut.before) { appending_is_sound(contracts, at, cuts, cut, span) }
  }
}

proof fn span_covers_the_term(contracts: [Contract], holder: Int, cuts: [Cut], span: Days) {
  require 0 <= holder < contracts.size, start_from(contracts[holder].price, cuts)
  require are_cuts_until(contracts, [], contracts, holder, cuts, span, span.end)
  require contracts[holder].terms.clause is none or span.covers(contracts[holder].days)

  claim are_whole_term_cuts(contracts, holder, cuts)

  if contracts[holder].terms.clause is none {
    due.only_a_promise_is_lowered(contracts, contracts[holder])
  }
}
