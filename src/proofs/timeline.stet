// Lemmas about recording one run of days after another.
part of timeline

proof fn appending_is_sound(contracts: [Contract], holder: Int, cuts: [Cut], cut: Cut, term: Days) {
  require 0 <= holder < contracts.size
  require are_sound(contracts, holder, cuts, term) and is_sound(contracts, holder, cut, term)
  require every past in cuts { past.days.end <= cut.days.first }

  claim are_sound(contracts, holder, appended(cuts, cut), term)
  claim every past in appended(cuts, cut) { past.days.end <= cut.days.end }
}

proof fn recording_is_exact(
  before: [Contract],
  after: [Contract],
  holder: Contract,
  cuts: [Cut],
  first: Int,
  cut: Cut,
) {
  spec days = cut.days

  require are_the_drops(before, after, holder, cuts, first, days.first)
  require is_due_on(before, days, holder, cut.before),
    is_due_on(after, days, holder, cut.after.price)

  spec recorded = if cut.after.price.is_below(cut.before) { appended(cuts, cut) } else { cuts }
  claim are_the_drops(before, after, holder, recorded, first, days.end)
}

proof fn settled_on_steady_days(
  contracts: [Contract],
  in_force: [Bool],
  standings: [Standing],
  among: [Contract],
  days: Days,
  at: Int,
) {
  require standings.size == contracts.size, 0 <= at < contracts.size
  require is_steady(contracts, days), due.is_settled(contracts, in_force, standings)
  require due.marks(in_force, contracts, among, days.first)

  claim is_due_on(among, days, contracts[at], standings[at].price)

  prove every day in days.first..days.end {
    due.is_due(among, day, contracts[at], standings[at].price)
  } by {
    due.settled_is_due(contracts, in_force, standings, among, day, at)
  }
}

proof fn signed_is_due_on(days: Days, holder: Contract) {
  claim is_due_on([], days, holder, holder.price)

  prove every day in days.first..days.end { due.is_due([], day, holder, holder.price) } by {
    due.signed_is_due(day, holder)
  }
}

pub proof fn all_but_the_deal(contracts: [Contract], deal: Int) {
  require 0 <= deal < contracts.size, ids_differ_as_written(contracts)

  claim every contract in contracts.without(deal) { is_among(contracts, contract) }
  claim every at, contract in contracts {
    is_among(contracts.without(deal), contract) == (at != deal)
  }
}

proof fn recording_keeps_cuts(
  contracts: [Contract],
  holder: Int,
  cuts: [Cut],
  first: Int,
  cut: Cut,
) {
  spec is_lower = cut.after.price.is_below(cut.before)

  require 0 <= holder < contracts.size, cut.before == contracts[holder].price
  require are_cuts_between(contracts, holder, cuts, first, cut.days.first)
  require is_due_on(contracts, cut.days, contracts[holder], cut.after.price)
  require if is_lower { is_sound(contracts, holder, cut, contracts[holder].days) }

  claim are_cuts_between(
    contracts,
    holder,
    if is_lower { appended(cuts, cut) } else { cuts },
    first,
    cut.days.end,
  )

  signed_is_due_on(cut.days, contracts[holder])
  recording_is_exact([], contracts, contracts[holder], cuts, first, cut)
}

proof fn span_covers_the_term(contracts: [Contract], holder: Int, cuts: [Cut], span: Days) {
  require 0 <= holder < contracts.size,
    are_cuts_between(contracts, holder, cuts, span.first, span.end)
  require contracts[holder].terms.clause is none or span.covers(contracts[holder].days)

  claim are_whole_term_cuts(contracts, holder, cuts)

  if contracts[holder].terms.clause is none {
    due.only_a_promise_is_lowered(contracts, contracts[holder])
  }
}
