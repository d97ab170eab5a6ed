// Finds a market's price cuts. Both reports go through the calendar a run of steady days at a time,
// and record how far each price drops. They differ in which days they cover, and in which prices
// they compare.
part proofs/timeline

import ./contract { Contract, ids_differ_as_written }
import ./cut_spec { Drop }
import ./days { Days }
import ./due { is_among, is_due_on, is_lowered }
import ./market { Market, Standing, is_explained }
import ./price { UnitPrice }

// A run of days on which a contract's price drops from `before`, all for the same reason.
pub data Cut { days: Days, before: UnitPrice, after: Standing }

// Each has a list of cuts for each contract of the market, in order of date.
pub data DealCuts {
  earlier: List<List<Cut>>,  // from its signed price, and due whether or not there's a deal
  caused: List<List<Cut>>,   // the further drop that the deal brings
}

// Covers the term of the contract `deal`, and settles the market both with it and without it.
pub fn cuts_for_assessment(market: Market, deal: Int) -> DealCuts {
  require 0 <= deal < market.contracts.size
  proved require ids_differ_as_written(market.contracts)

  claim terminates
  claim are_earlier_cuts(market.contracts, deal, result.earlier)
  claim are_caused_cuts(market.contracts, deal, result.caused)

  contracts = market.contracts
  spec others = contracts.without(deal)
  term = contracts[deal].days
  signed = as_signed(contracts)
  var earlier = no_cuts(contracts), caused = no_cuts(contracts), first = term.first
  while first < term.end {
    // The cuts are complete up to `first`, and none goes past it.
    invariant are_all_until(contracts, [], others, earlier, term, first)
    invariant are_all_until(contracts, others, contracts, caused, term, first)

    decreases term.end - first

    days = steady_days(contracts, Days { first, end: term.end })
    without_deal = standings_on(market, days, left_out: deal)
    with_deal = standings_on(market, days)
    proof signed_are_standings(contracts, days, signed)
    proof recording_keeps_all(contracts, [], others, earlier, term, days, signed, without_deal)
    proof recording_keeps_all(
      contracts, others, contracts, caused, term, days, without_deal, with_deal,
    )
    record_drops(edit earlier, days, signed, without_deal)
    record_drops(edit caused, days, without_deal, with_deal)
    first = days.end
  }

  DealCuts { earlier, caused }
}

// Covers each contract's whole term. Its cuts are in order of date, from its signed price to the
// one that's due.
pub fn cuts_for_statement(market: Market) -> List<List<Cut>> {
  claim terminates
  claim result.size == market.contracts.size
  claim every at, cuts in result { are_whole_term_cuts(market.contracts, at, cuts) }

  contracts = market.contracts
  var found = no_cuts(contracts)
  prove every at, cuts in found {
    if contracts[at].terms.clause is none { are_whole_term_cuts(contracts, at, cuts) }
  } by {
    due.only_a_promise_is_lowered(contracts, contracts[at])
  }

  span = span_of_promises(contracts) else return found
  signed = as_signed(contracts)
  var first = span.first
  while first < span.end {
    invariant are_all_until(contracts, [], contracts, found, span, first)
    invariant every at, cuts in found { start_from(contracts[at].price, cuts) }

    decreases span.end - first

    days = steady_days(contracts, Days { first, end: span.end })
    settled = standings_on(market, days)
    proof signed_are_standings(contracts, days, signed)
    proof recording_keeps_all(contracts, [], contracts, found, span, days, signed, settled)
    record_drops(edit found, days, signed, settled)
    first = days.end
  }

  prove every at, cuts in found { are_whole_term_cuts(contracts, at, cuts) } by {
    span_covers_the_term(contracts, at, cuts, span)
  }

  found
}

fn no_cuts(contracts: [Contract]) -> List<List<Cut>> { List.filled(contracts.size, List<Cut>()) }

fn as_signed(contracts: [Contract]) -> List<Standing> {
  contracts.map(contract => Standing { price: contract.price, chain: [] })
}

// From the first day of any contract with a clause, to the last. Returns none if there's no clause.
fn span_of_promises(contracts: [Contract]) -> Days? {
  claim every contract in contracts {
    contract.terms.clause is none or (result is some(days) and days.covers(contract.days))
  }

  var span: Days? = none
  for contract in contracts {
    if contract.terms.clause is none { continue }
    so_far = span else contract.days
    span = Days {
      first: min(so_far.first, contract.days.first),
      end: max(so_far.end, contract.days.end),
    }
  }

  span
}

// Returns the start of `rest`, up to the first day on which a contract begins or ends.
fn steady_days(contracts: [Contract], rest: Days) -> Days {
  claim result.first == rest.first and result.end <= rest.end
  claim is_steady(contracts, result)

  var end = rest.end
  for contract in contracts {
    if rest.first < contract.days.first { end = min(end, contract.days.first) }
    if rest.first < contract.days.end { end = min(end, contract.days.end) }
  }

  Days { first: rest.first, end }
}

// What each contract pays on these days, if the one that's `left_out` had never been signed.
fn standings_on(market: Market, days: Days, left_out: Int? = none) -> List<Standing> {
  spec contracts = market.contracts
  spec among = if left_out is some(at) { contracts.without(at) } else { contracts }
  proved require is_steady(contracts, days)
  proved require if left_out is some(at) {
    0 <= at < contracts.size and ids_differ_as_written(contracts)
  }

  claim are_standings(contracts, among, days, result)

  var in_force = market.contracts.map(contract => contract.days.covers(days))
  if left_out is some(at) { in_force[at] = false }

  standings = market.settle(in_force)
  prove every at in 0..contracts.size {
    is_due_on(among, days, contracts[at], standings[at].price)
  } by {
    settled_on_steady_days(contracts, in_force, standings, among, days, at)
  }

  standings
}

// Adds a cut on these days for each contract whose price is lower `after` than `before`.
fn record_drops(edit found: List<List<Cut>>, days: Days, before: [Standing], after: [Standing]) {
  proved require before.size == found.size and after.size == found.size
  proved require every at, standing in after {
    if standing.chain.is_empty() { not standing.price.is_below(before[at].price) }
  }

  claim found.size == before.size
  claim every at, cuts in found {
    cuts == recorded((old found)[at], days, before[at], after[at])
  }

  claim every at, cuts in found {
    if start_from(before[at].price, (old found)[at]) { start_from(before[at].price, cuts) }
  }

  for holder, standing in after {
    // Most contracts pay what they signed for, and that's quicker to see than to compare prices.
    if not standing.chain.is_empty() and standing.price.is_below(before[holder].price) {
      append(edit found[holder], Cut { days, before: before[holder].price, after: standing })
    }
  }
}

// Adds a cut, or lengthens the last one if this just carries it on.
fn append(edit cuts: List<Cut>, take cut: Cut) {
  claim cuts == appended(old cuts, old cut)

  if edit cuts.last() is some(last) and cut.continues(last) {
    last.days = Days { first: last.days.first, end: cut.days.end }
  } else {
    cuts.push(cut)
  }
}

fn Cut.continues(self, last: Cut) -> Bool {
  last.days.end == @days.first and last.before.equals(@before) and last.after == @after
}

// In the deal's term, these are just what the other contracts take off each signed price.
pub spec fn are_earlier_cuts(contracts: [Contract], deal: Int, found: [List<Cut>]) -> Bool {
  0 <= deal < contracts.size
    and are_all_until(
      contracts,
      [],
      contracts.without(deal),
      found,
      contracts[deal].days,
      contracts[deal].days.end,
    )
}

// These are just what the deal takes off the prices that would be due without it.
pub spec fn are_caused_cuts(contracts: [Contract], deal: Int, found: [List<Cut>]) -> Bool {
  0 <= deal < contracts.size
    and are_all_until(
      contracts,
      contracts.without(deal),
      contracts,
      found,
      contracts[deal].days,
      contracts[deal].days.end,
    )
}

// Over the holder's whole term, these are just what the contracts take off its signed price.
pub spec fn are_whole_term_cuts(contracts: [Contract], holder: Int, cuts: [Cut]) -> Bool {
  opaque
  if not (0 <= holder < contracts.size) { return false }
  term = contracts[holder].days
  are_sound(contracts, holder, cuts, term)
    and start_from(contracts[holder].price, cuts)
    and are_the_drops([], contracts, contracts[holder], cuts, term.first, term.end)
}

// From the start of `span` up to `end`, each contract's cuts are sound, and are just its drops.
spec fn are_all_until(
  contracts: [Contract],
  before: [Contract],
  after: [Contract],
  found: [List<Cut>],
  span: Days,
  end: Int,
) -> Bool {
  found.size == contracts.size and every at, cuts in found {
    are_cuts_until(contracts, before, after, at, cuts, span, end)
  }
}

spec fn are_cuts_until(
  contracts: [Contract],
  before: [Contract],
  after: [Contract],
  holder: Int,
  cuts: [Cut],
  span: Days,
  end: Int,
) -> Bool {
  opaque
  0 <= holder < contracts.size
    and are_sound(contracts, holder, cuts, span)
    and (every cut in cuts { cut.days.end <= end })
    and are_the_drops(before, after, contracts[holder], cuts, span.first, end)
}

spec fn start_from(price: UnitPrice, cuts: [Cut]) -> Bool {
  every cut in cuts { cut.before == price }
}

pub spec fn drop_of(cut: Cut) -> Drop {
  Drop { days: cut.days, before: cut.before, after: cut.after.price }
}

// Each cut is sound, and no day is in two of them.
pub spec fn are_sound(contracts: [Contract], holder: Int, cuts: [Cut], term: Days) -> Bool {
  (every cut in cuts { is_sound(contracts, holder, cut, term) })
    and (every at in 1..cuts.size { cuts[at - 1].days.end <= cuts[at].days.first })
}

// The cut lowers the price, by a true chain of promises. On each of its days the holder and the
// whole chain are in force, and the day is in `term`.
pub spec fn is_sound(contracts: [Contract], holder: Int, cut: Cut, term: Days) -> Bool {
  cut.after.price.is_below(cut.before)
    and not contracts[holder].price.is_below(cut.before)
    and is_explained(contracts, holder, cut.after)
    and term.covers(cut.days)
    and contracts[holder].days.covers(cut.days)
    and every link in cut.after.chain {
      0 <= link < contracts.size and contracts[link].days.covers(cut.days)
    }
}

// Each cut is from the price that's due among the contracts `before` to the one that's due among
// those `after`. From `first` up to `end`, each day on which those differ is in a cut.
pub spec fn are_the_drops(
  before: [Contract],
  after: [Contract],
  holder: Contract,
  cuts: [Cut],
  first: Int,
  end: Int,
) -> Bool {
  opaque
  (every cut in cuts {
    is_due_on(before, cut.days, holder, cut.before)
      and is_due_on(after, cut.days, holder, cut.after.price)
  })
    and every day in first..end {
      if is_lowered(before, after, day, holder) {
        any cut in cuts { cut.days.has(day) }
      }
    }
}

// No contract is in force for just a part of these days.
spec fn is_steady(contracts: [Contract], days: Days) -> Bool {
  every contract in contracts {
    contract.days.covers(days) or contract.days.end <= days.first or days.end <= contract.days.first
  }
}

// On these days, each contract pays what's due `among` those contracts, by a chain that's in force.
spec fn are_standings(
  contracts: [Contract],
  among: [Contract],
  days: Days,
  standings: [Standing],
) -> Bool {
  standings.size == contracts.size and every at, standing in standings {
    is_due_on(among, days, contracts[at], standing.price)
      and not contracts[at].price.is_below(standing.price)
      and is_explained(contracts, at, standing)
      and every link in standing.chain {
        0 <= link < contracts.size
          and contracts[link].days.covers(days)
          and contracts[at].days.covers(days)
      }
  }
}

spec fn recorded(cuts: [Cut], days: Days, before: Standing, after: Standing) -> [Cut] {
  if after.price.is_below(before.price) {
    appended(cuts, Cut { days, before: before.price, after })
  } else {
    cuts
  }
}

spec fn appended(cuts: [Cut], cut: Cut) -> [Cut] {
  if cuts.last() is some(last) and cut.continues(last) {
    cuts.with_item_at(cuts.size - 1, Cut {
      ..last,
      days: Days { first: last.days.first, end: cut.days.end },
    })
  } else {
    cuts + [cut]
  }
}
