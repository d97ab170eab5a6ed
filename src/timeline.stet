// Finds a market's price cuts, day by day. Those that a deal causes are found by settling the
// market with the deal and without it.
part proofs/timeline

import ./contract { Contract, ids_differ_as_written }
import ./cut_spec { Drop }
import ./days { Days }
import ./due { is_among, is_due_on, is_lowered }
import ./market { Market, Standing, is_explained }
import ./price { UnitPrice }

// A run of days on which a contract's price drops from `before`, all for the same reason.
pub data Cut { days: Days, before: UnitPrice, after: Standing }

// One contract's cuts, in order of date.
pub data History {
  earlier: List<Cut> = [],  // from its signed price, and due whether or not there's a deal
  caused: List<Cut> = [],   // the further drop that the deal brings
}

// Returns a history for each contract of the market, in which `deal` is the new one.
pub fn histories(market: Market, deal: Int) -> List<History> {
  require 0 <= deal < market.contracts.size
  proved require ids_differ_as_written(market.contracts)

  spec term = market.contracts[deal].days
  claim terminates
  claim result.size == market.contracts.size
  claim every holder in 0..result.size {
    are_sound(market.contracts, holder, result[holder].earlier, term)
      and are_sound(market.contracts, holder, result[holder].caused, term)
  }

  // No cut is missed, and each is from the price that was due to the one that now is.
  claim every holder in 0..result.size {
    is_exact_until(market.contracts, deal, holder, result[holder], term.end)
  }

  contracts = market.contracts
  var found = List.filled(contracts.size, History {})
  var first = contracts[deal].days.first
  while first < contracts[deal].days.end {
    // Every cut so far ends by `first`, which is why no day can be in two of them.
    invariant every holder in 0..found.size {
      is_sound_until(contracts, holder, found[holder], term, first)
    }

    invariant every holder in 0..found.size {
      is_exact_until(contracts, deal, holder, found[holder], first)
    }

    decreases term.end - first

    days = steady_days(contracts, Days { first, end: contracts[deal].days.end })
    record_days(market, deal, days, edit found)
    first = days.end
  }

  found
}

// Returns each contract's cuts over its whole term, in order of date. They're from its signed price
// to the one that's due.
pub fn whole_term_cuts(market: Market) -> List<List<Cut>> {
  claim terminates
  claim result.size == market.contracts.size
  claim every at, cuts in result { are_whole_term_cuts(market.contracts, at, cuts) }

  contracts = market.contracts
  var found = List.filled(contracts.size, List<Cut>())
  prove every at, cuts in found {
    if contracts[at].terms.clause is none { are_whole_term_cuts(contracts, at, cuts) }
  } by {
    due.only_a_promise_is_lowered(contracts, contracts[at])
  }

  span = span_of_promises(contracts) else return found
  var first = span.first
  while first < span.end {
    // The cuts are complete up to `first`, and none goes past it.
    invariant every at, cuts in found { are_cuts_between(contracts, at, cuts, span.first, first) }

    decreases span.end - first

    days = steady_days(contracts, Days { first, end: span.end })
    record_cuts(market, proof_only(span.first), days, edit found)
    first = days.end
  }

  prove every at, cuts in found { are_whole_term_cuts(contracts, at, cuts) } by {
    span_covers_the_term(contracts, at, cuts, span)
  }

  found
}

// From the first day of any contract with a clause, to the last. Returns none if there's no clause.
fn span_of_promises(contracts: [Contract]) -> Days? {
  claim every contract in contracts {
    contract.terms.clause is none or (result is some(days) and days.covers(contract.days))
  }

  var span: Days? = none
  for contract in contracts {
    if contract.terms.clause is none { continue }
    so_far = span else contract.days
    span = Days {
      first: min(so_far.first, contract.days.first),
      end: max(so_far.end, contract.days.end),
    }
  }

  span
}

fn record_cuts(market: Market, since: ProofOnly<Int>, days: Days, edit found: List<List<Cut>>) {
  spec contracts = market.contracts
  proved require found.size == contracts.size and is_steady(contracts, days)
  proved require every at, cuts in found {
    are_cuts_between(contracts, at, cuts, since, days.first)
  }

  claim found.size == contracts.size
  claim every at, cuts in found { are_cuts_between(contracts, at, cuts, since, days.end) }

  in_force = market.contracts.map(contract => contract.days.covers(days))
  standings = market.settle(in_force)
  prove every at in 0..contracts.size {
    is_due_on(contracts, days, contracts[at], standings[at].price)
  } by {
    settled_on_steady_days(contracts, in_force, standings, contracts, days, at)
  }

  for holder, contract in market.contracts {
    after = standings[holder]
    proof recording_keeps_cuts(contracts, holder, found[holder], since, Cut {
      days,
      before: contract.price,
      after,
    })

    if after.price.is_below(contract.price) {
      append(edit found[holder], Cut { days, before: contract.price, after })
    }
  }
}

// Returns the start of `rest`, up to the first day on which a contract begins or ends.
fn steady_days(contracts: [Contract], rest: Days) -> Days {
  claim result.first == rest.first and result.end <= rest.end
  claim is_steady(contracts, result)

  var end = rest.end
  for contract in contracts {
    if rest.first < contract.days.first { end = min(end, contract.days.first) }
    if rest.first < contract.days.end { end = min(end, contract.days.end) }
  }

  Days { first: rest.first, end }
}

fn record_days(market: Market, deal: Int, days: Days, edit found: List<History>) {
  spec contracts = market.contracts
  spec term = contracts[deal].days
  proved require 0 <= deal < market.contracts.size and found.size == market.contracts.size
  proved require ids_differ_as_written(contracts)
  proved require term.covers(days) and is_steady(contracts, days)
  proved require every at in 0..found.size {
    is_sound_until(contracts, at, found[at], term, days.first)
  }

  proved require every at in 0..found.size {
    is_exact_until(contracts, deal, at, found[at], days.first)
  }

  claim found.size == contracts.size
  claim every at in 0..found.size { is_sound_until(contracts, at, found[at], term, days.end) }
  claim every at in 0..found.size { is_exact_until(contracts, deal, at, found[at], days.end) }

  var in_force = market.contracts.map(contract => contract.days.covers(days))
  with_deal = market.settle(in_force)
  spec others = contracts.without(deal)
  prove every at in 0..contracts.size {
    is_due_on(contracts, days, contracts[at], with_deal[at].price)
  } by {
    settled_on_steady_days(contracts, in_force, with_deal, contracts, days, at)
  }

  in_force[deal] = false
  without_deal = market.settle(in_force)
  prove every at in 0..contracts.size {
    is_due_on(others, days, contracts[at], without_deal[at].price)
  } by {
    settled_on_steady_days(contracts, in_force, without_deal, others, days, at)
  }

  for holder, contract in market.contracts {
    // The histories are brought up to the end of these days, one holder at a time.
    invariant every at in 0..holder { is_exact_until(contracts, deal, at, found[at], days.end) }

    before = without_deal[holder]
    after = with_deal[holder]
    proof signed_is_due_on(days, contract)
    proof recording_is_exact([], others, contract, found[holder].earlier, term.first, Cut {
      days,
      before: contract.price,
      after: before,
    })

    proof recording_is_exact(others, contracts, contract, found[holder].caused, term.first, Cut {
      days,
      before: before.price,
      after,
    })

    if before.price.is_below(contract.price) {
      cut = Cut { days, before: contract.price, after: before }
      proof appending_is_sound(contracts, holder, found[holder].earlier, cut, term)
      append(edit found[holder].earlier, cut)
    }

    if after.price.is_below(before.price) {
      cut = Cut { days, before: before.price, after }
      prove is_sound(contracts, holder, cut, term)
      proof appending_is_sound(contracts, holder, found[holder].caused, cut, term)
      append(edit found[holder].caused, cut)
    }
  }
}

// Adds a cut, or lengthens the last one if this just carries it on.
fn append(edit cuts: List<Cut>, take cut: Cut) {
  claim cuts == appended(old cuts, old cut)

  if edit cuts.last() is some(last) and cut.continues(last) {
    last.days = Days { first: last.days.first, end: cut.days.end }
  } else {
    cuts.push(cut)
  }
}

fn Cut.continues(self, last: Cut) -> Bool {
  last.days.end == @days.first and last.before.equals(@before) and last.after == @after
}

pub spec fn drop_of(cut: Cut) -> Drop {
  Drop { days: cut.days, before: cut.before, after: cut.after.price }
}

// Each cut is sound, and no day is in two of them.
pub spec fn are_sound(contracts: [Contract], holder: Int, cuts: [Cut], term: Days) -> Bool {
  (every cut in cuts { is_sound(contracts, holder, cut, term) })
    and (every at in 1..cuts.size { cuts[at - 1].days.end <= cuts[at].days.first })
}

// The cut lowers the price, by a true chain of promises. On each of its days the holder, the deal
// and the whole chain are in force.
pub spec fn is_sound(contracts: [Contract], holder: Int, cut: Cut, term: Days) -> Bool {
  cut.after.price.is_below(cut.before)
    and not contracts[holder].price.is_below(cut.before)
    and is_explained(contracts, holder, cut.after)
    and term.covers(cut.days)
    and contracts[holder].days.covers(cut.days)
    and every link in cut.after.chain {
      0 <= link < contracts.size and contracts[link].days.covers(cut.days)
    }
}

// From the start of the deal's term up to `end`, the earlier cuts are just what the other contracts
// take off the signed price, and those that the deal causes are just what it takes off the rest.
pub spec fn is_exact_until(
  contracts: [Contract],
  deal: Int,
  holder: Int,
  history: History,
  end: Int,
) -> Bool {
  first = contracts[deal].days.first
  others = contracts.without(deal)
  are_the_drops([], others, contracts[holder], history.earlier, first, end)
    and are_the_drops(others, contracts, contracts[holder], history.caused, first, end)
}

// Each cut is from the price that's due among the contracts `before` to the one that's due among
// those `after`. From `first` up to `end`, each day on which those differ is in a cut.
pub spec fn are_the_drops(
  before: [Contract],
  after: [Contract],
  holder: Contract,
  cuts: [Cut],
  first: Int,
  end: Int,
) -> Bool {
  opaque
  (every cut in cuts {
    is_due_on(before, cut.days, holder, cut.before)
      and is_due_on(after, cut.days, holder, cut.after.price)
  })
    and every day in first..end {
      if is_lowered(before, after, day, holder) {
        any cut in cuts { cut.days.has(day) }
      }
    }
}

// Over the holder's whole term, these are just what the contracts take off its signed price.
pub spec fn are_whole_term_cuts(contracts: [Contract], holder: Int, cuts: [Cut]) -> Bool {
  0 <= holder < contracts.size
    and are_cuts_between(
      contracts,
      holder,
      cuts,
      contracts[holder].days.first,
      contracts[holder].days.end,
    )
}

spec fn are_cuts_between(
  contracts: [Contract],
  holder: Int,
  cuts: [Cut],
  first: Int,
  end: Int,
) -> Bool {
  opaque
  0 <= holder < contracts.size
    and are_sound(contracts, holder, cuts, contracts[holder].days)
    and (every cut in cuts {
      cut.before == contracts[holder].price and cut.days.end <= end
    })
    and are_the_drops([], contracts, contracts[holder], cuts, first, end)
}

// No contract is in force for just a part of these days.
spec fn is_steady(contracts: [Contract], days: Days) -> Bool {
  every contract in contracts {
    contract.days.covers(days) or contract.days.end <= days.first or days.end <= contract.days.first
  }
}

spec fn is_sound_until(
  contracts: [Contract],
  holder: Int,
  history: History,
  term: Days,
  end: Int,
) -> Bool {
  are_sound(contracts, holder, history.earlier, term)
    and are_sound(contracts, holder, history.caused, term)
    and (every cut in history.earlier { cut.days.end <= end })
    and (every cut in history.caused { cut.days.end <= end })
}

spec fn appended(cuts: [Cut], cut: Cut) -> [Cut] {
  if cuts.last() is some(last) and cut.continues(last) {
    cuts.with_item_at(cuts.size - 1, Cut {
      ..last,
      days: Days { first: last.days.first, end: cut.days.end },
    })
  } else {
    cuts + [cut]
  }
}
