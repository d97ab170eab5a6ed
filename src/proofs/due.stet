// Lemmas about the price that's due.
part of due

import ../market { Standing, is_explained, is_in_force, is_passed_on, is_promised }

// `in_force` marks just those of the market's `contracts` that are in `among` and in force that
// day.
pub spec fn marks(in_force: [Bool], contracts: [Contract], among: [Contract], day: Int) -> Bool {
  in_force.size == contracts.size
    and (every contract in among { is_among(contracts, contract) })
    and every at, contract in contracts {
      in_force[at] == (contract.days.has(day) and is_among(among, contract))
    }
}

// These are the claims of `Market.settle` that fix each price.
pub spec fn is_settled(contracts: [Contract], in_force: [Bool], standings: [Standing]) -> Bool {
  opaque
  standings.size == contracts.size
    and in_force.size == contracts.size
    and (every at in 0..standings.size { not contracts[at].price.is_below(standings[at].price) })
    and (every at in 0..standings.size {
      if in_force[at] { is_passed_on(contracts, in_force, standings, at) }
    })
    and (every at in 0..standings.size { is_explained(contracts, at, standings[at]) })
    and (every at in 0..standings.size { is_in_force(in_force, at, standings[at]) })
}

// A settled price is due: its chain entitles the holder to it, and no chain leads any lower.
pub proof fn settled_is_due(
  contracts: [Contract],
  in_force: [Bool],
  standings: [Standing],
  among: [Contract],
  day: Int,
  at: Int,
) {
  require standings.size == contracts.size, 0 <= at < contracts.size
  require marks(in_force, contracts, among, day), is_settled(contracts, in_force, standings)

  claim is_due(among, day, contracts[at], standings[at].price)

  prove every price: UnitPrice {
    if not price.is_below(standings[at].price) { is_entitled(among, day, contracts[at], price) }
  } by {
    chain_entitles(contracts, among, day, at, standings[at], price)
  }

  prove every price: UnitPrice {
    every links: Links {
      if is_entitled_within(links.count, among, day, contracts[at], price) {
        not price.is_below(standings[at].price)
      }
    }
  } by {
    none_is_lower(contracts, in_force, standings, among, day, at, price, links.count)
  }
}

proof fn chain_entitles(
  contracts: [Contract],
  among: [Contract],
  day: Int,
  at: Int,
  standing: Standing,
  price: UnitPrice,
) {
  require 0 <= at < contracts.size, is_explained(contracts, at, standing)
  require not price.is_below(standing.price)
  require every link in standing.chain {
    0 <= link < contracts.size
      and contracts[link].days.has(day)
      and is_among(among, contracts[link])
      and contracts[at].days.has(day)
      and is_among(among, contracts[at])
  }

  claim is_entitled(among, day, contracts[at], price)

  chain = standing.chain
  if not chain.is_empty() {
    link_is_entitled(contracts, among, day, chain, chain.size - 1, price)
  }

  within_is_entitled(chain.size, among, day, contracts[at], price)
}

proof fn link_is_entitled(
  contracts: [Contract],
  among: [Contract],
  day: Int,
  chain: [Int],
  step: Int,
  price: UnitPrice,
) {
  require 0 <= step < chain.size
  require every link in chain {
    0 <= link < contracts.size
      and contracts[link].days.has(day)
      and is_among(among, contracts[link])
  }

  require not price.is_below(contracts[chain[0]].price)
  require every at in 1..chain.size { is_promised(contracts, chain[at], chain[at - 1]) }

  claim is_entitled_within(step, among, day, contracts[chain[step]], price)

  if step > 0 {
    link_is_entitled(contracts, among, day, chain, step - 1, price)
  }
}

proof fn none_is_lower(
  contracts: [Contract],
  in_force: [Bool],
  standings: [Standing],
  among: [Contract],
  day: Int,
  at: Int,
  price: UnitPrice,
  links: Int,
) {
  require standings.size == contracts.size, 0 <= at < contracts.size
  require marks(in_force, contracts, among, day), is_settled(contracts, in_force, standings)
  require is_entitled_within(links, among, day, contracts[at], price)
  decreases links

  claim not price.is_below(standings[at].price)

  if price.is_below(contracts[at].price) {
    prove every buyer in 0..contracts.size {
      if is_entitled_within(links - 1, among, day, contracts[buyer], price) {
        not price.is_below(standings[buyer].price)
      }
    } by {
      none_is_lower(contracts, in_force, standings, among, day, buyer, price, links - 1)
    }
  }
}

// With no contracts to match, a customer is due what they signed for.
pub proof fn signed_is_due(day: Int, holder: Contract) {
  claim is_due([], day, holder, holder.price)

  prove every price: UnitPrice {
    if not price.is_below(holder.price) { is_entitled([], day, holder, price) }
  } by {
    within_is_entitled(0, [], day, holder, price)
  }
}

// This shows that `is_lowered` means what its comment says.
pub proof fn lowered_means_less_is_due(
  before: [Contract],
  after: [Contract],
  day: Int,
  holder: Contract,
  was: UnitPrice,
  now: UnitPrice,
) {
  require is_due(before, day, holder, was), is_due(after, day, holder, now)

  claim is_lowered(before, after, day, holder) == now.is_below(was)
}

pub proof fn no_chain_is_below_due(
  contracts: [Contract],
  among: [Contract],
  day: Int,
  at: Int,
  standing: Standing,
  price: UnitPrice,
) {
  require 0 <= at < contracts.size, is_explained(contracts, at, standing)
  require is_due(among, day, contracts[at], price)
  require contracts[at].days.has(day), is_among(among, contracts[at])
  require every link in standing.chain {
    0 <= link < contracts.size
      and contracts[link].days.has(day)
      and is_among(among, contracts[link])
  }

  claim not standing.price.is_below(price)

  chain_entitles(contracts, among, day, at, standing, standing.price)
}

pub proof fn lowered_is_in_force(
  before: [Contract],
  after: [Contract],
  day: Int,
  holder: Contract,
) {
  require is_lowered(before, after, day, holder)

  claim holder.days.has(day)
}

pub proof fn only_a_promise_is_lowered(contracts: [Contract], holder: Contract) {
  require holder.terms.clause is none

  claim every day: Int { not is_lowered([], contracts, day, holder) }
}

// The holder is entitled to the same prices among either list of contracts.
pub spec fn are_alike(a: [Contract], b: [Contract], day: Int, holder: Contract) -> Bool {
  every price: UnitPrice {
    is_entitled(a, day, holder, price) == is_entitled(b, day, holder, price)
  }
}

// Each contract of `a` that's for the holder's product and is in force that day is also in `b`.
pub spec fn has_rivals_in(a: [Contract], b: [Contract], day: Int, holder: Contract) -> Bool {
  every rival in a {
    if rival.profile.product == holder.profile.product and rival.days.has(day) {
      is_among(b, rival)
    }
  }
}

pub proof fn same_rivals_are_alike(a: [Contract], b: [Contract], day: Int, holder: Contract) {
  require has_rivals_in(a, b, day, holder), has_rivals_in(b, a, day, holder)

  claim are_alike(a, b, day, holder)

  prove every price: UnitPrice {
    every links: Links {
      is_entitled_within(links.count, a, day, holder, price)
        == is_entitled_within(links.count, b, day, holder, price)
    }
  } by {
    entitlement_carries_over(links.count, a, b, day, holder, price)
    entitlement_carries_over(links.count, b, a, day, holder, price)
  }
}

proof fn entitlement_carries_over(
  links: Int,
  a: [Contract],
  b: [Contract],
  day: Int,
  holder: Contract,
  price: UnitPrice,
) {
  require has_rivals_in(a, b, day, holder)
  decreases links

  claim if is_entitled_within(links, a, day, holder, price) {
    is_entitled_within(links, b, day, holder, price)
  }

  if links > 0 {
    prove every buyer in a {
      if holder.must_match(buyer) and is_entitled_within(links - 1, a, day, buyer, price) {
        is_entitled_within(links - 1, b, day, buyer, price)
      }
    } by {
      entitlement_carries_over(links - 1, a, b, day, buyer, price)
    }
  }
}

pub proof fn alike_are_due(
  a: [Contract],
  b: [Contract],
  day: Int,
  holder: Contract,
  price: UnitPrice,
) {
  require are_alike(a, b, day, holder), is_due(a, day, holder, price)

  claim is_due(b, day, holder, price)
}

pub proof fn one_price_is_due(
  contracts: [Contract],
  day: Int,
  holder: Contract,
  a: UnitPrice,
  b: UnitPrice,
) {
  require is_due(contracts, day, holder, a), is_due(contracts, day, holder, b)

  claim a.equals(b)
}

proof fn within_is_entitled(
  count: Int,
  contracts: [Contract],
  day: Int,
  holder: Contract,
  price: UnitPrice,
) {
  require is_entitled_within(count, contracts, day, holder, price)

  claim is_entitled(contracts, day, holder, price)
}
