// Defines the price that a contract is due on a given day. Only claims use this, and it says
// nothing of how that price is found, so it's what the search is judged by.
part proofs/due

import ./contract { Contract }
import ./days { Days }
import ./price { UnitPrice }

// Among these contracts, `price` is the lowest that `holder` is entitled to on this day.
pub spec fn is_due(contracts: [Contract], day: Int, holder: Contract, price: UnitPrice) -> Bool {
  opaque
  every other: UnitPrice {
    is_entitled(contracts, day, holder, other) == not other.is_below(price)
  }
}

pub spec fn is_due_on(
  contracts: [Contract],
  days: Days,
  holder: Contract,
  price: UnitPrice,
) -> Bool {
  every day in days.first..days.end { is_due(contracts, day, holder, price) }
}

// On this day, `holder` is due a lower price among the contracts `after` than among those `before`.
pub spec fn is_lowered(before: [Contract], after: [Contract], day: Int, holder: Contract) -> Bool {
  opaque
  any price: UnitPrice {
    is_entitled(after, day, holder, price) and not is_entitled(before, day, holder, price)
  }
}

spec fn is_entitled(contracts: [Contract], day: Int, holder: Contract, price: UnitPrice) -> Bool {
  opaque
  any links: Links {
    is_entitled_within(links.count, contracts, day, holder, price)
  }
}

// Unlike a plain Int, this has no limit.
spec data Links { count: Int }

// A customer need pay no more than `price` if they signed for no more, or if they have to match a
// buyer who need pay no more, while both contracts are in force.
spec fn is_entitled_within(
  links: Int,
  contracts: [Contract],
  day: Int,
  holder: Contract,
  price: UnitPrice,
) -> Bool {
  if not price.is_below(holder.price) { return true }
  if links <= 0 or not is_among(contracts, holder) or not holder.days.has(day) { return false }
  any buyer in contracts {
    buyer.days.has(day)
      and holder.must_match(buyer)
      and is_entitled_within(links - 1, contracts, day, buyer, price)
  }
}

pub spec fn is_among(contracts: [Contract], contract: Contract) -> Bool {
  any each in contracts { identical(each, contract) }
}

// The three rules of matching follow from that definition, so it can't have been misworded in a way
// that breaks one.
pub proof fn due_is_never_above_signed(
  contracts: [Contract],
  day: Int,
  holder: Contract,
  price: UnitPrice,
) {
  require is_due(contracts, day, holder, price)

  claim not holder.price.is_below(price)
}

pub proof fn no_comparable_buyer_is_due_less(
  contracts: [Contract],
  day: Int,
  holder: Contract,
  buyer: Contract,
  ours: UnitPrice,
  theirs: UnitPrice,
) {
  require is_among(contracts, holder), is_among(contracts, buyer)
  require holder.days.has(day), buyer.days.has(day), holder.must_match(buyer)
  require is_due(contracts, day, holder, ours), is_due(contracts, day, buyer, theirs)

  claim not theirs.is_below(ours)

  prove is_entitled(contracts, day, buyer, theirs)
  prove every links: Links {
    if is_entitled_within(links.count, contracts, day, buyer, theirs) {
      is_entitled(contracts, day, holder, theirs)
    }
  } by {
    within_is_entitled(max(links.count, 0) + 1, contracts, day, holder, theirs)
  }
}

pub proof fn cut_is_not_below_every_comparable_buyer(
  contracts: [Contract],
  day: Int,
  holder: Contract,
  ours: UnitPrice,
) {
  require is_due(contracts, day, holder, ours), ours.is_below(holder.price)

  claim any buyer in contracts {
    buyer.days.has(day) and holder.must_match(buyer) and every theirs: UnitPrice {
      if is_due(contracts, day, buyer, theirs) { not ours.is_below(theirs) }
    }
  }

  prove every links: Links {
    every buyer in contracts {
      if is_entitled_within(links.count - 1, contracts, day, buyer, ours) {
        is_entitled(contracts, day, buyer, ours)
      }
    }
  }
}
