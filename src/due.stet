// Defines the price that a contract is due on a given day. Only claims use this, and it says
// nothing of how that price is found, so it's what the search is judged by.
part proofs/due

import ./contract { Contract }
import ./days { Days }
import ./price { UnitPrice }

// Among these contracts, `price` is the lowest that `holder` is entitled to on this day.
pub spec fn is_due(contracts: [Contract], day: Int, holder: Contract, price: UnitPrice) -> Bool {
  opaque
  every other: UnitPrice {
    is_entitled(contracts, day, holder, other) == not other.is_below(price)
  }
}

pub spec fn is_due_on(
  contracts: [Contract],
  days: Days,
  holder: Contract,
  price: UnitPrice,
) -> Bool {
  every day in days.first..days.end { is_due(contracts, day, holder, price) }
}

// On this day, `holder` is due a lower price among the contracts `after` than among those `before`.
pub spec fn is_lowered(before: [Contract], after: [Contract], day: Int, holder: Contract) -> Bool {
  opaque
  any price: UnitPrice {
    is_entitled(after, day, holder, price) and not is_entitled(before, day, holder, price)
  }
}

spec fn is_entitled(contracts: [Contract], day: Int, holder: Contract, price: UnitPrice) -> Bool {
  opaque
  any links: Int { is_entitled_within(links, contracts, day, holder, price) }
}

// A customer need pay no more than `price` if they signed for no more, or if they have to match a
// buyer who need pay no more, while both contracts are in force.
spec fn is_entitled_within(
  links: Int,
  contracts: [Contract],
  day: Int,
  holder: Contract,
  price: UnitPrice,
) -> Bool {
  if not price.is_below(holder.price) { return true }
  if links <= 0 or not is_among(contracts, holder) or not holder.days.has(day) { return false }
  any buyer in contracts {
    buyer.days.has(day)
      and holder.must_match(buyer)
      and is_entitled_within(links - 1, contracts, day, buyer, price)
  }
}

pub spec fn is_among(contracts: [Contract], contract: Contract) -> Bool {
  any each in contracts { identical(each, contract) }
}
