// Says how both reports have to show a contract, a cut and its chain. Only claims use this.
import ./best_price { Party, PriceCut }
import ./contract { Contract }
import ./days { Days }
import ./price { UnitPrice }

// The exact days and prices behind a PriceCut.
pub spec data Drop { days: Days, before: UnitPrice, after: UnitPrice }

pub spec fn shows_party(party: Party, contract: Contract) -> Bool {
  party.contract == contract.terms.id
    and party.customer == contract.terms.customer
    and contract.price.is_shown_as(party.effective_price)
}

pub spec fn shows_drop(cut: PriceCut, drop: Drop) -> Bool {
  cut.first_day.day_number() == drop.days.first
    and cut.last_day.day_number() == drop.days.end - 1
    and drop.before.is_shown_as(cut.price_before)
    and drop.after.is_shown_as(cut.price_after)
}

// The chain runs from a contract that was signed at the new price to the holder. Each contract in
// it has to match the one before, and is in force on all the days.
pub spec fn is_true_chain(chain: [Text], holder: Contract, drop: Drop, book: [Contract]) -> Bool {
  opaque
  chain.size >= 2
    and chain[chain.size - 1] == holder.terms.id
    and (any source in book { source.terms.id == chain[0] and source.price == drop.after })
    and every at in 1..chain.size { is_link(chain[at - 1], chain[at], drop.days, book) }
}

pub spec fn is_link(buyer_id: Text, holder_id: Text, days: Days, book: [Contract]) -> Bool {
  any buyer in book {
    any holder in book {
      buyer.terms.id == buyer_id
        and holder.terms.id == holder_id
        and holder.must_match(buyer)
        and buyer.days.covers(days)
        and holder.days.covers(days)
    }
  }
}
