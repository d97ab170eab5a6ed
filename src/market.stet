// Follows price cuts from clause to clause, among contracts that are in force at the same time.
// A contract is named by its position in the market.
import ./contract { Contract }
import ./price { UnitPrice }

pub type Market {
  pub readonly contracts: List<Contract>,
  followers: List<List<Int>>,  // for each contract, the ones that have to match its price
  groups: List<Int>,           // for each contract, the first that has the same followers
}
  claim @followers.size == @contracts.size and @groups.size == @contracts.size
  claim are_groups(@followers, @groups)
  claim every buyer in 0..@contracts.size {
    every holder in @followers[buyer] { is_promised(@contracts, holder, buyer) }
  }
  claim every buyer in 0..@contracts.size {
    every holder in 0..@contracts.size {
      if is_promised(@contracts, holder, buyer) { @followers[buyer].has(holder) }
    }
  }

// What a contract pays, and why. The chain starts at the contract that was signed at this price,
// and each one after it matches the one before. It stops short of the contract itself, so it's
// empty for one that pays what it signed for.
pub data Standing { price: UnitPrice, chain: List<Int> }

pub fn Market.new(take contracts: List<Contract>) -> Market {
  claim is_permutation(result.contracts, old contracts)

  // With the cheapest first, `settle` cuts no price twice. The ids break ties, so that the order of
  // the input doesn't decide which chain is reported.
  contracts.sort_with((a, b) => {
    if a.price.equals(b.price) { a.terms.id < b.terms.id } else { a.price.is_below(b.price) }
  })

  // Most contracts have no clause, so those that do are picked out once, and not for each buyer.
  holders = holders_in(contracts)
  var followers = List<List<Int>>()
  for buyer in contracts {
    followers.push(holders.filter(holder => contracts[holder].must_match(buyer)))
  }

  Market { contracts, groups: groups_of(followers), followers }
}

fn groups_of(followers: [List<Int>]) -> List<Int> {
  claim result.size == followers.size and are_groups(followers, result)

  var first_with = Map<[Int], Int>(), groups = List<Int>()
  for buyer, holders in followers {
    invariant every listed, first in first_with {
      0 <= first < buyer and followers[first] == listed
    }

    groups.push(first_with.get_or_insert(holders, buyer))
  }

  groups
}

fn holders_in(contracts: [Contract]) -> List<Int> {
  claim every holder in result { 0 <= holder < contracts.size }
  claim every holder in 0..contracts.size {
    if contracts[holder].terms.clause is not none { result.has(holder) }
  }

  var holders = List<Int>()
  for holder, contract in contracts {
    if contract.terms.clause is not none { holders.push(holder) }
  }

  holders
}

// Returns what each contract pays once every promise among those in force has been kept.
pub fn Market.settle(self, in_force: [Bool]) -> List<Standing> {
  require in_force.size == @contracts.size

  claim terminates
  claim result.size == @contracts.size

  // Matching never raises a price.
  claim every at in 0..result.size { not @contracts[at].price.is_below(result[at].price) }

  // In the end, no comparable buyer pays less than a customer who was promised the best price.
  claim every buyer in 0..result.size {
    if in_force[buyer] { is_passed_on(@contracts, in_force, result, buyer) }
  }

  // A price that was cut is never below that of every comparable buyer.
  claim every at in 0..result.size { is_not_too_low(result, at) }

  // Each price comes from a signed contract, by a true chain of promises that are in force.
  claim every at in 0..result.size { is_explained(@contracts, at, result[at]) }
  claim every at in 0..result.size { is_in_force(in_force, at, result[at]) }

  var standings = @contracts.map(contract => Standing { price: contract.price, chain: [] })
  var spread_by: List<Int?> = List.filled(@contracts.size, none)  // for each group
  for source in 0..@contracts.size {
    // The sources so far have had their prices passed on, and so has every contract that was cut.
    invariant every buyer in 0..standings.size {
      if in_force[buyer] and (buyer < source or not standings[buyer].chain.is_empty()) {
        is_passed_on(@contracts, in_force, standings, buyer)
      }
    }

    invariant spread_by.size == @contracts.size and every group, spreader in spread_by {
      if spreader is some(earlier) {
        0 <= earlier < source and in_force[earlier] and @groups[earlier] == group
      }
    }

    // A price that has been cut was passed on at that time.
    if not in_force[source] or not standings[source].chain.is_empty() { continue }

    // There's nothing to cut if the same followers have already been offered a price as low. That
    // saves most of the work in a large book.
    group = @groups[source]
    if spread_by[group] is some(earlier)
        and not standings[source].price.is_below(standings[earlier].price) {
      prove is_passed_on(@contracts, in_force, standings, earlier)
      prove is_passed_on(@contracts, in_force, standings, source)
      continue
    }

    @spread(source, in_force, edit standings)
    spread_by[group] = source
  }

  standings
}

// Passes `source`'s price on until nothing changes. It goes breadth first, to find short chains.
fn Market.spread(self, source: Int, in_force: [Bool], edit standings: List<Standing>) {
  proved require in_force.size == @contracts.size and standings.size == @contracts.size
  proved require 0 <= source < @contracts.size and in_force[source]
  proved require is_justified(@contracts, in_force, standings)

  claim terminates
  claim standings.size == @contracts.size and is_justified(@contracts, in_force, standings)
  claim every buyer in 0..standings.size {
    if buyer == source
        or standings[buyer] != (old standings)[buyer]
        or is_passed_on(@contracts, in_force, old standings, buyer) {
      is_passed_on(@contracts, in_force, standings, buyer)
    }
  }

  price = standings[source].price
  var reached: List<Int> = [source], next = 0
  while next < reached.size {
    invariant 0 <= next <= reached.size and reached.size > 0 and reached[0] == source
    invariant every at in reached {
      0 <= at < standings.size and in_force[at] and standings[at].price == price
    }

    invariant every at in 0..standings.size {
      standings[at] == (old standings)[at] or reached.has(at)
    }

    invariant every at in 0..standings.size {
      not (old standings)[at].price.is_below(standings[at].price)
    }

    invariant every at in reached[..next] { is_passed_on(@contracts, in_force, standings, at) }

    // A contract is only reached by being cut to `price`, which can happen to it just once.
    decreases reached.size - next + standings.count(standing => price.is_below(standing.price))

    @pass_on(reached[next], in_force, edit standings, edit reached)
    next += 1
  }
}

// Cuts each price that has to match `buyer`'s, and adds the contracts that were cut to `reached`.
fn Market.pass_on(
  self,
  buyer: Int,
  in_force: [Bool],
  edit standings: List<Standing>,
  edit reached: List<Int>,
) {
  proved require in_force.size == @contracts.size and standings.size == @contracts.size
  proved require 0 <= buyer < @contracts.size and in_force[buyer]
  proved require is_justified(@contracts, in_force, standings)

  spec offer = (old standings)[buyer].price
  claim standings.size == @contracts.size and is_justified(@contracts, in_force, standings)
  claim is_passed_on(@contracts, in_force, standings, buyer)
  claim (old reached).is_prefix_of(reached)
  claim every at in reached[(old reached).size..] {
    0 <= at < standings.size and in_force[at] and standings[at].price == offer
  }

  claim every at in 0..standings.size {
    standings[at] == (old standings)[at]
      or (reached.has(at)
        and standings[at].price == offer
        and offer.is_below((old standings)[at].price))
  }

  // Each contract that joins `reached` is one fewer that's left to cut.
  claim reached.size + standings.count(standing => offer.is_below(standing.price))
    == (old reached).size + (old standings).count(standing => offer.is_below(standing.price))

  price = standings[buyer].price
  for done, holder in @followers[buyer] {
    invariant standings[buyer].price == price
    invariant every at in @followers[buyer][..done] {
      not (in_force[at] and price.is_below(standings[at].price))
    }

    invariant every at in 0..standings.size {
      standings[at] == (old standings)[at]
        or (reached.has(at)
          and standings[at].price == offer
          and offer.is_below((old standings)[at].price))
    }

    invariant reached.size + standings.count(standing => offer.is_below(standing.price))
      == (old reached).size + (old standings).count(standing => offer.is_below(standing.price))

    if in_force[holder] and price.is_below(standings[holder].price) {
      standings[holder] = Standing { price, chain: standings[buyer].chain + [buyer] }
      reached.push(holder)
    }
  }
}

pub spec fn is_promised(contracts: [Contract], holder: Int, buyer: Int) -> Bool {
  0 <= holder < contracts.size
    and 0 <= buyer < contracts.size
    and contracts[holder].must_match(contracts[buyer])
}

spec fn are_groups(followers: [List<Int>], groups: [Int]) -> Bool {
  every buyer, group in groups {
    0 <= group <= buyer < followers.size and followers[group] == followers[buyer]
  }
}

// Nobody in force who has to match `buyer` pays more than it does.
pub spec fn is_passed_on(
  contracts: [Contract],
  in_force: [Bool],
  standings: [Standing],
  buyer: Int,
) -> Bool {
  every holder in 0..contracts.size {
    if in_force[holder] and is_promised(contracts, holder, buyer) {
      not standings[buyer].price.is_below(standings[holder].price)
    }
  }
}

// If this contract was cut, the buyer that it matched pays no more than it does.
pub spec fn is_not_too_low(standings: [Standing], at: Int) -> Bool {
  if standings[at].chain.last() is some(buyer) {
    0 <= buyer < standings.size and not standings[at].price.is_below(standings[buyer].price)
  } else {
    true
  }
}

// The price is the one that the chain's first contract was signed at. Each contract in the chain
// has to match the one before it, and so has the contract `at`, which ends it.
pub spec fn is_explained(contracts: [Contract], at: Int, standing: Standing) -> Bool {
  chain = standing.chain
  if chain.is_empty() { return standing.price == contracts[at].price }
  0 <= chain[0] < contracts.size
    and standing.price == contracts[chain[0]].price
    and (every step in 1..chain.size { is_promised(contracts, chain[step], chain[step - 1]) })
    and is_promised(contracts, at, chain[chain.size - 1])
}

// If this contract was cut, it's in force, and so is the whole of its chain.
pub spec fn is_in_force(in_force: [Bool], at: Int, standing: Standing) -> Bool {
  every link in standing.chain {
    0 <= link < in_force.size and in_force[link] and in_force[at]
  }
}

spec fn is_justified(contracts: [Contract], in_force: [Bool], standings: [Standing]) -> Bool {
  (every at in 0..standings.size { not contracts[at].price.is_below(standings[at].price) })
    and (every at in 0..standings.size { is_not_too_low(standings, at) })
    and (every at in 0..standings.size { is_explained(contracts, at, standings[at]) })
    and (every at in 0..standings.size { is_in_force(in_force, at, standings[at]) })
}
