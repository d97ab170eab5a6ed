// What the slow model expects of a cut and its chain, in either report.
import time { Date }
import ../best_price { PriceCut }
import ../contract { Terms }
import ../price { FineUsd }
import ./matching { Fraction, is_comparable, is_in_force, is_less, shown, signed_price }

pub fn prices_reported(cuts: [PriceCut], day: Date) -> List<(FineUsd, FineUsd)> {
  cuts_on(day, cuts).map(cut => (cut.price_before, cut.price_after))
}

fn cuts_on(day: Date, cuts: [PriceCut]) -> List<PriceCut> {
  cuts.filter(cut => cut.first_day <= day and day <= cut.last_day)
}

// Cuts are in order of date, and one that just carries on isn't reported as two.
pub fn expect_whole_runs(cuts: [PriceCut]) {
  for at in 1..cuts.size {
    (last, cut) = (cuts[at - 1], cuts[at])
    gap = time.days_between(last.last_day, cut.first_day)
    expect gap > 1
      or (gap == 1 and (last.price_before, last.chain) != (cut.price_before, cut.chain))
  }
}

pub fn expect_true_chain(cut: PriceCut, id: Str, book: [Terms]) {
  chain =
    cut.chain.map(link => book.first_where(terms => terms.id == link) else panic("unknown id"))
  expect cut.chain[cut.chain.size - 1] == id
  expect Set.of(cut.chain).size == chain.size
  expect shown(signed_price(chain[0])) == cut.price_after
  expect chain.all(terms => is_in_force(terms, cut.first_day) and is_in_force(terms, cut.last_day))
  for link in 1..chain.size { expect is_comparable(chain[link], chain[link - 1]) }
}

pub fn expect_best_chain(cuts: [PriceCut], holder: Int, price: Fraction, day: Date, book: [Terms]) {
  for cut in cuts_on(day, cuts) {
    expect (cut.chain[0], cut.chain.size) == best_chain(holder, price, day, book)
  }
}

// Of the contracts that could have cut `holder` to `price`, finds the one whose id sorts first, and
// the size of a shortest chain from it. A chain only runs through contracts that it cuts.
fn best_chain(holder: Int, price: Fraction, day: Date, book: [Terms]) -> (Text, Int) {
  var sources = List<(Text, Int)>(), size = 1
  var seen: List<Int> = [holder], frontier: List<Int> = [holder]
  while not frontier.is_empty() {
    size += 1
    var next = List<Int>()
    for b, buyer in book {
      is_matched = frontier.any(h => is_comparable(book[h], buyer))
      if seen.has(b) or not is_in_force(buyer, day) or not is_matched { continue }
      seen.push(b)
      if is_less(price, signed_price(buyer)) {
        next.push(b)
      } else {
        sources.push((buyer.id, size))
      }
    }

    frontier = next
  }

  sources.min() else panic("a price that was cut came from somewhere")
}
