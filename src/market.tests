import ./contract { Terms }
import ./samples { matching, plain }

// Describes each price that was cut, as in "B 50 by D>A".
fn cuts(book: [Terms], absent: [Str] = []) -> List<Text> {
  market = Market(book.map(terms => Contract(terms)))
  ids = market.contracts.map(contract => contract.terms.id)
  var lines = List<Text>()
  for at, standing in market.settle(ids.map(id => not absent.has(id))) {
    if standing.chain.is_empty() { continue }
    price = standing.price.rounded().text().without_trailing_zeros()
    lines.push("{ids[at]} {price} by {standing.chain.map(link => ids[link]).join(">")}")
  }

  lines.sorted()
}

test "a cut is followed from clause to clause" {
  book = [matching(plain("B", 55), ["A"]), matching(plain("A", 60), ["D"]), plain("D", 50)]
  expect cuts(book) == ["A 50 by D", "B 50 by D>A"]
}

test "a contract that isn't in force breaks the chain" {
  book = [matching(plain("B", 55), ["A"]), matching(plain("A", 60), ["D"]), plain("D", 50)]
  expect cuts(book, absent: [each("A", "D")]) == []
}

test "an equal or higher price changes nothing" {
  expect cuts([matching(plain("A", 60), ["D"]), plain("D", each(60, 61))]) == []
}

test "a holder gets the lowest comparable price, and not the lowest of all" {
  book = [matching(plain("A", 60), ["B", "C"]), plain("B", 55), plain("C", 50), plain("D", 1)]
  expect cuts(book) == ["A 50 by C"]
}

test "promises that form a circle stop at the lowest price in it" {
  book = [
    matching(plain("A", 60), ["B"]),
    matching(plain("B", 70), ["C"]),
    matching(plain("C", 50), ["A"]),
  ]
  expect cuts(book) == ["A 50 by C>B", "B 50 by C"]
}

test "the shorter of two chains is reported, whatever the order of the input" {
  book = [
    matching(plain("B", 70), ["A", "D"]),
    matching(plain("A", 60), ["D", "E"]),
    plain("E", 50),
    plain("D", 50),
  ]
  expect cuts(book) == ["A 50 by D", "B 50 by D"]
  expect cuts(book.reversed()) == cuts(book)
}
