import ./contract { Terms }
import ./samples { matching, plain }

// Describes each cut, when the contract "D" is the deal.
fn describe(book: [Terms]) -> List<Text> {
  market = Market(book.map(terms => Contract(terms)))
  ids = market.contracts.map(contract => contract.terms.id)
  deal = ids.find("D") else panic("each test has a deal")
  var lines = List<Text>()
  found = cuts_for_assessment(market, deal)
  for holder, id in ids {
    for cut in found.earlier[holder] { lines.push("{id} earlier {describe_cut(cut, ids)}") }
    for cut in found.caused[holder] { lines.push("{id} {describe_cut(cut, ids)}") }
  }

  lines.sorted()
}

fn describe_cut(cut: Cut, ids: [Text]) -> Text {
  prices = "{cut.before.rounded().to_int(:down)} to {cut.after.price.rounded().to_int(:down)}"
  chain = cut.after.chain.map(link => ids[link]).join(">")
  "{cut.days.first_date()}..{cut.days.last_date()} {prices} by {chain}"
}

test "a cut covers just the days when both contracts are in force" {
  holder = matching(plain("A", 60), ["D"])
  expect describe([holder, plain("D", 50, "2027-12-31")])
    == ["A 2027-12-31..2027-12-31 60 to 50 by D"]
  expect describe([holder, plain("D", 50, "2026-02-01")])
    == ["A 2027-01-01..2027-01-31 60 to 50 by D"]
  expect describe([holder, plain("D", 50, each("2026-01-01", "2028-01-01"))]) == []
}

test "a cut that's passed on ends when a link of its chain does" {
  book = [
    matching(plain("A", 60, months: 3), ["D"]),
    matching(plain("B", 55), ["A"]),
    plain("D", 50),
  ]
  expect describe(book)
    == ["A 2027-01-01..2027-03-31 60 to 50 by D", "B 2027-01-01..2027-03-31 55 to 50 by D>A"]
}

test "an unrelated contract doesn't split a cut" {
  book = [matching(plain("A", 60), ["D"]), plain("X", 1, "2027-05-05", 1), plain("D", 50)]
  expect describe(book) == ["A 2027-01-01..2027-12-31 60 to 50 by D"]
}

test "the deal causes only the drop below an earlier match" {
  book = [matching(plain("A", 60), ["D", "X"]), plain("X", 55, months: 6), plain("D", 50)]
  expect describe(book) == [
    "A 2027-01-01..2027-06-30 55 to 50 by D",
    "A 2027-07-01..2027-12-31 60 to 50 by D",
    "A earlier 2027-01-01..2027-06-30 60 to 55 by X",
  ]
}

test "a cut pauses while an earlier match is as low" {
  book = [matching(plain("A", 60), ["D", "X"]), plain("X", 50, "2027-06-01", 1), plain("D", 50)]
  expect describe(book) == [
    "A 2027-01-01..2027-05-31 60 to 50 by D",
    "A 2027-07-01..2027-12-31 60 to 50 by D",
    "A earlier 2027-06-01..2027-06-30 60 to 50 by X",
  ]
}

test "the deal's own clause can cut its price, and that cut is passed on" {
  book = [matching(plain("A", 60), ["D"]), plain("X", 40), matching(plain("D", 70), ["X"])]
  expect describe(book)
    == ["A 2027-01-01..2027-12-31 60 to 40 by X>D", "D 2027-01-01..2027-12-31 70 to 40 by X"]
}

fn describe_whole_terms(book: [Terms]) -> List<Text> {
  market = Market(book.map(terms => Contract(terms)))
  ids = market.contracts.map(contract => contract.terms.id)
  var lines = List<Text>()
  for holder, cuts in cuts_for_statement(market) {
    for cut in cuts { lines.push("{ids[holder]} {describe_cut(cut, ids)}") }
  }

  lines.sorted()
}

test "over a whole term, each cut is from the signed price" {
  book = [matching(plain("A", 60), ["D", "X"]), plain("X", 55), plain("D", 50, "2027-03-01", 2)]
  expect describe_whole_terms(book) == [
    "A 2027-01-01..2027-02-28 60 to 55 by X",
    "A 2027-03-01..2027-04-30 60 to 50 by D",
    "A 2027-05-01..2027-12-31 60 to 55 by X",
  ]
}

test "every holder's term is covered, however far apart they are" {
  book = [
    matching(plain("A", 60, "0000-01-01"), ["X"]),
    matching(plain("B", 55, "9998-01-01"), ["X"]),
    plain("X", 50, "0000-01-01", 119_988),
    plain("unrelated", 1, "9998-05-05", 1),
  ]
  expect describe_whole_terms(book)
    == ["A 0000-01-01..0000-12-31 60 to 50 by X", "B 9998-01-01..9998-12-31 55 to 50 by X"]
}

test "with no clause there's no cut" {
  expect describe_whole_terms([plain("A", 60), plain("D", 50)]) == []
  expect describe_whole_terms([]) == []
}
