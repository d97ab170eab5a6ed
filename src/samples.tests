// Short ways to write contracts in tests.
import time { Date }
import ./clause { Allowed, Clause, Name }
import ./contract { Terms }
import ./pricing { Rate, Step }

// Every space, tab and line break that has a width.
pub const wide_spaces: List<Char> = (
  " \t\n\u{b}\u{c}\r\u{85}\u{a0}\u{1680}\u{2000}\u{2001}\u{2002}"
    + "\u{2003}\u{2004}\u{2005}\u{2006}\u{2007}\u{2008}\u{2009}\u{200a}\u{2028}\u{2029}\u{202f}"
    + "\u{205f}\u{3000}"
).char_list()

// The spaces with no width, the soft hyphen, the direction marks and the variation selectors.
pub const invisibles: List<Char> = (
  "\u{200b}\u{200c}\u{200d}\u{2060}\u{feff}"
    + "\u{ad}"
    + "\u{61c}\u{200e}\u{200f}\u{202a}\u{202b}\u{202c}\u{202d}\u{202e}"
    + "\u{2066}\u{2067}\u{2068}\u{2069}"
    + "\u{fe00}\u{fe01}\u{fe02}\u{fe03}\u{fe04}\u{fe05}\u{fe06}\u{fe07}"
    + "\u{fe08}\u{fe09}\u{fe0a}\u{fe0b}\u{fe0c}\u{fe0d}\u{fe0e}\u{fe0f}"
).char_list()

pub fn date(text: Str) -> Date { Date.read(text) else panic("a test's date is valid") }

pub fn day_before(day: Date) -> Date {
  day.plus_days(-1) else panic("a test's date has a day before it")
}

// Returns the existing contracts and the deal, which is the last of the book.
pub fn split_deal(book: [Terms]) -> ([Terms], Terms) {
  (book[..book.size - 1], book[book.size - 1])
}

// A contract for 10 seats. Its id is also its customer, and its attribute "name".
pub fn plain(id: Str, unit_price: Rate, start: Str = "2027-01-01", months: Int = 12) -> Terms {
  Terms {
    id,
    customer: id,
    product: "Seats",
    attributes: Map.of_pairs([("name", Text(id))]),
    start: date(start),
    ramp: [Step { months, quantity: 10, unit_price }],
  }
}

// Adds a clause under which just these contracts are comparable.
pub fn matching(terms: Terms, ids: [Str]) -> Terms {
  allowed = Allowed { attribute: "name", values: ids.map(id => Name(id)) }
  Terms { ..terms, clause: Clause { tests: [:one_of(allowed)] } }
}
