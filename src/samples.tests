// Short ways to write contracts in tests.
import time { Date }
import ./clause { Choices, Clause, Name }
import ./contract { Terms }
import ./pricing { Rate, Step }

pub fn date(text: Str) -> Date { Date.read(text) else panic("a test's date is valid") }

// A contract for 10 seats. Its id is also its customer, and its attribute "name".
pub fn plain(id: Str, unit_price: Rate, start: Str = "2027-01-01", months: Int = 12) -> Terms {
  Terms {
    id,
    customer: id,
    product: "Seats",
    attributes: Map.of_pairs([("name", Text(id))]),
    start: date(start),
    ramp: [Step { months, quantity: 10, unit_price }],
  }
}

// Adds a clause under which just these contracts are comparable.
pub fn matching(terms: Terms, ids: [Str]) -> Terms {
  choices = Choices { attribute: "name", values: ids.map(id => Name(id)) }
  Terms { ..terms, clause: Clause { tests: [:one_of(choices)] } }
}
