// Contracts as a user writes them for the command. They aren't `Terms`, which couldn't hold a
// mistake, would tidy a clause's values, and would write out every default.
import json { Json }
import ../price { FineUsd, Usd }

// A field that's none is left out of the JSON.
pub data Written {
  id: Text,
  customer: Text,
  product: Text = "Seats",
  attributes: Map<Text, Text>? = none,
  start: Text = "2027-01-01",
  ramp: List<WrittenStep>,
  free_months: Int? = none,
  paid_through: Text? = none,
  clause: WrittenClause? = none,
  invoice_months: Int? = none,
  given_back: List<Usd>? = none,
  lump_sum: Bool? = none,
  mistake: Mistake? = none,
}

Written is Json { skip mistake }

// A field with a name or a value that Written can't hold. The value is JSON.
pub data Mistake { field: Text, value: Text }

pub fn Written.as_json(self) -> json.Tree {
  var fields = json.parse(json.encode(self)).tree()
  if @mistake is some(wrong) {
    expect fields.put(wrong.field, json.parse(wrong.value).tree())
  }

  fields
}

pub data WrittenStep { months: Int, quantity: Int, unit_price: FineUsd }
pub data WrittenClause { tests: List<WrittenTest> }

pub data WrittenTest {
  test: Text,
  attribute: Text? = none,
  values: List<Text>? = none,
  min_percent: Int? = none,
}

pub fn step(unit_price: FineUsd, months: Int = 12, quantity: Int = 100) -> WrittenStep {
  WrittenStep { months, quantity, unit_price }
}

pub fn attributes(pairs: [(Str, Str)]) -> Map<Text, Text> {
  Map.of(pairs, ((name, value)) => (Text(name), Text(value)))
}

// Each of these clauses has just the test that it's named for.
pub const no_tests = WrittenClause { tests: [] }

pub fn same(attribute: Str) -> WrittenClause {
  WrittenClause { tests: [WrittenTest { test: "same", attribute }] }
}

pub fn one_of(attribute: Str, values: [Text]) -> WrittenClause {
  WrittenClause { tests: [WrittenTest { test: "one_of", attribute, values }] }
}

pub fn none_of(attribute: Str, values: [Text]) -> WrittenClause {
  WrittenClause { tests: [WrittenTest { test: "none_of", attribute, values }] }
}

pub fn term(min_percent: Int) -> WrittenClause {
  WrittenClause { tests: [WrittenTest { test: "term", min_percent }] }
}

// Contract A is always Acme's. It has 100 seats for 2027 at $60, and a clause.
pub const bare_acme = Written { id: "A", customer: "Acme", ramp: [step(60)], clause: no_tests }

// As most tests have it, Acme is invoiced quarterly and has paid the first invoice.
pub const acme = Written { ..bare_acme, invoice_months: 3, paid_through: "2027-03-31" }

// The deal D is for the same seats at $50, with no clause.
pub const delta = delta_at(50)

pub fn delta_at(unit_price: FineUsd) -> Written {
  Written { id: "D", customer: "Delta", ramp: [step(unit_price)] }
}
