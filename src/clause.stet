// A best-price clause, and its definition of a comparable buyer.
import json { Json }
import unicode
import ./price { Positive }

// A name in the form that's compared, so that "EMEA" and "emea " are the same region.
pub type Name { key: Text }

pub fn Name.new(written: Str) -> Name {
  // A blank says nothing of a contract, so it must never be compared as if it were a name.
  proved require not is_blank_name(written)

  claim result.is_for(written)

  Name { key: key_for(written) }
}

pub spec fn Name.is_for(self, written: Str) -> Bool { @key == key_for(written) }

pub spec fn is_same_name(a: Str, b: Str) -> Bool { key_for(a) == key_for(b) }

// A run of spaces counts as one, and an invisible character as nothing. `name_key` ignores case and
// a space at either end. It comes last, so that it can join a letter to its accent.
fn key_for(written: Str) -> Text {
  var tidy = ""
  for char in written.chars {
    if char.is_space() {
      if not tidy.ends_with(" ") { tidy.push(' ') }
    } else if not is_invisible(char) {
      tidy.push_char(char)
    }
  }

  unicode.name_key(tidy)
}

// Use this for a name, and not `Str.is_blank`, which knows only some of the invisible characters.
pub fn is_blank_name(written: Str) -> Bool {
  written.chars.all(char => char.is_space() or is_invisible(char))
}

fn is_invisible(char: Char) -> Bool {
  match char {
    '\u{200b}'..='\u{200d}' | '\u{2060}' | '\u{feff}' => true  // spaces with no width
    '\u{ad}' => true                                           // the soft hyphen
    '\u{61c}' | '\u{200e}' | '\u{200f}' => true                // direction marks
    '\u{202a}'..='\u{202e}' | '\u{2066}'..='\u{2069}' => true  // direction marks around a run
    '\u{fe00}'..='\u{fe0f}' => true                            // variation selectors
    else => false
  }
}

pub Name is Shown {
  fn text(self) -> Text { @key }
}

pub Name is FromText {
  misfit = "can't be blank"

  fn read(text: Str) -> Name? {
    claim if result is some(name) { name.is_for(text) } else { is_blank_name(text) }

    if is_blank_name(text) { none } else { Name(text) }
  }
}

// Dates span 10,000 years, so no term is longer.
pub type TermMonths = Int where 1 <= it <= 120_000

// All that a clause can ask about a contract.
pub data Profile {
  customer: Name,
  product: Name,
  attributes: Map<Text, Name>,
  months: TermMonths,
  unit_months: Positive,
}

// A promise to match any other buyer of the same product who passes all of these tests.
pub data Clause { tests: List<Test> }

pub type Test =
  | same(Attribute)    // the buyer's attribute is the same as the holder's
  | one_of(Allowed)    // the buyer's attribute is one of these
  | none_of(Excluded)  // the buyer's attribute is none of these
  | volume(Band)       // the buyer's average monthly quantity, against the holder's
  | term(Band)         // the buyer's number of months, against the holder's

pub Test is Json { tag = :member("test") }

pub data Attribute { attribute: Text }
pub data Allowed { attribute: Text, values: SomeNames }
pub data Excluded { attribute: Text, values: List<Name> }

// Nobody could pass a one_of with no values, so that list must have been left unfilled.
pub type SomeNames = List<Name> where not it.is_empty(), "needs at least one value"

// A range of percentages of the holder's own figure. Both ends are included.
pub data Band { min_percent: u32 = 0, max_percent: u32? = none }
  where min_percent <= (max_percent else min_percent), "min_percent is above max_percent"

// This has room for a Profile's unit-months times another's months.
type Figure = i128 where 1 <= it < 1 << 80

fn Band.allows(self, buyers: Figure, holders: Figure) -> Bool {
  if buyers * 100 < holders * @min_percent { return false }
  limit = @max_percent else return true
  buyers * 100 <= holders * limit
}

// Returns the attribute that this test reads, if it reads one.
pub fn Test.attribute(self) -> Str? {
  claim every name: Text {
    (result is some(found) and found == name) == reads(self, name)
  }

  match self {
    :same(comparison) => comparison.attribute
    :one_of(allowed) => allowed.attribute
    :none_of(excluded) => excluded.attribute
    :volume(_) | :term(_) => none
  }
}

// A buyer who lacks an attribute passes no test of it.
pub fn Test.is_met(self, holder: Profile, buyer: Profile) -> Bool {
  claim result == passes(self, holder, buyer)

  // Nobody is made comparable by leaving something out.
  claim if @attribute() is some(name) and not buyer.attributes.has(name) { not result }

  match self {
    :same(comparison) => buyer.attributes.get(comparison.attribute) is some(theirs)
      and holder.attributes.get(comparison.attribute) is some(ours)
      and theirs == ours
    :one_of(allowed) =>
      buyer.attributes.get(allowed.attribute) is some(name) and allowed.values.has(name)
    :none_of(excluded) =>
      buyer.attributes.get(excluded.attribute) is some(name) and not excluded.values.has(name)
    // Both averages are multiplied by both terms, so that nothing is divided.
    :volume(band) =>
      band.allows(i128(buyer.unit_months) * holder.months, i128(holder.unit_months) * buyer.months)
    :term(band) => band.allows(buyer.months, holder.months)
  }
}

// Says whether `buyer` is comparable under this clause, which belongs to `holder`.
pub fn Clause.covers(self, holder: Profile, buyer: Profile) -> Bool {
  claim result
    == (buyer.product == holder.product
      and buyer.customer != holder.customer
      and every comparison in @tests { passes(comparison, holder, buyer) })

  buyer.product == holder.product
    and buyer.customer != holder.customer
    and @tests.all(comparison => comparison.is_met(holder, buyer))
}

// What each kind of test means.
pub spec fn passes(comparison: Test, holder: Profile, buyer: Profile) -> Bool {
  match comparison {
    :same(same) => holder.attributes.has(same.attribute)
      and buyer.attributes.get(same.attribute) == holder.attributes.get(same.attribute)
    :one_of(allowed) => any value in allowed.values {
      buyer.attributes.get(allowed.attribute) == value
    }
    :none_of(excluded) => buyer.attributes.has(excluded.attribute)
      and every value in excluded.values { buyer.attributes.get(excluded.attribute) != value }
    :volume(band) =>
      is_within(band, buyer.unit_months * holder.months, buyer.months * holder.unit_months)
    :term(band) => is_within(band, buyer.months, holder.months)
  }
}

pub spec fn reads(comparison: Test, attribute: Str) -> Bool {
  (comparison is :same(same) and same.attribute == attribute)
    or (comparison is :one_of(allowed) and allowed.attribute == attribute)
    or (comparison is :none_of(excluded) and excluded.attribute == attribute)
}

// The exact fraction `top / bottom`, as a percentage, is in the band or at one of its ends.
spec fn is_within(band: Band, top: Int, bottom: Int) -> Bool {
  band.min_percent * bottom <= 100 * top
    and if band.max_percent is some(limit) { 100 * top <= limit * bottom } else { true }
}

// A longer term can't pass for a larger volume: if each buys a steady quantity, only those count.
pub proof fn volume_ignores_the_term(
  band: Band,
  holder: Profile,
  buyer: Profile,
  ours: Int,
  theirs: Int,
) {
  require holder.unit_months == ours * holder.months, buyer.unit_months == theirs * buyer.months

  claim passes(:volume(band), holder, buyer) == is_within(band, theirs, ours)
}
