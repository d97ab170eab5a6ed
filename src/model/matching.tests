// The slow model's names, prices and matching, in the order of NOTES.md. The files in this folder
// are written from the rules' words, and use only the library's types, so that they can't share a
// mistake with the code. The tests in drawn/ compare the two.
import time { Date }
import unicode
import ../best_price { Party }
import ../clause { Band, Name, Test }
import ../contract { Terms }
import ../price { FineUsd }
import ../pricing { Step }
import ../samples { invisibles, wide_spaces }

// ---- Exact amounts

// The model has its own, so that a slip in the code's constant would show.
pub const micros_in_a_cent = 10_000

// A price is in dollars for each unit-month.
pub data Fraction { top: i128, bottom: i128 }

pub fn is_less(a: Fraction, b: Fraction) -> Bool { a.top * b.bottom < b.top * a.bottom }

pub fn plus(a: Fraction, b: Fraction) -> Fraction {
  (top, bottom) = (a.top * b.bottom + b.top * a.bottom, a.bottom * b.bottom)
  var common = bottom, rest = top % bottom
  while rest != 0 { (common, rest) = (rest, common % rest) }
  Fraction { top: top / common, bottom: bottom / common }
}

pub fn shown(price: Fraction) -> FineUsd {
  FineUsd.units(Int((price.top * 2_000_000 + price.bottom) / (price.bottom * 2)))
}

// ---- Months and prices

// The step that applies in each month.
pub fn schedule(terms: Terms) -> List<Step> {
  terms.ramp.flat_map(step => List.filled(step.months, step))
}

pub fn month_start(terms: Terms, month: Int) -> Date {
  terms.start.plus_months(month) else panic("it's near 2028")
}

pub fn is_in_force(terms: Terms, day: Date) -> Bool {
  terms.start <= day and day < month_start(terms, terms.ramp.sum(step => step.months))
}

// If two contracts share a day, they share the day on which the later one starts.
pub fn share_a_day(a: Terms, b: Terms) -> Bool {
  is_in_force(a, b.start) or is_in_force(b, a.start)
}

fn units(terms: Terms) -> Int { schedule(terms).sum(step => step.quantity) }

pub fn fees_in_micros(terms: Terms) -> Int {
  schedule(terms)[terms.free_months..].sum(step => step.quantity * step.unit_price.units)
    - terms.credits.sum(credit => credit.units * micros_in_a_cent)
}

pub fn signed_price(terms: Terms) -> Fraction {
  Fraction { top: fees_in_micros(terms), bottom: units(terms) * 1_000_000 }
}

pub fn party(terms: Terms) -> Party {
  Party {
    contract: terms.id,
    customer: terms.customer,
    effective_price: shown(signed_price(terms)),
  }
}

// ---- Matching

// Matches one broken promise after another, until there are none.
pub fn prices_on(day: Date, book: [Terms]) -> List<Fraction> {
  var prices = book.map(signed_price), has_changed = true
  while has_changed {
    has_changed = false
    for h, holder in book {
      for b, buyer in book {
        if is_less(prices[b], prices[h])
            and is_in_force(holder, day)
            and is_in_force(buyer, day)
            and is_comparable(holder, buyer) {
          prices[h] = prices[b]
          has_changed = true
        }
      }
    }
  }

  prices
}

pub fn is_comparable(holder: Terms, buyer: Terms) -> Bool {
  holder.clause is some(promise)
    and is_same_name(buyer.product, holder.product)
    and not is_same_name(buyer.customer, holder.customer)
    and promise.tests.all(comparison => passes(comparison, holder, buyer))
}

pub fn passes(comparison: Test, holder: Terms, buyer: Terms) -> Bool {
  (theirs, ours) = (schedule(buyer).size, schedule(holder).size)
  match comparison {
    :same(_) => is_same_name(region(holder), region(buyer))
    :one_of(allowed) => is_listed(allowed.values, region(buyer))
    :none_of(excluded) => not is_listed(excluded.values, region(buyer))
    :volume(band) => is_within(
      band,
      Fraction { top: units(buyer), bottom: theirs },
      Fraction { top: units(holder), bottom: ours },
    )
    :term(band) =>
      is_within(band, Fraction { top: theirs, bottom: 1 }, Fraction { top: ours, bottom: 1 })
  }
}

fn is_within(band: Band, theirs: Fraction, ours: Fraction) -> Bool {
  percent = Fraction { top: 100 * theirs.top * ours.bottom, bottom: theirs.bottom * ours.top }
  not is_less(percent, Fraction { top: band.min_percent, bottom: 1 })
    and not (band.max_percent is some(limit)
      and is_less(Fraction { top: limit, bottom: 1 }, percent))
}

pub fn region(terms: Terms) -> Text {
  terms.attributes.get("region") else panic("every contract has one")
}

fn is_listed(values: [Name], name: Str) -> Bool {
  values.any(value => is_same_name("{value}", name))
}

// ---- Names

pub fn is_same_name(a: Str, b: Str) -> Bool { words(a) == words(b) }

// Any run of spaces counts as one, and an invisible character as nothing.
fn words(name: Str) -> List<Text> {
  visible = unicode.split_where(name, char => invisibles.has(char)).join("")
  unicode
    .split_where(visible, char => wide_spaces.has(char))
    .filter(word => word != "")
    .map(word => word.lower_ascii())
}
