// Draws the books for the tests in this folder. Their dates are all in or near 2028.
import random
import time { Date }
import ../best_price { Assessment, assess }
import ../clause { Allowed, Attribute, Band, Excluded, Clause, Name, Test }
import ../contract { Terms }
import ../model/matching { fees_in_micros, micros_in_a_cent }
import ../price { FineUsd, Usd }
import ../pricing { Step }
import ../samples { date, day_before, split_deal }
import ./respelling { spelled }

// Some of these differ only in whether they have a space, or in one letter.
pub const regions: List<Text> = ["north east", "northeast", "south east"]

const other_products: List<Text> = ["Storage", "TeamSeats", "Team Seat"]

pub fn random_day(edit rng: random.Rng) -> Date {
  date(
    [
      "2027-12-31", "2028-01-01", "2028-01-30", "2028-01-31", "2028-02-01", "2028-02-29",
      "2028-03-01", "2028-04-15",
    ][rng.below(8)]
  )
}

// Few values are used, so that ties, circles and contracts that just touch are common.
pub fn random_terms(edit rng: random.Rng, id: Str) -> Terms {
  ramp = List.filled_by(1 + rng.below(2), _ => Step {
    months: 1 + rng.below(3),
    quantity: 1 + rng.below(3),
    unit_price: FineUsd(10 + rng.below(4)),
  })

  tests = List.filled_by(rng.below(3), _ => {
    values = List.filled_by(1 + rng.below(2), _ => Name(spelled(edit rng, regions[rng.below(3)])))
    band = Band {
      min_percent: u32(50 * rng.below(3)),
      max_percent: if rng.below(3) == 0 { none } else { u32(100 + 50 * rng.below(3)) },
    }

    match rng.below(5) {
      0 => Test.same(Attribute { attribute: "region" })
      1 => :one_of(Allowed { attribute: "region", values })
      // Only this list may be empty.
      2 => :none_of(Excluded { attribute: "region", values: values[rng.below(2)..] })
      3 => :volume(band)
      else => :term(band)
    }
  })

  product = if rng.below(12) == 0 { other_products[rng.below(3)] } else { "Team Seats" }
  Terms {
    id,
    customer: spelled(edit rng, "customer {rng.below(12)}"),
    product: spelled(edit rng, product),
    attributes: Map.of_pairs([("region", spelled(edit rng, regions[rng.below(3)]))]),
    start: random_day(edit rng),
    free_months: if ramp.size > 1 and rng.below(4) == 0 { 1 } else { 0 },
    ramp,
    credits: if rng.below(4) == 0 { [Usd.units(rng.below(1000))] } else { [] },
    paid_through: if rng.below(4) == 0 { random_day(edit rng) } else { none },
    clause: if rng.below(5) == 0 { none } else { Clause { tests } },
  }
}

pub fn random_book(edit rng: random.Rng) -> List<Terms> {
  List.filled_by(2 + rng.below(6), at => random_terms(edit rng, "C{at}"))
}

// Varies what only a statement reads. It also adds prices with parts of a cent, late months that
// cost nothing, large credits and deep discounts, since those pull the invoices apart from the
// savings.
pub fn with_billing(edit rng: random.Rng, take terms: Terms) -> Terms {
  for edit step in terms.ramp {
    if rng.below(3) == 0 { step.unit_price += FineUsd.units(rng.below(10_000)) }
  }

  if rng.below(2) == 0 {
    terms.ramp.push(Step { months: 1 + rng.below(2), quantity: 1 + rng.below(2), unit_price: 0 })
  }

  if rng.below(4) == 0 { terms.credits.push(part_of_fees(edit rng, terms, 2)) }
  if rng.below(5) == 0 {
    terms.credits.push(Usd.units(fees_in_micros(terms) / micros_in_a_cent))
  }

  terms.invoice_months = 1 + rng.below(4)
  terms.given_back =
    List.filled_by(rng.below(3), _ => part_of_fees(edit rng, terms, 2 << rng.below(6)))
  terms
}

// An amount from nothing up to the fees over `divisor`.
pub fn part_of_fees(edit rng: random.Rng, terms: Terms, divisor: Int) -> Usd {
  Usd.units(rng.below(fees_in_micros(terms) / micros_in_a_cent / divisor + 1))
}

// Each contract that could have a cut, and starts before `as_of`, says how far it has been paid
// for.
pub fn random_billed_book(edit rng: random.Rng, as_of: Date) -> List<Terms> {
  var book = random_book(edit rng).map(terms => with_billing(edit rng, terms))
  for edit terms in book {
    if terms.clause is not none and terms.start < as_of and terms.paid_through is none {
      terms.paid_through = day_before(as_of)
    }
  }

  book
}

pub fn with_some_lump_sums(edit rng: random.Rng, book: [Terms]) -> List<Terms> {
  book.map(terms => Terms { ..terms, lump_sum: rng.below(3) > 0 })
}

// Assesses the book's last contract as the deal.
pub fn assess_last(book: [Terms], as_of: Date) -> Assessment {
  (existing, deal) = split_deal(book)
  assess(existing, deal, as_of)
}
