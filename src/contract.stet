// A contract as the legal team supplies it, and the checked form that everything else uses.
part meter, proofs/usage

import json { Json }
import time { Date }
import ./clause { Clause, Name, Profile, TermMonths, is_blank_name, passes }
import ./days { Days }
import ./price {
  NonNegative, Positive, UnitPrice, Usage, Usd, is_saving, micros_per_cent, parts_per_unit_month,
}
import ./pricing { Credit, Step, has_a_price, net_fees, schedule, units }

pub type Label = Text where not is_blank_name(it), "can't be blank"

// Money that went back to a customer under its clause. Unlike a Credit, it changes no price.
pub type Repayment = Usd where it >= 0

// One customer's purchase of one product. It lasts as many months as its ramp has.
pub data Terms {
  id: Label,
  customer: Label,
  product: Label,
  attributes: Map<Text, Text> = Map(),  // what clauses ask about, such as a region or a segment
  start: Date,
  ramp: List<Step>,
  free_months: NonNegative = 0,
  credits: List<Credit> = [],
  paid_through: Date? = none,  // the last day that the customer has paid for
  clause: Clause? = none,
  invoice_months: Positive = 1,      // how many months are invoiced at a time
  given_back: List<Repayment> = [],  // already refunded or rebated under the clause
  lump_sum: Bool = false,            // takes what it's owed as early as it can, and not as rebates
}

pub Terms is Json

pub type Contract {
  pub readonly terms: Terms,
  pub readonly profile: Profile,
  pub readonly days: Days,        // when it's in force
  pub readonly price: UnitPrice,  // its effective price as signed, before any matching
}
  // Everything that's worked out agrees with the terms.
  claim is_price_of(@terms, @price) and is_profile_of(@terms, @profile)
  claim are_days_of(@terms, @days)
  claim cents_given_back(@terms) * micros_per_cent <= @price.micros

  // It's in force, and so can cut another's price, only in months in which something is bought.
  claim every step in @terms.ramp { step.quantity >= 1 }

pub fn Contract.new(terms: Terms) -> Contract fails pricing.Problem {
  claim succeeds == is_valid(terms)
  claim if succeeds { identical(result.terms, terms) }

  // The term is checked first, since a list of its months has to fit in memory.
  term = term_in_months(terms.ramp)
  days = days_of_months(terms.start, 0, term)
  price = pricing.effective_price(pricing.months_of(terms.ramp), terms.free_months, terms.credits)
  if terms.given_back.sum(amount => i128(amount.units)) > price.micros / micros_per_cent {
    fail :given_back_exceeds_fees
  }

  profile = Profile {
    customer: Name(terms.customer),
    product: Name(terms.product),
    attributes: stated_attributes(terms),
    months: term,
    unit_months: price.unit_months,
  }

  Contract { terms, profile, days, price }
}

// An attribute that was left blank is as good as missing.
fn stated_attributes(terms: Terms) -> Map<Text, Name> {
  claim are_attributes_of(terms, result)

  var stated = Map<Text, Name>()
  for name, value in terms.attributes {
    if not is_blank_name(value) { stated[name] = Name(value) }
  }

  stated
}

fn term_in_months(ramp: [Step]) -> TermMonths fails pricing.Problem {
  claim succeeds == (1 <= schedule(ramp).size <= 120_000)
  claim if succeeds { result == schedule(ramp).size }

  if ramp.is_empty() { fail :empty_ramp }
  TermMonths.of(ramp.sum(step => i128(step.months))) else fail :ends_too_late
}

// Months are counted from the start each time, so one that began on a 31st returns to the 31st
// after a short month.
fn days_of_months(start: Date, from: Int, to: Int) -> Days fails pricing.Problem {
  require 0 <= from < to <= 120_000

  claim succeeds == is_in_calendar(start, to)
  claim if succeeds {
    result.first == month_start(start, from) and result.end == month_start(start, to)
  }

  first = start.plus_months(from) else fail :ends_too_late
  end = start.plus_months(to) else fail :ends_too_late
  Days { first: first.day_number(), end: end.day_number() }
}

// The days of the term's months from `from` up to `to`. Its first month is 0.
pub fn Contract.days_in_months(self, from: Int, to: Int) -> Days {
  require 0 <= from < to <= @profile.months

  claim result.first == month_start(@terms.start, from)
    and result.end == month_start(@terms.start, to)

  days_of_months(@terms.start, from, to) catch _ { panic("a contract's term is in the calendar") }
}

// How much less the customer pays for these days at `after` than at `before`.
pub fn Contract.saving(self, meter: Meter, days: Days, before: UnitPrice, after: UnitPrice) -> Usd {
  require after.is_below(before) and not @price.is_below(before)
  proved require meter.is_for(self)

  claim is_saving(result.units, before, after, @used(days.first, days.end))

  saved = before.saving(after, meter.usage(days))

  // No input reaches the panic below.
  prove saved is not none by {
    usage_is_bounded(self, days.first, days.end)
    price.cost_fits(@price, before, @used(days.first, days.end))
  }

  saved else panic("a saving is no more than the contract's fees")
}

// Unless the terms say otherwise, the customer has paid for the days before `as_of`.
pub fn Contract.first_unpaid_day(self, as_of: Date) -> Int {
  claim result == @last_paid_day(as_of) + 1

  if @terms.paid_through is some(last) { last.day_number() + 1 } else { as_of.day_number() }
}

// Returns those of `days` that the customer has paid for, or none if there aren't any.
pub fn Contract.paid_days(self, days: Days, as_of: Date) -> Days? {
  claim if result is some(paid) { days.covers(paid) }
  claim every day: Int {
    (result is some(paid) and paid.has(day)) == (days.has(day) and day <= @last_paid_day(as_of))
  }

  end = min(days.end, @first_unpaid_day(as_of))
  if days.first < end { Days { first: days.first, end } } else { none }
}

pub fn Contract.given_back(self) -> Usd {
  claim result.units == cents_given_back(@terms)

  @terms.given_back.sum(amount => Usd(amount))
}

// Says whether this customer was promised a price that's no higher than `buyer`'s.
pub fn Contract.must_match(self, buyer: Contract) -> Bool {
  claim result
    == (@terms.clause is some(promise)
      and buyer.profile.product == @profile.product
      and buyer.profile.customer != @profile.customer
      and every comparison in promise.tests { passes(comparison, @profile, buyer.profile) })

  @terms.clause is some(promise) and promise.covers(@profile, buyer.profile)
}

pub spec fn Contract.last_paid_day(self, as_of: Date) -> Int {
  if @terms.paid_through is some(last) { last.day_number() } else { as_of.day_number() - 1 }
}

// What the customer buys from the day `first` up to `end`, in parts of a unit-month.
pub spec fn Contract.used(self, first: Int, end: Int) -> Int {
  opaque
  @months().sum(month => month.used(first, end))
}

// A month of the term, from the day `first` up to `end`.
spec data ContractMonth { first: Int, end: Int, quantity: Int }

spec fn Contract.months(self) -> [ContractMonth] {
  listed = schedule(@terms.ramp)
  range_list(0, listed.size).map(at => ContractMonth {
    first: month_start(@terms.start, at),
    end: month_start(@terms.start, at + 1),
    quantity: listed[at].quantity,
  })
}

spec fn ContractMonth.used(self, first: Int, end: Int) -> Int {
  shared_days = min(end, @end) - max(first, @first)
  if shared_days <= 0 { return 0 }
  @quantity * shared_days * (parts_per_unit_month / (@end - @first))
}

// These are the terms that are accepted.
pub spec fn is_valid(terms: Terms) -> Bool {
  opaque
  is_in_calendar(terms.start, schedule(terms.ramp).size)
    and has_a_price(schedule(terms.ramp), terms.free_months, terms.credits)
    and cents_given_back(terms) * micros_per_cent
      <= net_fees(schedule(terms.ramp), terms.free_months, terms.credits)
}

pub spec fn cents_given_back(terms: Terms) -> Int { terms.given_back.sum(amount => amount.units) }

spec fn is_in_calendar(start: Date, months: Int) -> Bool {
  start.year + (start.month - 1 + months) / 12 <= 9999
}

// The number of the day that's this many months after `start`.
pub spec fn month_start(start: Date, months: Int) -> Int {
  if 0 <= months <= 120_000 and start.plus_months(months) is some(day) {
    day.day_number()
  } else {
    0
  }
}

pub spec fn is_price_of(terms: Terms, price: UnitPrice) -> Bool {
  opaque
  price.micros == net_fees(schedule(terms.ramp), terms.free_months, terms.credits)
    and price.unit_months == units(schedule(terms.ramp))
}

spec fn is_profile_of(terms: Terms, profile: Profile) -> Bool {
  opaque
  profile.customer.is_for(terms.customer)
    and profile.product.is_for(terms.product)
    and profile.months == schedule(terms.ramp).size
    and profile.unit_months == units(schedule(terms.ramp))
    and are_attributes_of(terms, profile.attributes)
}

spec fn are_attributes_of(terms: Terms, attributes: Map<Text, Name>) -> Bool {
  opaque
  (every name, _ in attributes { states(terms, name) }) and every name, value in terms.attributes {
    is_blank_name(value) or (attributes.get(name) is some(found) and found.is_for(value))
  }
}

// The terms give this attribute a value, and a blank isn't one.
spec fn states(terms: Terms, attribute: Text) -> Bool {
  terms.attributes.get(attribute) is some(value) and not is_blank_name(value)
}

spec fn are_days_of(terms: Terms, days: Days) -> Bool {
  opaque
  months = schedule(terms.ramp).size
  is_in_calendar(terms.start, months)
    and days.first == terms.start.day_number()
    and days.end == month_start(terms.start, months)
}

// Each id picks out one contract, which is all that most proofs need. The input has to meet the
// stricter `input_spec.ids_differ_as_names`.
pub spec fn ids_differ_as_written(contracts: [Contract]) -> Bool {
  contracts.all_distinct(contract => contract.terms.id)
}
