// A contract as the legal team supplies it, and the checked form that everything else uses.
import time { Date }
import ./clause { Clause, Name, Profile, TermMonths }
import ./days { Days }
import ./price { NonNegative, UnitPrice }
import ./pricing { Credit, Step }

pub type Label = Text where not it.is_blank(), "can't be blank"

// One customer's purchase of one product. It lasts as many months as its ramp has.
pub data Terms {
  id: Label,
  customer: Label,
  product: Label,
  attributes: Map<Text, Text> = Map(),  // what clauses ask about, such as a region or a segment
  start: Date,
  ramp: List<Step>,
  free_months: NonNegative = 0,
  credits: List<Credit> = [],
  clause: Clause? = none,
}

pub type Contract {
  pub readonly terms: Terms,
  pub readonly profile: Profile,
  pub readonly days: Days,        // when it's in force
  pub readonly price: UnitPrice,  // its effective price as signed, before any matching
}

pub fn Contract.new(terms: Terms) -> Contract fails pricing.Problem {
  // The term is checked first, since a list of its months has to fit in memory.
  months = term_in_months(terms.ramp)
  end = terms.start.plus_months(months) else fail :ends_too_late
  days = Days { first: terms.start.day_number(), end: end.day_number() }

  price = pricing.effective_price(pricing.months_of(terms.ramp), terms.free_months, terms.credits)
  profile = Profile {
    customer: Name(terms.customer),
    product: Name(terms.product),
    attributes: Map.of_pairs(terms.attributes.map((name, value) => (name, Name(value)))),
    months,
    unit_months: price.unit_months,
  }

  Contract { terms, profile, days, price }
}

fn term_in_months(ramp: [Step]) -> TermMonths fails pricing.Problem {
  if ramp.is_empty() { fail :no_units }
  TermMonths.of(ramp.sum(step => i128(step.months))) else fail :ends_too_late
}

// Says whether this customer was promised a price that's no higher than `buyer`'s.
pub fn Contract.must_match(self, buyer: Contract) -> Bool {
  @terms.clause is some(promise) and promise.covers(@profile, buyer.profile)
}
