// Says what's wrong with an input that either report refuses. Only claims use this.
import ./best_price { Refusal }
import ./clause { is_same_name, reads }
import ./contract { Contract, Terms, is_valid }
import ./price { micros_per_cent }

// No two ids would be the same as customers' names.
pub spec fn ids_differ_as_names(book: [Terms]) -> Bool {
  every at in 0..book.size {
    every earlier in 0..at { not is_same_name(book[earlier].id, book[at].id) }
  }
}

// Each one_of test has a value, since otherwise nobody could pass it.
pub spec fn has_no_unfilled_list(terms: Terms) -> Bool {
  promise = terms.clause else return true
  every comparison in promise.tests {
    if comparison is :one_of(allowed) { allowed.values.size >= 1 }
  }
}

// The book really has the repeated id or the faulty contract that `refusal` names.
pub spec fn is_faulty(book: [Terms], refusal: Refusal) -> Bool {
  match refusal {
    :repeated_id(first, second) => is_same_name(first, second) and any at in 0..book.size {
      book[at].id == second and any other in 0..at { book[other].id == first }
    }
    :bad_contract(id, _) => any terms in book { terms.id == id and not is_valid(terms) }
    :missing_attribute(_, _, _) | :missing_paid_through(_) | :totals_too_large => false
  }
}

// The book's fees really add up to more than a Usd can hold, which is about $92 quadrillion.
pub spec fn is_too_large(book: [Contract], refusal: Refusal) -> Bool {
  refusal is :totals_too_large and fees(book) > Int.max_value() * micros_per_cent
}

// In millionths of a dollar.
pub spec fn fees(book: [Contract]) -> Int { book.sum(contract => contract.price.micros) }

pub spec fn has_what_is_read(contract: Contract, holder: Contract) -> Bool {
  opaque
  every attribute: Text { not lacks(contract, attribute, holder) }
}

// The holder's clause would read this attribute of `contract`, which doesn't have it. A clause
// reads those of other customers who share a day with it, and its holder's own to see if they're
// the same.
pub spec fn lacks(contract: Contract, attribute: Text, holder: Contract) -> Bool {
  promise = holder.terms.clause else return false
  is_own = contract.terms.id == holder.terms.id
  is_rival = contract.profile.customer != holder.profile.customer
    and contract.days.first < holder.days.end
    and holder.days.first < contract.days.end
  not contract.profile.attributes.has(attribute) and any comparison in promise.tests {
    reads(comparison, attribute) and if is_own { comparison is :same(_) } else { is_rival }
  }
}
