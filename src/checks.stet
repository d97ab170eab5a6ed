// The checks of the input that both reports make, and all the reasons for refusing it.
part of best_price

import ./clause { Name }
import ./pricing

pub type Refusal =
  | bad_contract(id: Text, problem: pricing.Problem)
  | repeated_id(first: Text, second: Text)  // both as they were written
  | missing_attribute(id: Text, attribute: Text, holder: Text)
  | missing_paid_through(ids: List<Text>)  // only from `statement`
  | totals_too_large

pub fn Refusal.message(self) -> Text {
  match self {
    :bad_contract(id, problem) => "contract {id}: {problem.message}"
    :repeated_id(first, second) if first == second => "two contracts have the id {first}"
    :repeated_id(first, second) =>
      "two contracts have the same id, written as \"{first}\" and \"{second}\""
    :missing_attribute(id, attribute, holder) =>
      "contract {id} has no attribute \"{attribute}\", which the clause of {holder} tests"
    :missing_paid_through(ids) => "paid_through is needed for each contract that has a cut and "
      + "starts before as_of: {ids.join(", ")}"
    :totals_too_large => "the amounts are too large to add up"
  }
}

fn checked_contracts(book: [Terms]) -> List<Contract> fails Refusal {
  claim if succeeds {
    identical(result.map(contract => contract.terms), book) and ids_differ_as_written(result)
  }

  claim if succeeds {
    input_spec.ids_differ_as_names(book) and every terms in book { contract.is_valid(terms) }
  }

  claim if fails refusal { input_spec.is_faulty(book, refusal) }

  var contracts = List<Contract>(), positions = Map<Name, Int>()
  for at, terms in book {
    invariant every id, earlier in positions { 0 <= earlier < at and id.is_for(book[earlier].id) }
    invariant every earlier in 0..at {
      any id, _ in positions { id.is_for(book[earlier].id) }
    }

    invariant input_spec.ids_differ_as_names(book[..at])

    id = Name(terms.id)
    if positions.get(id) is some(earlier) { fail :repeated_id(book[earlier].id, terms.id) }
    positions[id] = at
    contracts.push(Contract(terms) catch problem { fail :bad_contract(terms.id, problem) })
  }

  contracts
}

// Guessing at an attribute that was left out or misspelled could hide a refund.
fn check_attributes(contracts: [Contract]) fails Refusal {
  claim if succeeds {
    every holder in contracts {
      every other in contracts { input_spec.has_what_is_read(other, holder) }
    }
  }

  claim if fails refusal {
    refusal is :missing_attribute(id, attribute, holder_id) and any holder in contracts {
      any other in contracts {
        other.terms.id == id
          and holder.terms.id == holder_id
          and input_spec.lacks(other, attribute, holder)
      }
    }
  }

  for holder in contracts {
    promise = holder.terms.clause else continue
    for comparison in promise.tests {
      attribute = comparison.attribute() else continue
      lacking = contracts.first_where(contract => {
        is_read = if contract.terms.id == holder.terms.id {
          comparison is :same(_)
        } else {
          contract.profile.customer != holder.profile.customer
            and contract.days.overlap(holder.days) is not none
        }

        is_read and not contract.profile.attributes.has(attribute)
      }) else continue

      fail :missing_attribute(lacking.terms.id, attribute, holder.terms.id)
    }
  }
}
