// The library. Its entry points are `assess`, in assessment.stet, and `statement`, in
// statement.stet. This file has what both of those reports show, and checks.stet has what they
// refuse.
part assessment, statement, checks
part proofs/price_cut
part proofs/assessment_market, proofs/assessment_book
part proofs/statement_account, proofs/statement_book

import json { Json }
import time { Date }
import ./contract { Contract, Terms, ids_differ_as_written }
import ./cut_spec
import ./days { Days }
import ./due { is_among }
import ./input_spec
import ./market { Market }
import ./price { FineUsd, Usd, micros_per_cent }
import ./timeline { Cut, drop_of }

// A contract, with its effective unit price as signed.
pub data Party { contract: Text, customer: Text, effective_price: FineUsd }

// The chain starts at the contract that was signed at `price_after`, and ends at the one that's
// cut.
pub data PriceCut {
  first_day: Date,
  last_day: Date,
  price_before: FineUsd,
  price_after: FineUsd,
  chain: List<Text>,
}

fn party(contract: Contract) -> Party {
  claim cut_spec.shows_party(result, contract)

  Party {
    contract: contract.terms.id,
    customer: contract.terms.customer,
    effective_price: contract.price.rounded(),
  }
}

fn price_cut(market: Market, holder: Contract, cut: Cut) -> PriceCut {
  claim copies_cut(result, market.contracts, holder, cut)

  PriceCut {
    first_day: cut.days.first_date(),
    last_day: cut.days.last_date(),
    price_before: cut.before.rounded(),
    price_after: cut.after.price.rounded(),
    chain: cut.after.chain.map(link => Text(market.contracts[link].terms.id)) + [holder.terms.id],
  }
}

fn total(amounts: [Usd]) -> Usd fails Refusal {
  spec cents = amounts.sum(amount => amount.units)
  claim if Int.min_value() <= cents <= Int.max_value() {
    succeeds and result.units == cents
  } else {
    fails :totals_too_large
  }

  Usd.units(Int.of(amounts.sum(amount => i128(amount.units))) else fail :totals_too_large)
}
