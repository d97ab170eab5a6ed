// `statement` says what to pay back to each customer, and when.
part of best_price

import ./invoicing
import ./payback { UnpaidInvoice }
import ./savings
import ./statement_spec

pub data Statement {
  as_of: Date,
  accounts: List<Account>,
  refund_now: Usd,
  due_later: Usd,  // rebates and closing refunds
  overpaid: Usd,
}

pub Statement is Json

// A contract that has a cut, or has been given something back.
pub data Account {
  holder: Party,
  cuts: List<PriceCut>,
  owed: Usd,  // over its whole term
  given_back: Usd,
  refund_now: Usd,
  invoices: List<UnpaidInvoice>,
  closing_refund: Usd,
  overpaid: Usd,
}

// Covers every product and every contract's whole term. A new deal is just one more of `contracts`.
// An invoice is paid if it starts by `paid_through`, which a contract needs if it has a cut and
// starts before `as_of`. So is one for $0 that starts before `as_of`, if every earlier invoice is.
pub fn statement(contracts: [Terms], as_of: Date) -> Statement fails Refusal {
  // Every account adds up, nothing goes back before that much has been invoiced, nothing is
  // refunded on a guess that an invoice was paid, and nothing is held back for ever.
  claim if succeeds {
    checked_contracts(contracts) returns checked and every account in result.accounts {
      any holder in checked {
        cut_spec.shows_party(account.holder, holder)
          and statement_spec.account_adds_up(account)
          and statement_spec.stays_within_invoices(account, holder)
          and statement_spec.refunds_on_no_guess(account, holder)
          and statement_spec.settles_any_lump_sum(account, holder)
          and statement_spec.settles_in_the_end(account, holder, as_of)
          and statement_spec.follows_the_rules(account, holder, checked, as_of)
      }
    }
  }

  // No account is missed, and none is listed twice.
  claim if succeeds {
    checked_contracts(contracts) returns checked
      and (every holder in checked {
        statement_spec.has_any_account_due(result.accounts, holder, checked)
      })
      and result.accounts.all_distinct(account => account.holder.contract)
      and statement_spec.totals_sum_the_accounts(result)
  }

  // No contract is paid twice, however its id is spelled.
  claim if succeeds { input_spec.ids_differ_as_names(contracts) }

  // No account rests on a guess or an unfilled list, and input is refused only for a fault that it
  // has.
  claim if succeeds {
    checked_contracts(contracts) returns checked and every holder in checked {
      statement_spec.has_attributes_for_clause(holder, checked)
        and not statement_spec.lacks_paid_through(holder, checked, as_of)
        and input_spec.has_no_unfilled_list(holder.terms)
    }
  }

  claim if fails refusal {
    input_spec.is_faulty(contracts, refusal)
      or (checked_contracts(contracts) returns checked
        and (statement_spec.names_attribute_missing_in_book(checked, refusal)
          or statement_spec.names_who_lacks_paid_through(refusal, checked, as_of)
          or input_spec.is_too_large(checked, refusal)))
  }

  book = checked_contracts(contracts)
  accounts = all_accounts(book, as_of)
  check_paid_through(book, accounts, as_of)
  proof accounts_make_a_statement(accounts, book, as_of)

  Statement {
    as_of,
    refund_now: total(accounts.map(account => account.refund_now)),
    due_later: total(accounts.map(due_later)),
    overpaid: total(accounts.map(account => account.overpaid)),
    accounts,
  }
}

// If an unpaid invoice were taken for paid, the rebate that it was sent with would be refunded too.
fn check_paid_through(book: [Contract], accounts: [Account], as_of: Date) fails Refusal {
  proved require ids_differ_as_written(book) and are_accounts_of(accounts, book, as_of)

  claim if fails refusal {
    statement_spec.names_who_lacks_paid_through(refusal, book, as_of)
  } else {
    every holder in book { not statement_spec.lacks_paid_through(holder, book, as_of) }
  }

  proof cuts_show_who_is_lowered(accounts, book, as_of)
  cut_ids = Set.of(accounts.filter_map(account => {
    if account.cuts.is_empty() { none } else { account.holder.contract }
  }))

  lacking = book.filter_map(holder => {
    terms = holder.terms
    if terms.paid_through is none and terms.start < as_of and cut_ids.has(terms.id) {
      Text(terms.id)
    } else {
      none
    }
  })

  if not lacking.is_empty() { fail :missing_paid_through(lacking.sorted()) }
}

fn all_accounts(book: [Contract], as_of: Date) -> List<Account> fails Refusal {
  proved require ids_differ_as_written(book)

  claim if succeeds { are_accounts_of(result, book, as_of) }

  claim if fails refusal {
    statement_spec.names_attribute_missing_in_book(book, refusal)
  }

  var accounts = List<Account>()
  by_product = book.group_by(contract => contract.profile.product)
  for product, same_product in by_product {
    invariant every account in accounts {
      any holder in book {
        is_account_of(account, holder, book, as_of) and not _rest.has(holder.profile.product)
      }
    }

    invariant every holder in book {
      _rest.has(holder.profile.product) or is_covered(holder, accounts, book)
    }

    invariant accounts.all_distinct(account => account.holder.contract)

    market = Market(same_product)
    prove is_market_of(product, book, market.contracts) and ids_differ_as_written(market.contracts)
    check_attributes(market.contracts)
    cuts = timeline.cuts_for_statement(market)
    found = accounts_in(market, cuts, as_of)
    proof accounts_are_right(found, book, product, market.contracts, cuts, as_of)
    proof no_account_is_missed(found, book, product, market.contracts, cuts, as_of)
    accounts += found
  }

  accounts.sort_by(account => account.holder.contract[..])
  accounts
}

fn accounts_in(market: Market, cuts: [List<Cut>], as_of: Date) -> List<Account> {
  proved require ids_differ_as_written(market.contracts) and are_all_cuts(market.contracts, cuts)

  claim reports_accounts(result, market.contracts, cuts, as_of)
  claim result.all_distinct(account => account.holder.contract)

  var accounts = List<Account>()
  for at, holder in market.contracts {
    invariant reports_accounts(accounts, market.contracts, cuts[..at], as_of)

    if not cuts[at].is_empty() or holder.given_back() > 0 {
      accounts.push(account_for(market, holder, cuts[at], as_of))
    }
  }

  accounts
}

fn account_for(market: Market, holder: Contract, cuts: [Cut], as_of: Date) -> Account {
  proved require savings.are_from_signed(holder, cuts)

  claim reports_account(result, market.contracts, holder, cuts, as_of)

  invoices = invoicing.invoices_for(holder)
  saved = savings.saved_until(holder, cuts, invoices.map(invoice => Int(invoice.days.end)))
  paid = invoicing.count_paid(holder, invoices, as_of)
  given_back = holder.given_back()
  plan = payback.plan(invoices, saved, paid, given_back, holder.terms.lump_sum)
  account = Account {
    holder: party(holder),
    cuts: cuts.map(cut => price_cut(market, holder, cut)),
    owed: plan.owed,
    given_back,
    refund_now: plan.refund_now,
    invoices: plan.invoices,
    closing_refund: plan.closing_refund,
    overpaid: plan.overpaid,
  }

  proof amounts_follow_the_rules(account, holder, cuts.map(drop_of), invoices, saved, paid, as_of)
  proof plan_keeps_payback_rules(account, holder, invoices, saved, paid, as_of)
  account
}

fn due_later(account: Account) -> Usd {
  claim result.units == statement_spec.due_later(account)

  account.invoices.sum(invoice => invoice.rebate) + account.closing_refund
}
