// Lemmas that carry what's proved of each product's accounts over to the whole statement.
part of best_price

// The market has just those contracts of the book that are for this product.
spec fn is_market_of(product: clause.Name, book: [Contract], contracts: [Contract]) -> Bool {
  (every each in contracts { is_among(book, each) and each.profile.product == product })
    and every each in book {
      if each.profile.product == product { is_among(contracts, each) }
    }
}

// These are the claims of `timeline.cuts_for_statement`.
spec fn are_all_cuts(contracts: [Contract], cuts: [List<Cut>]) -> Bool {
  cuts.size == contracts.size
    and every at, listed in cuts { timeline.are_whole_term_cuts(contracts, at, listed) }
}

spec fn needs_account(holder: Contract, cuts: [Cut]) -> Bool {
  not cuts.is_empty() or contract.cents_given_back(holder.terms) > 0
}

// There's an account for each contract that needs one, and for no other.
spec fn reports_accounts(
  accounts: [Account],
  contracts: [Contract],
  cuts: [List<Cut>],
  as_of: Date,
) -> Bool {
  cuts.size <= contracts.size
    and (every account in accounts {
      any at in 0..cuts.size {
        needs_account(contracts[at], cuts[at])
          and account.holder.contract == contracts[at].terms.id
          and reports_account(account, contracts, contracts[at], cuts[at], as_of)
      }
    })
    and every at, listed in cuts {
      not needs_account(contracts[at], listed) or any account in accounts {
        reports_account(account, contracts, contracts[at], listed, as_of)
      }
    }
}

spec fn is_account_of(account: Account, holder: Contract, book: [Contract], as_of: Date) -> Bool {
  cut_spec.shows_party(account.holder, holder)
    and keeps_payback_rules(account, holder, as_of)
    and statement_spec.follows_the_rules(account, holder, book, as_of)
}

spec fn is_covered(holder: Contract, accounts: [Account], book: [Contract]) -> Bool {
  statement_spec.has_attributes_for_clause(holder, book)
    and statement_spec.has_any_account_due(accounts, holder, book)
}

// Each account is right for one of the book's contracts, and none is missed or listed twice.
spec fn are_accounts_of(accounts: [Account], book: [Contract], as_of: Date) -> Bool {
  (every account in accounts {
    any holder in book { is_account_of(account, holder, book, as_of) }
  })
    and (every holder in book { is_covered(holder, accounts, book) })
    and accounts.all_distinct(account => account.holder.contract)
}

// Contracts for other products can't affect a price.
proof fn product_stands_for_book(
  book: [Contract],
  product: clause.Name,
  contracts: [Contract],
  at: Int,
  day: Int,
) {
  require is_market_of(product, book, contracts), 0 <= at < contracts.size

  claim due.are_alike(contracts, book, day, contracts[at])

  due.same_rivals_are_alike(contracts, book, day, contracts[at])
}

proof fn lowered_day_is_cut(
  book: [Contract],
  product: clause.Name,
  contracts: [Contract],
  at: Int,
  cuts: [Cut],
  day: Int,
) {
  require is_market_of(product, book, contracts), 0 <= at < contracts.size
  require timeline.are_whole_term_cuts(contracts, at, cuts),
    due.is_lowered([], book, day, contracts[at])

  claim any cut in cuts { cut.days.has(day) }

  product_stands_for_book(book, product, contracts, at, day)
  prove due.is_lowered([], contracts, day, contracts[at])
}

proof fn cuts_are_due(
  shown: [PriceCut],
  book: [Contract],
  product: clause.Name,
  contracts: [Contract],
  at: Int,
  cuts: [Cut],
) {
  require is_market_of(product, book, contracts), 0 <= at < contracts.size
  require timeline.are_whole_term_cuts(contracts, at, cuts), shown.size == cuts.size
  require every index, cut in cuts { copies_cut(shown[index], contracts, contracts[at], cut) }

  claim statement_spec.are_due(shown, contracts[at], cuts.map(drop_of), book)

  holder = contracts[at]
  prove every index, cut in cuts {
    cut_spec.shows_drop(shown[index], drop_of(cut))
      and cut_spec.is_true_chain(shown[index].chain, holder, drop_of(cut), book)
  } by {
    chain_is_true(shown[index], book, contracts, at, cut, holder.days)
  }

  prove every cut in cuts { due.is_due_on(contracts, cut.days, holder, cut.after.price) }
  prove every cut in cuts {
    every day in cut.days.first..cut.days.end { due.is_due(book, day, holder, cut.after.price) }
  } by {
    product_stands_for_book(book, product, contracts, at, day)
  }

  prove every day: Int {
    if due.is_lowered([], book, day, holder) {
      any drop in cuts.map(drop_of) { drop.days.has(day) }
    }
  } by {
    lowered_day_is_cut(book, product, contracts, at, cuts, day)
  }
}

proof fn accounts_are_right(
  accounts: [Account],
  book: [Contract],
  product: clause.Name,
  contracts: [Contract],
  cuts: [List<Cut>],
  as_of: Date,
) {
  require is_market_of(product, book, contracts), are_all_cuts(contracts, cuts)
  require reports_accounts(accounts, contracts, cuts, as_of)

  claim every account in accounts {
    any holder in book {
      is_account_of(account, holder, book, as_of) and holder.profile.product == product
    }
  }

  prove every account in accounts {
    every at, listed in cuts {
      if needs_account(contracts[at], listed)
          and reports_account(account, contracts, contracts[at], listed, as_of) {
        is_account_of(account, contracts[at], book, as_of)
      }
    }
  } by {
    cuts_are_due(account.cuts, book, product, contracts, at, listed)
  }
}

proof fn no_account_is_missed(
  accounts: [Account],
  book: [Contract],
  product: clause.Name,
  contracts: [Contract],
  cuts: [List<Cut>],
  as_of: Date,
) {
  require is_market_of(product, book, contracts), are_all_cuts(contracts, cuts)
  require reports_accounts(accounts, contracts, cuts, as_of)

  claim every holder in book {
    if holder.profile.product == product {
      statement_spec.has_any_account_due(accounts, holder, book)
    }
  }

  prove every at, holder in contracts {
    statement_spec.has_any_account_due(accounts, holder, book)
  } by {
    prove every day: Int {
      if due.is_lowered([], book, day, holder) { not cuts[at].is_empty() }
    } by {
      lowered_day_is_cut(book, product, contracts, at, cuts[at], day)
    }
  }
}

spec fn has_cut(holder: Contract, accounts: [Account]) -> Bool {
  any account in accounts {
    account.holder.contract == holder.terms.id and not account.cuts.is_empty()
  }
}

proof fn cut_means_lowered(account: Account, holder: Contract, book: [Contract], as_of: Date) {
  require statement_spec.follows_the_rules(account, holder, book, as_of)

  claim account.cuts.is_empty() == not statement_spec.is_ever_lowered(holder, book)

  prove every drops: statement_spec.Drops {
    if statement_spec.are_due(account.cuts, holder, drops.list, book)
        and not account.cuts.is_empty() {
      due.is_lowered([], book, drops.list[0].days.first, holder)
    }
  } by {
    first = drops.list[0]
    due.signed_is_due(first.days.first, holder)
    due.lowered_means_less_is_due([], book, first.days.first, holder, holder.price, first.after)
  }
}

proof fn cuts_show_who_is_lowered(accounts: [Account], book: [Contract], as_of: Date) {
  require ids_differ_as_written(book), are_accounts_of(accounts, book, as_of)

  claim every holder in book {
    has_cut(holder, accounts) == statement_spec.is_ever_lowered(holder, book)
  }

  prove every account in accounts {
    every holder in book {
      if account.holder.contract == holder.terms.id {
        account.cuts.is_empty() == not statement_spec.is_ever_lowered(holder, book)
      }
    }
  } by {
    cut_means_lowered(account, holder, book, as_of)
  }
}

// Without paid_through, either no invoice has begun, or there's no cut and so nothing to refund.
proof fn no_refund_is_a_guess(account: Account, holder: Contract, book: [Contract], as_of: Date) {
  require statement_spec.follows_the_rules(account, holder, book, as_of)
  require not statement_spec.lacks_paid_through(holder, book, as_of)

  claim statement_spec.refunds_on_no_guess(account, holder)

  cut_means_lowered(account, holder, book, as_of)
  prove if account.cuts.is_empty() { account.refund_now == 0 }
  prove if holder.terms.paid_through is none and as_of.day_number() <= holder.days.first {
    statement_spec.paid_count(account, holder) == 0
  } by {
    prove not statement_spec.counts_as_paid(holder, 0, as_of)
    prove statement_spec.lists_unpaid_invoices(account, holder, as_of)
  }
}

spec fn account_is_within_fees(account: Account, holder: Contract) -> Bool {
  account.holder.contract == holder.terms.id
    and 0 <= account.refund_now.units * micros_per_cent <= holder.price.micros
    and 0 <= statement_spec.due_later(account) * micros_per_cent <= holder.price.micros
    and 0 <= account.overpaid.units * micros_per_cent <= holder.price.micros
}

spec fn are_totals_within_fees(accounts: [Account], book: [Contract]) -> Bool {
  fees = input_spec.fees(book)
  0 <= accounts.sum(account => account.refund_now.units) * micros_per_cent <= fees
    and 0 <= accounts.sum(statement_spec.due_later) * micros_per_cent <= fees
    and 0 <= accounts.sum(account => account.overpaid.units) * micros_per_cent <= fees
}

// Each account is within the fees of a different contract.
proof fn account_totals_are_within_fees(accounts: [Account], book: [Contract]) {
  require accounts.all_distinct(account => account.holder.contract)
  require every account in accounts {
    any holder in book { account_is_within_fees(account, holder) }
  }

  claim are_totals_within_fees(accounts, book)

  if accounts.last() is some(last)
      and book.find_where(holder => account_is_within_fees(last, holder)) is some(at) {
    account_totals_are_within_fees(accounts[..accounts.size - 1], book.without(at))
  }
}

// What `statement` still needs of its accounts: no refund is a guess, and the totals are within the
// book's fees.
proof fn accounts_make_a_statement(accounts: [Account], book: [Contract], as_of: Date) {
  require are_accounts_of(accounts, book, as_of)
  require every holder in book { not statement_spec.lacks_paid_through(holder, book, as_of) }

  claim every account in accounts {
    every holder in book {
      if is_account_of(account, holder, book, as_of) {
        statement_spec.refunds_on_no_guess(account, holder)
      }
    }
  } by {
    no_refund_is_a_guess(account, holder, book, as_of)
  }

  claim are_totals_within_fees(accounts, book)

  prove every account in accounts {
    every holder in book {
      if is_account_of(account, holder, book, as_of) { account_is_within_fees(account, holder) }
    }
  }

  account_totals_are_within_fees(accounts, book)
}
