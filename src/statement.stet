// `statement` says what to pay back to each customer, and when.
part of best_price

import ./invoicing
import ./payable
import ./payback { Invoice }
import ./savings

pub data Statement {
  as_of: Date,
  accounts: List<Account>,
  refund_now: Usd,
  due_later: Usd,  // rebates and closing refunds
  overpaid: Usd,
}

pub Statement is Json

// A contract that has a cut, or has been given something back.
pub data Account {
  holder: Party,
  cuts: List<PriceCut>,
  owed: Usd,  // over its whole term
  given_back: Usd,
  refund_now: Usd,
  invoices: List<Invoice>,  // those that are unpaid
  closing_refund: Usd,
  overpaid: Usd,
}

// Covers every product and every contract's whole term. A new deal is just one more of `contracts`.
// An invoice is paid if its first day has been paid for, as by default those before `as_of` are.
pub fn statement(contracts: [Terms], as_of: Date) -> Statement fails Refusal {
  book = checked_contracts(contracts)
  var accounts = List<Account>()
  for _, same_product in book.group_by(contract => contract.profile.product) {
    market = Market(same_product)
    check_attributes(market.contracts)
    accounts += accounts_in(market, as_of)
  }

  accounts.sort_by(account => account.holder.contract[..])
  Statement {
    as_of,
    refund_now: total(accounts.map(account => account.refund_now)),
    due_later: total(accounts.map(due_later)),
    overpaid: total(accounts.map(account => account.overpaid)),
    accounts,
  }
}

fn accounts_in(market: Market, as_of: Date) -> List<Account> {
  var accounts = List<Account>()
  for at, cuts in timeline.whole_term_cuts(market) {
    holder = market.contracts[at]
    if not cuts.is_empty() or holder.given_back() > 0 {
      accounts.push(account_for(market, holder, cuts, as_of))
    }
  }

  accounts
}

fn account_for(market: Market, holder: Contract, cuts: [Cut], as_of: Date) -> Account {
  proved require savings.are_from_signed(holder, cuts)

  claim reports_account(result, market.contracts, holder, cuts, as_of)

  bills = invoicing.bills(holder)
  saved = savings.saved_until(holder, cuts, bills.map(bill => Int(bill.days.end)))

  // Paid days are the earliest ones, so an invoice with any has had its first day paid for.
  paid = bills.partition_point(bill => holder.paid_days(bill.days, as_of) is not none)
  given_back = holder.given_back()
  plan = payback.plan(bills, saved, paid, given_back)
  account = Account {
    holder: party(holder),
    cuts: cuts.map(cut => price_cut(market, holder, cut)),
    owed: plan.owed,
    given_back,
    refund_now: plan.refund_now,
    invoices: plan.invoices,
    closing_refund: plan.closing_refund,
    overpaid: plan.overpaid,
  }

  proof unpaid_are_listed(account, holder, bills, saved, paid, as_of)
  proof amounts_follow_the_rules(account, holder, cuts.map(drop_of), bills, saved, paid)
  proof payback_is_safe(account, holder, bills, saved, paid)
  account
}

fn due_later(account: Account) -> Usd {
  account.invoices.sum(invoice => invoice.rebate) + account.closing_refund
}
