# Notes

## Open questions about the spec
None.

## Rules that must always hold
1. A deal triggers my clause only if it meets every one of my clause's tests.
2. Matching never raises my price.
3. Matching never takes a price below the lowest comparable one, even if promises form a circle.
4. When matching ends, no comparable buyer pays less than a customer who was promised the best
   price.
5. A refund covers only days on which both contracts were in force.
6. Every reduction comes with a true chain of promises that leads to it.
7. We never give back more than a contract is worth, or give the same money back twice.
8. Doubling a space in a customer, a product or a value, or swapping one kind of space with width
   for another, never changes an amount or who is triggered.
9. Names that differ in a letter or a digit, other than by its case, are never taken for the same.
10. No assessment or statement rests on a `one_of` test with no values.
11. In every account, what's been given back, the refund now, the rebates and the closing refund add
    up to exactly what's owed plus what's overpaid.
12. No refund or rebate in a statement takes the total given back on a contract above what it has
    been invoiced by then.
13. Recording money as given back never changes a price, an assessment or another contract's
    account.
14. A lump sum changes when a customer is paid, and never what it's owed or overpaid.
15. A lump sum never changes a price, an assessment or another contract's account.
16. A statement never refunds money on a guess that an invoice was paid.
17. A contract has units in every month that it's in force.
18. Adding an invisible character (README.md lists them) to a customer, a product or a value never
    changes an amount.
19. Respelling an id by case, spaces or invisible characters never gets a repeat accepted.
20. Once a term has ended and every invoice above $0 is paid, nothing is due later.

## Other rules
- A cut lasts only while every contract in its chain is in force. That limits future revenue lost as
  well as refunds.
- A deal is charged only with the further drop that it causes. Cuts that were due without it are
  listed with no amounts, so that someone can check that they were honored, and are in no total.
- An assessment's amounts go by effective prices, and not by invoices. So a day in a free month
  earns a refund like any other.
- A customer's own second contract isn't a comparable buyer. But its price can still come back to
  that customer's first contract, by way of another customer's clause.
- In an assessment, `paid_through` alone divides refunds from future revenue lost. Prepaid days are
  refunded even if they haven't come, and past days that are unpaid count as future revenue lost.
- Beyond case, spaces and the invisible characters, spelling is never guessed at, and there are no
  lists of known names.
- All amounts are in one currency, and terms are whole months. There's no early termination.
- A month runs from the start's day of the month. One that starts on a day that a month lacks, such
  as the 31st, turns over on that month's last day. Its quantity is spread evenly over its own days.
- A reduction is rounded down to a cent, so that rounding never takes a price below the one matched.
  Its refund is rounded down too, and the rest is future revenue lost. Prices are shown to six
  places, and are exact in every calculation.
- A reduction is a run of days with the same two prices and the same chain.
- An equal price triggers nothing. A cut changes a contract's price, but not its volume, term or
  attributes, so it doesn't change who is comparable.
- The deal may have a clause of its own. A cut to its price is counted, and is passed on.
- Of equally low prices, the chain starts at the contract whose id sorts first, and is a shortest
  one from there. The order of the input never matters.
- Customers, products, attributes' values and a clause's `values` are compared ignoring case and
  surrounding spaces. Inside one, any run of spaces, tabs and line breaks counts as one space, and
  an invisible character counts as nothing. Attributes' names are compared exactly.
- Ids are compared in that same way to find a repeat, but are shown and sorted as they were written.
- "ß" is the same as "ss", and a ligature such as "ﬁ" is the same as its letters. Rule 9 counts
  those as differences of case, so "Weiß GmbH" and "Weiss GmbH" are one customer.
- Earlier cuts are listed only for the deal's product, and for the days of the deal's term.
- The input is refused if ids repeat, or if a contract has an empty ramp, a step with a quantity of
  0, more free months than months, credits above its fees, fees above about $9 trillion, or a last
  day of 9999-12-31 or later. So is an `invoice_months` below 1, or a `given_back` that has a
  negative amount or part of a cent, or adds up to more than the fees, or a `lump_sum` that isn't
  `true` or `false`, even `null`.
- The fees that `given_back` can't exceed are those after free months and credits.
- It's also refused if a contract lacks an attribute that a clause would read, since a guess could
  hide a refund. An assessment checks that among the contracts for the deal's product that overlap
  its term, and a statement checks it throughout the book.
- A blank among a clause's `values` is refused. So is a `one_of` with no values, in the deal or in
  any contract, whatever its product or dates.

## Other rules of a statement
- It covers every product and every contract's whole term. A deal is just one more contract.
- A contract is invoiced in advance, from its start, for `invoice_months` at a time, and the last
  invoice may cover fewer. An invoice is for its months at the ramp's prices, with free months at
  nothing. Credits come off the earliest invoices first, and take none below zero. The running total
  is rounded down to a cent, and each invoice is the increase in it.
- An invoice counts as paid, in full, if its first day has been paid for. So does one for $0 that
  starts before `as_of`, if every earlier invoice counts as paid. That holds for a first invoice
  too, even if `paid_through` is before the start.
- It's refused if any contract has a cut, starts before `as_of` and has no `paid_through`, even if
  that cut hasn't begun. A contract with no cut still defaults to the day before `as_of`, which
  decides only which of its invoices are listed.
- A contract has an account if it has a cut, or has been given back more than $0. Accounts are in
  order of id. Cuts run from the signed effective price to the one that's due, in order of date.
- An account is owed the exact saving over its whole term, rounded down once to a cent. So it can be
  owed a few cents more than the sum of an assessment's reductions, which are each rounded.
- At each invoice it has earned the smaller of the saving through that invoice's last day, rounded
  down to a cent, and the sum of the invoices through that one.
- The refund now is what it has earned at its last paid invoice, less `given_back`. It's never
  negative, and is $0 if no invoice is paid.
- With `lump_sum`, the refund now is instead what's owed over the whole term, even for cuts that
  haven't begun, or the sum of the paid invoices if that's smaller (rule 12), less `given_back`.
  It too is never negative. Anything that's held back goes into the rebates and the closing refund
  below, and a later statement refunds it as soon as the paid invoices cover it.
- Each unpaid invoice in turn gets a rebate of what's earned at it, less `given_back`, the refund
  now and earlier rebates. A rebate is never negative, or above its invoice. Every unpaid invoice is
  listed, even one for $0.
- Whatever is still owed after that is a closing refund.
- What's been given back beyond what's owed is shown as overpaid. It's never charged back, or set
  against another contract.
