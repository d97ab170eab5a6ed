# Notes

## Open questions about the spec
None.

## Rules that must always hold
1. A deal triggers my clause only if it meets every one of my clause's tests.
2. Matching never raises my price, or takes it below the lowest comparable one, even if promises
   form a circle. When it ends, no comparable buyer pays less than I do.
3. Every cut comes with a true chain of promises that leads to it. It covers only days on which
   every contract in that chain is in force, which limits lost revenue as well as refunds.
4. We never give back more than a contract is worth, or give the same money back twice.
5. Respelling a name by case, spaces or invisible characters, as "Names" below allows, never changes
   an amount or who is triggered, and never gets a repeated id accepted.
6. Names that differ in a letter or a digit, other than by its case, are never taken for the same.
7. No report rests on a `one_of` test with no values, or on a month with no units.
8. In every account, what's been given back, the refund now, the rebates and the closing refund add
   up to exactly what's owed plus what's overpaid.
9. No refund or rebate in a statement takes the total given back on a contract above what it has
   been invoiced by then, and no refund rests on a guess that an invoice was paid.
10. Neither money that's recorded as given back nor a lump sum ever changes a price, an assessment
    or another contract's account. A lump sum changes when its own customer is paid, and never what
    it's owed or overpaid.
11. Once a term has ended and every invoice above $0 is paid, nothing is due later.

## Other rules

### Prices and matching
- All amounts are in one currency, and terms are whole months. There's no early termination.
- A unit price has up to six places. Effective prices are shown to the nearest millionth, and are
  exact in every calculation.
- A month runs from the start's day of the month. One that starts on a day that a month lacks, such
  as the 31st, turns over on that month's last day. Its quantity is spread evenly over its own days.
- An equal price triggers nothing. A cut changes a contract's price, but not its volume, term or
  attributes, so it doesn't change who is comparable.
- A customer's own second contract isn't a comparable buyer. But its price can still come back to
  that customer's first contract, by way of another customer's clause.
- The deal may have a clause of its own. A cut to its price is counted, and is passed on.
- A `none_of` with no values excludes nobody.
- A cut is a run of days with the same two prices and the same chain.
- Of equally low prices, the chain starts at the contract whose id sorts first, and is a shortest
  one from there. The order of the input never changes a report.

### Names
- Customers, products, attributes' values and a clause's `values` are compared ignoring case and
  surrounding spaces. Inside one, any run of spaces, tabs and line breaks counts as one space, and
  an invisible character counts as nothing. Attributes' names are compared exactly.
- The invisible characters are the spaces with no width (U+200B to U+200D, U+2060 and U+FEFF), the
  soft hyphen (U+00AD), the direction marks (U+061C, U+200E, U+200F, U+202A to U+202E and U+2066 to
  U+2069) and the variation selectors (U+FE00 to U+FE0F). Any other character makes another name.
- A name that has only those and spaces is blank. A blank attribute counts as missing, and a blank
  id, customer, product or value in a clause is refused.
- Ids are compared as names to find a repeat, but are shown and sorted as they were written.
- "ß" is the same as "ss", and a ligature such as "ﬁ" is the same as its letters. Rule 6 counts
  those as differences of case, so "Weiß GmbH" and "Weiss GmbH" are one customer.

### Refusals
- The input is refused if ids repeat, or if a contract has an empty ramp, more free months than
  months, credits above its fees, fees above about $9 trillion, or a last day of 9999-12-31 or
  later. So is an `invoice_months` below 1, or a `lump_sum` that isn't `true` or `false`, even
  `null`, or a `given_back` that has a negative amount or part of a cent, or adds up to more than
  the fees after free months and credits.
- Those are checked in every contract, whatever its product or dates, and so is a `one_of` with no
  values. An assessment checks `invoice_months`, `given_back` and `lump_sum`, and then ignores them.
- An assessment looks for a missing attribute among the contracts for the deal's product that
  overlap its term, and a statement looks throughout the book.
- Input with several faults is refused for one of them. Once it has been read, the contracts are
  checked in order, with the deal last, each for a repeated id and then for faulty terms. A missing
  attribute comes after those, and then a missing `paid_through`, which names each such contract.
- If the command's output is a pipe that has closed, it ends quietly with 141.

### An assessment
- A deal is charged only with the further drop that it causes. Cuts that were due without it are
  listed with no amounts, so that someone can check that they were honored, and are in no total.
  They're listed only for the deal's product, and for the days of the deal's term.
- A promise that isn't triggered is listed with its reason. If that's another product, both are
  named as they were written, with the deal's first. A statement gives no such list.
- Prepaid days are refunded even if they haven't come, and past days that are unpaid count as future
  revenue lost.
- A reduction is rounded down to a cent, so that rounding never takes a price below the one matched.
  Its refund is rounded down too, and the rest is future revenue lost.

### A statement
- A contract is invoiced in advance, from its start, for `invoice_months` at a time, and the last
  invoice may cover fewer. An invoice is for its months at the ramp's prices, with free months at
  nothing. Credits come off the earliest invoices first, and take none below zero. The running total
  is rounded down to a cent, and each invoice is the increase in it.
- An invoice that counts as paid is paid in full. A first invoice for $0 counts once it has begun,
  even if `paid_through` is before the start.
- A cut that hasn't begun needs `paid_through` like any other. For a contract with no cut, that date
  decides only which of its invoices are listed.
- A contract has an account just if it has a cut, or has been given back more than $0. Accounts are
  in order of id. Cuts run from the signed price to the one that's due, in order of date.
- An account is owed the exact saving over its whole term, rounded down once to a cent. So it can be
  owed a few cents more than the sum of an assessment's reductions, which are each rounded.
- At each invoice it has earned the smaller of the saving through that invoice's last day, rounded
  down to a cent, and the sum of the invoices through that one.
- The refund now is what it has earned at its last paid invoice, less `given_back`. With `lump_sum`
  it's instead what's owed over the whole term, even for cuts that haven't begun, or the sum of the
  paid invoices if that's smaller, less `given_back`. It's never negative, and is $0 if no invoice
  is paid.
- Each unpaid invoice in turn gets a rebate of what's earned at it, less `given_back`, the refund
  now and earlier rebates. A rebate is never negative, or above its invoice. Every unpaid invoice is
  listed, even one for $0. Whatever is still owed after that is a closing refund.
- What's overpaid is never set against another contract.
