# Notes

## Open questions about the spec
Each of these changes what's owed, and the legal team should confirm the answer that was chosen.

1. **Does a cut outlast the contract that caused it?** The spec limits refunds to the days when both
   contracts were in force, and is silent on future revenue. Here the same limit applies to both. A
   cut that's passed along a chain lasts while every contract in that chain is in force.
2. **What if an older contract already undercuts a promise?** That promise is taken to have been
   kept, so the new deal is charged only with the further drop, and nothing is refunded twice. Such
   earlier cuts are listed, without amounts, so that someone can check that they were honored.
3. **Is a refund worked out from invoices or from effective prices?** From effective prices, which
   spread free months and credits over the whole term. So a day in a free month earns a refund like
   any other, and early in a term a refund can exceed the cash that has been invoiced so far.
4. **Is a customer's own second contract "a comparable buyer"?** Here it isn't.

## Rules that must always hold
1. A deal triggers my clause only if it meets every one of my clause's tests.
2. Matching never raises my price.
3. Matching never takes a price below the lowest comparable one, even if promises form a circle.
4. When matching ends, no comparable buyer pays less than a customer who was promised the best price.
5. A refund covers only days on which both contracts were in force.
6. Every reduction comes with a true chain of promises that leads to it.
7. We never give back more than a contract is worth, or give the same money back twice.

## Other rules
- All amounts are in one currency, and terms are whole months. There's no early termination.
- A month runs from the start's day of the month. One that starts on a day that a month lacks, such
  as the 31st, turns over on that month's last day. Its quantity is spread evenly over its own days.
- A reduction is rounded down to a cent, so that rounding never takes a price below the one matched.
  Its refund is rounded down too, and the rest is future revenue lost. Prices are shown to six
  places, and are exact in every calculation.
- A reduction is a run of days with the same two prices and the same chain.
- An equal price triggers nothing. A cut changes a contract's price, but not its volume, term or
  attributes, so it doesn't change who is comparable.
- The deal may have a clause of its own. A cut to its price is counted, and is passed on.
- Of equally low prices, the chain starts at the contract whose id sorts first, and is a shortest one
  from there. The order of the input never matters.
- Customers, products and attributes' values are compared ignoring case and surrounding spaces, even
  those with no width. Ids and attributes' names are compared exactly.
- Earlier cuts are listed only for the deal's product, and for the days of the deal's term.
- The input is refused if ids repeat, or if a contract has no units, more free months than months,
  credits above its fees, fees above about $9 trillion, or a last day of 9999-12-31 or later.
- It's also refused if a contract lacks an attribute that a clause would read, since a guess could
  hide a refund. That's checked among the contracts for the deal's product that overlap its term.
  A blank value counts as a missing attribute, and a blank among a clause's `values` is refused.
