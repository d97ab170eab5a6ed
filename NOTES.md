# Notes

## Open questions about the spec
Each of these changes what's owed, and the legal team should confirm the answer that was chosen.

1. **Does a cut outlast the contract that caused it?** The spec limits refunds to the days when both
   contracts were in force, and is silent on future revenue. Here the same limit applies to both. A
   cut that's passed along a chain lasts while every contract in that chain is in force. So a
   one-month deal at $30 costs $300 against 10 seats at $60 for three years. If the cut lasted for
   the rest of the holder's term, it would cost $10,800.
2. **What if an older contract already undercuts a promise?** That promise is taken to have been
   kept, so the new deal is charged only with the further drop, and nothing is refunded twice. Such
   earlier cuts are listed, without amounts, so that someone can check that they were honored. If
   one wasn't, that money is owed too, and is in none of the totals.
3. **Is a refund worked out from invoices or from effective prices?** From effective prices, which
   spread free months and credits over the whole term. So a day in a free month earns a refund like
   any other, and early in a term a refund can exceed the cash that has been invoiced so far. With
   10 seats at $60 and three of twelve months free, a deal at $30 refunds $450 before anything has
   been paid. The alternative is to cap a refund at the cash, and count the rest as lost revenue.
4. **Is a customer's own second contract "a comparable buyer"?** Here it isn't. But its price
   can still come back to that customer's first contract, by way of another customer's clause.
5. **Can a refund cover days that haven't come yet?** The spec says days when both contracts "were"
   in force. Here `paid_through` alone decides. A customer who prepaid gets a refund now, even for a
   deal that starts after `as_of`, and past days that are unpaid count as future revenue lost. The
   alternative is to split at `as_of`, which moves money between the two totals but not their sum.
6. **How alike must two names be?** Here only case and stray spaces are ignored. So a deal for
   "Seat" triggers no promise on "Seats", and is reported as being for another product.
   The alternative is to supply lists of the known names, and refuse any other.

## Rules that must always hold
1. A deal triggers my clause only if it meets every one of my clause's tests.
2. Matching never raises my price.
3. Matching never takes a price below the lowest comparable one, even if promises form a circle.
4. When matching ends, no comparable buyer pays less than a customer who was promised the best price.
5. A refund covers only days on which both contracts were in force.
6. Every reduction comes with a true chain of promises that leads to it.
7. We never give back more than a contract is worth, or give the same money back twice.
8. Doubling a space in a customer, a product or a value, or swapping one kind of space with width
   for another, never changes an amount or who is triggered.
9. Names that differ in a letter or a digit, other than by its case, are never taken for the same.
10. No assessment rests on a `one_of` test with no values.

## Other rules
- All amounts are in one currency, and terms are whole months. There's no early termination.
- A month runs from the start's day of the month. One that starts on a day that a month lacks, such
  as the 31st, turns over on that month's last day. Its quantity is spread evenly over its own days.
- A reduction is rounded down to a cent, so that rounding never takes a price below the one matched.
  Its refund is rounded down too, and the rest is future revenue lost. Prices are shown to six
  places, and are exact in every calculation.
- A reduction is a run of days with the same two prices and the same chain.
- An equal price triggers nothing. A cut changes a contract's price, but not its volume, term or
  attributes, so it doesn't change who is comparable.
- The deal may have a clause of its own. A cut to its price is counted, and is passed on.
- Of equally low prices, the chain starts at the contract whose id sorts first, and is a shortest one
  from there. The order of the input never matters.
- Customers, products, attributes' values and a clause's `values` are compared ignoring case and
  surrounding spaces. Inside one, any run of spaces, tabs and line breaks counts as one space, and a
  space with no width (U+200B to U+200D, U+2060 and U+FEFF) counts as nothing. Ids and attributes'
  names are compared exactly.
- Earlier cuts are listed only for the deal's product, and for the days of the deal's term.
- The input is refused if ids repeat, or if a contract has no units, more free months than months,
  credits above its fees, fees above about $9 trillion, or a last day of 9999-12-31 or later.
- It's also refused if a contract lacks an attribute that a clause would read, since a guess could
  hide a refund. That's checked among the contracts for the deal's product that overlap its term.
- A blank among a clause's `values` is refused. So is a `one_of` with no values, in the deal or in
  any contract, whatever its product or dates.
