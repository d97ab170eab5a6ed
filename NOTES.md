# Notes

## Open questions about the spec
1. **Is "ß" just another case of "ss"?** Here it is, as Unicode has it, so that "Weiß GmbH" and
   "WEISS GMBH" are one customer. But then so is "Weiss GmbH", which rule 9 could be read to forbid,
   and a deal with one would trigger no promise to the other. The same goes for ligatures, such as
   "ﬁ" and "fi". The alternative is to keep them apart, and then a name with "ß" no longer matches
   its own capitals.

## Rules that must always hold
1. A deal triggers my clause only if it meets every one of my clause's tests.
2. Matching never raises my price.
3. Matching never takes a price below the lowest comparable one, even if promises form a circle.
4. When matching ends, no comparable buyer pays less than a customer who was promised the best price.
5. A refund covers only days on which both contracts were in force.
6. Every reduction comes with a true chain of promises that leads to it.
7. We never give back more than a contract is worth, or give the same money back twice.
8. Doubling a space in a customer, a product or a value, or swapping one kind of space with width
   for another, never changes an amount or who is triggered.
9. Names that differ in a letter or a digit, other than by its case, are never taken for the same.
10. No assessment rests on a `one_of` test with no values.

## Other rules
- A cut lasts only while every contract in its chain is in force. That limits future revenue lost as
  well as refunds.
- A deal is charged only with the further drop that it causes. Cuts that were due without it are
  listed with no amounts, so that someone can check that they were honored, and are in no total.
- Amounts go by effective prices, and not by invoices. So a day in a free month earns a refund like
  any other.
- A customer's own second contract isn't a comparable buyer. But its price can still come back to
  that customer's first contract, by way of another customer's clause.
- `paid_through` alone divides refunds from future revenue lost. Prepaid days are refunded even if
  they haven't come, and past days that are unpaid count as future revenue lost.
- Beyond case and spaces, spelling is never guessed at, and there are no lists of known names.
- All amounts are in one currency, and terms are whole months. There's no early termination.
- A month runs from the start's day of the month. One that starts on a day that a month lacks, such
  as the 31st, turns over on that month's last day. Its quantity is spread evenly over its own days.
- A reduction is rounded down to a cent, so that rounding never takes a price below the one matched.
  Its refund is rounded down too, and the rest is future revenue lost. Prices are shown to six
  places, and are exact in every calculation.
- A reduction is a run of days with the same two prices and the same chain.
- An equal price triggers nothing. A cut changes a contract's price, but not its volume, term or
  attributes, so it doesn't change who is comparable.
- The deal may have a clause of its own. A cut to its price is counted, and is passed on.
- Of equally low prices, the chain starts at the contract whose id sorts first, and is a shortest one
  from there. The order of the input never matters.
- Customers, products, attributes' values and a clause's `values` are compared ignoring case and
  surrounding spaces. Inside one, any run of spaces, tabs and line breaks counts as one space, and a
  space with no width (U+200B to U+200D, U+2060 and U+FEFF) counts as nothing. Ids and attributes'
  names are compared exactly.
- Earlier cuts are listed only for the deal's product, and for the days of the deal's term.
- The input is refused if ids repeat, or if a contract has no units, more free months than months,
  credits above its fees, fees above about $9 trillion, or a last day of 9999-12-31 or later.
- It's also refused if a contract lacks an attribute that a clause would read, since a guess could
  hide a refund. That's checked among the contracts for the deal's product that overlap its term.
- A blank among a clause's `values` is refused. So is a `one_of` with no values, in the deal or in
  any contract, whatever its product or dates.
