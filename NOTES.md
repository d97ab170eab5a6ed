# Notes

## Open questions about the spec
Each of these changes what's owed, and the legal team should confirm the answer that was chosen.

1. **Does a cut outlast the contract that caused it?** The spec limits refunds to the days when both
   contracts were in force, and is silent on future revenue. Here the same limit applies to both. A
   cut that's passed along a chain lasts while every contract in that chain is in force.
2. **What if an older contract already undercuts a promise?** That promise is taken to have been
   kept, so the new deal is charged only with the further drop, and nothing is refunded twice. Such
   earlier cuts are listed, without amounts, so that someone can check that they were honored.
3. **Is a refund worked out from invoices or from effective prices?** From effective prices, which
   spread free months and credits over the whole term. So a day in a free month earns a refund like
   any other, and early in a term a refund can exceed the cash that has been invoiced so far.
4. **Is a customer's own second contract "a comparable buyer"?** Here it isn't.

## Rules that must always hold
1. A deal triggers my clause only if it meets every one of my clause's tests.
2. Matching never raises my price.
3. Matching never takes a price below the lowest comparable one, even if promises form a circle.
4. When matching ends, no comparable buyer pays less than a customer who was promised the best price.
5. A refund covers only days on which both contracts were in force.
6. Every reduction comes with a true chain of promises that leads to it.
7. We never give back more than a contract is worth, or give the same money back twice.
