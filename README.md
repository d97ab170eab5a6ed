# Best Customer Price Clause

A library, with a small command, that finds what a new deal costs when other customers were promised
that no comparable buyer would pay less. It reduces free months, credits and ramps to effective unit
prices, follows each price cut from clause to clause until nothing changes, and reports refunds,
future revenue lost and the chain behind each reduction.

There are two reports:
- Use an **assessment** to see what one deal costs, and whose promises it triggers. Don't pay from
  it. It gives earlier cuts no amounts, doesn't know what's been given back, and can refund cash
  that was never received.
- Use a **statement** to pay. It covers every contract's whole term, takes off what's been given
  back, and says what to refund now and what to take off each invoice that's still unpaid.

NOTES.md has the rules that the spec leaves unsaid, and starts with any question that's still open.

## The command

    stet build
    tmp/main examples/deal.json

```text
Deal DELTA-27 (Delta Freight), signed at $50.00
As of 2027-04-01: refund $7,400.00, future revenue lost $16,800.00
Prices are effective prices, for one unit for one month.

Triggered
  ACME-26 (Acme), signed at $58.00: refund $2,400.00, future revenue lost $10,800.00
    2027-02-01 to 2027-12-31: cut from $58.00 to $50.00, by DELTA-27 -> ACME-26
  BIRCH-26 (Birch Bank), signed at $55.00: refund $5,000.00, future revenue lost $6,000.00
    2027-02-01 to 2027-12-31: cut from $55.00 to $50.00, by DELTA-27 -> ACME-26 -> BIRCH-26

Not triggered
  CEDAR-27 (Cedar Health), signed at $65.00: the clause needs the same region
```

`--json` prints the same as JSON, as in [examples/assessment.json](examples/assessment.json). With
no file, it reads standard input. It exits with 1 for a mistake in the input, 2 for a wrong option
or a file that can't be read, and 3 if the report couldn't be written. A closed pipe ends it quietly
with 141.

### A statement
    tmp/main --statement examples/book.json

```text
Statement as of 2027-04-01: refund now $1,500.00, due later $9,000.00, overpaid $0.00
Prices are effective prices, for one unit for one month.

ACME-27 (Acme), signed at $60.00: owed $12,000.00, given back $1,500.00
  2027-01-01 to 2027-12-31: cut from $60.00 to $50.00, by DELTA-27 -> ACME-27
  refund now $1,500.00
  invoice 2027-04-01 to 2027-06-30: $18,000.00, rebate $3,000.00, to pay $15,000.00
  invoice 2027-07-01 to 2027-09-30: $18,000.00, rebate $3,000.00, to pay $15,000.00
  invoice 2027-10-01 to 2027-12-31: $18,000.00, rebate $3,000.00, to pay $15,000.00
```

A saving is paid back once that much has been invoiced: as a refund for the invoices that are paid,
and as a rebate on each later one. What no invoice has room for is a `closing refund`. If more has
been given back than is owed, the excess is shown as `overpaid`, and isn't charged back. With
`--json` it looks like [examples/statement.json](examples/statement.json).

An invoice for $0 also counts as paid if it starts before `as_of` and every earlier invoice counts
as paid. So a closing refund moves into the refund now as the last invoices begin, or are paid.

A statement doesn't guess what has been paid. It's refused if any contract has a cut, starts before
`as_of` and has no `paid_through`, and the message names each such contract. If nothing has been
paid, give a date before the start.

Add each refund to `given_back` when you pay it, and **each rebate when you move `paid_through` over
its invoice,** or the next statement will pay it again.

### A lump sum
If a contract has `"lump_sum": true`, its refund now is what it's owed over its whole term, even for
cuts that haven't begun, less `given_back`. Above, Acme would get $10,500.00 now, and its unpaid
invoices would be listed with no rebates. If a later deal adds to what it's owed, the next statement
refunds the difference.

**A lump sum never takes the total given back above the sum of the paid invoices,** since we'd be
returning cash that we haven't had. If those come to less than is owed, the rest is shown as rebates
and any closing refund, as usual, with no special mark. Each later statement refunds as much of it
as the paid invoices then cover. So to make just one payment, grant no rebates, and wait for a
statement that leaves nothing for later.

### The input
[examples/deal.json](examples/deal.json) is a whole input. It has `contracts`, the new `deal`, and
the date `as_of`. For a statement, `deal` is optional, and is just one more contract. The deal and
each contract have these fields, and unknown ones are refused.

| Field | Meaning |
|-|-|
| `id`, `customer`, `product` | A contract is for one product. Give each product of a larger order its own id. Two ids, including the deal's, are refused if they'd be the same as customers' names, such as "A", "A " and "a". |
| `start` | Its first day. It lasts as many months as its ramp has. |
| `ramp` | A list of steps, each with `months`, `quantity` and `unit_price`, in dollars for one unit for one month, to six places. A price may be 0, but a quantity may not. Enter only months that have units, as separate contracts if there's a gap. |
| `free_months` | Optional. This many months at the start of the ramp cost nothing. For free months elsewhere, use a step with a price of 0. |
| `credits` | Optional. A list of dollar amounts that come off the fees. |
| `attributes` | Optional. Whatever the clauses ask about, such as `{"region": "EMEA"}`. A blank value counts as missing. |
| `paid_through` | The last day that has been paid for. A statement needs it if the contract has a cut and starts before `as_of`. Otherwise it's optional, and by default is the day before `as_of`. In an assessment, a cut is a refund up to that day, and future revenue lost after it. In a statement, an invoice is paid if it starts by that day, and one for $0 may be paid without that. |
| `clause` | Optional. The promise, as `{"tests": [...]}`. |
| `invoice_months` | Optional. How many months are invoiced at a time, in advance. By default it's 1. |
| `given_back` | Optional. A list of dollar amounts already refunded or rebated under the clause. They change no price or invoice, and can't add up to more than the fees, after free months and credits. |
| `lump_sum` | Optional. `true` to take what's owed as one refund, and not as rebates. By default it's `false`, and `null` is refused. |

An assessment checks the last three, and otherwise ignores them.

The effective unit price is all the fees, less free months and credits, divided by all the
unit-months. A buyer is comparable if it's another customer, buys the same product, and meets every
one of the clause's tests:

| Test | The buyer's contract must have |
|-|-|
| `{"test": "same", "attribute": "region"}` | the same value as the clause's holder |
| `{"test": "one_of", "attribute": "region", "values": ["EMEA"]}` | one of these values. There has to be at least one. |
| `{"test": "none_of", "attribute": "segment", "values": ["government"]}` | none of these values. An empty list excludes nobody. |
| `{"test": "volume", "min_percent": 50, "max_percent": 100}` | an average monthly quantity in this range of the holder's. Both ends are included, and either may be left out. |
| `{"test": "term", "min_percent": 100}` | a number of months in such a range |

### Before you rely on a report
- **Early in a term, an assessment's refund can exceed the cash invoiced so far.** Its amounts go by
  effective prices, which spread free months and credits over the whole term. With 10 seats at $60
  and the first three of twelve months free, a deal at $30 refunds $450 for those three, before
  anything has been paid. A statement holds that back for the first invoice that can cover it.
- **Beyond case and spaces, names have to be spelled alike.** In a customer, a product or a value,
  spaces at either end are ignored, and any other run of them counts as one. But "Team Seat" and
  "TeamSeats" are other products than "Team Seats". There's no list of known names, so a misspelling
  or a placeholder such as "TBD" is taken at its word, and can hide a refund or invent one. Turkish
  dotted and dotless "i" get no special treatment, so "Işık" and "IŞIK" are two names.
- **A statement doesn't list promises with no cut,** so it gives no sign of a misspelling. An
  assessment lists them, and names both products as they were written, with the deal's first:
  `the deal is for another product ("Team Seat", not "Team Seats")`. In the library and in JSON, the
  reason `other_product` has them as `deal_product` and `holder_product`.
- **Only these invisible characters count as nothing:** spaces with no width (U+200B to U+200D,
  U+2060 and U+FEFF), the soft hyphen (U+00AD), direction marks (U+061C, U+200E, U+200F, U+202A to
  U+202E and U+2066 to U+2069) and variation selectors (U+FE00 to U+FE0F). A name that has only
  those and spaces is blank. Any other character makes another name, even if it can't be seen.
- **Keep an ended contract in the book** while any contract that it cut has an account. Otherwise
  what was given back for its cut is set against other cuts, or is shown as overpaid.
- **A free trial in the book counts like any other contract,** so it can cut prices to $0 for as
  long as it lasts.
- **Money returned under a clause goes in `given_back`, and never in `credits`,** even if it went
  back as a credit note. Credits lower the effective price, which changes what's owed.

## The library
The entry points are `assess` and `statement`, in the module src/best_price.stet. They use no files
and no clock. They return an `Assessment` and a `Statement`, which are what `--json` prints, or fail
with a `Refusal`, which has a `message()`. `statement` takes all the contracts in one list, with any
deal among them.

```stet
import time { Date }
import /src/best_price
import /src/clause { Clause }
import /src/contract { Terms }
import /src/pricing { Step }

fn main() {
  holder = Terms {
    id: "ACME-27",
    customer: "Acme",
    product: "Seats",
    start: Date { year: 2027, month: 1, day: 1 },
    ramp: [Step { months: 12, quantity: 100, unit_price: 60 }],
    paid_through: Date { year: 2027, month: 3, day: 31 },
    clause: Clause { tests: [] },
  }
  deal = Terms { ..holder, id: "DELTA-27", customer: "Delta", free_months: 2, clause: none }
  cost = best_price.assess([holder], deal, Date { year: 2027, month: 4, day: 1 })
  Console.print("{cost.refunds} now, {cost.future_revenue_lost} later")  // 3000.00 now, 9000.00 later

  due = best_price.statement([holder, deal], Date { year: 2027, month: 4, day: 1 })
  Console.print("{due.refund_now} now, {due.due_later} later")  // 3000.00 now, 9000.00 later
}
```

The rules for single values are in their types, so code that breaks one panics before it can call
either. For example, a step's `quantity` can't be 0, and a `one_of` test holds an `Allowed`, whose
`values` can't be empty. To check a list first, call `clause.SomeNames.of(list)`, which returns none
if it's empty.

## What's proved, and what's tested
The proofs are about what the library's `assess` and `statement` return or refuse, for every input.
They have two limits:
- **They take the input at its word.** "Paid" goes by `paid_through`. Without it, an assessment
  counts everything before `as_of` as paid, whether or not the cash has come in. "Given back" is
  just what's in `given_back`, so nothing stops a refund or rebate that isn't recorded there from
  being paid again. A contract that's left out of the input causes no cut.
- **Which spellings count as the same name is only tested,** as is which are blank. The tests try
  every kind of space, every invisible character above, and every letter and digit, inside a name.

Below, the price that a contract is *due* is what it should pay on a day, once every promise is
kept. A *true chain* starts at a contract that was signed at the new price, each contract after that
has to match the one before, and all of them are in force on every day of the cut.

Proved of both:
- **Prices.** A contract's effective price is exactly its ramp's fees, less free months and credits,
  over its unit-months. Prices are compared with no rounding, and shown to the nearest millionth.
- **Comparable buyers.** A buyer is comparable just when it's another customer for the same product
  and meets all of the clause's tests, each with the meaning in the table above.
- **Matching.** It always ends. The price that's due is never above the signed one, or above what a
  comparable buyer is due that day. It's never cut below the lowest of those.
- **Refusals.** Two ids that are the same as names are always refused, and so are faulty terms, such
  as credits above the fees. So is a missing or blank attribute that a clause would read, though an
  assessment looks for one only in contracts for the deal's product that overlap its term. Each such
  refusal names a contract that really has the fault, or both ids. The only other refusals are a
  statement's for `paid_through`, below, and one of totals that are too large, which takes fees of
  more than about $92 quadrillion.
- **Empty lists and months.** No answer rests on a `one_of` with no values, or on a step with no
  units. That's checked whenever one is read or built.

Proved of an assessment:
- **No cut is missed.** If the deal lowers the price that any contract is due on any day, a
  reduction covers that day.
- **Each reduction is owed.** On each of its days, it's from the price that's due without the deal
  to the lower one that's due with it, by a true chain that includes the deal.
- **Amounts.** A reduction's refund is the exact saving on its paid days, rounded down to a cent.
  The refund and the future revenue lost add up to the exact saving on all its days, also rounded
  down. The totals are the sums of their parts.
- **Never too much.** In one assessment, no contract is listed as triggered twice, and no day is in
  two of its reductions. No amount is negative, and no contract gets back more than its fees.
- **Earlier cuts.** Each is from the signed price to the one that's due without the deal, by a true
  chain, and none is missed for the deal's product and term.

Proved of a statement:
- **It adds up.** In every account, what's been given back, the refund now, the rebates and the
  closing refund come to exactly what's owed plus what's overpaid. None of them is negative, no
  rebate is above its invoice, and the totals are the sums of their parts.
- **Never ahead of the invoices.** No refund or rebate takes the total given back on a contract
  above what it has been invoiced by then, or above its fees. That includes a lump sum.
- **No guess at payments.** Money is refunded only on a contract that has a `paid_through`, and only
  against invoices that start by that day or are for $0. A book is always refused if a contract has
  a cut, starts before `as_of` and has none. The refusal for that names every such contract, and no
  other.
- **Nothing is held back for ever.** Once a term has ended and every invoice above $0 is paid,
  nothing is due later.
- **Lump sums.** If a contract takes one, and its paid invoices come to at least what it's owed,
  nothing is left for a rebate or a closing refund.
- **Accounts.** A contract has one account if it has a cut or has been given something back, and
  otherwise has none.
- **Cuts.** Each is from the signed price to the one that's due, by a true chain. They're in order
  of date, no day is in two, and no day on which a lower price is due is missed.
- **Invoices.** Just the unpaid ones are listed, each with the right days and amount.
- **Amounts.** What's owed is the exact saving over the whole term, rounded down once to a cent. The
  refund now, each rebate, the closing refund and what's overpaid are just what the rules in
  NOTES.md give.

To read the exact wording, see src/due.stet for the price that's due, src/assessment_spec.stet
for an assessment and src/statement_spec.stet for a statement. The proofs trust Stet's calendar and its big
integers.

Only tested, against examples and a separate model that goes day by day:
- that deal after deal, each assessed by its own call, never gives back more than a contract's fees
- which of several true chains is reported, that an earlier cut's chain leaves the deal out, that a
  cut isn't split needlessly, and the order of contracts in each list or refusal
- that no earlier cut is listed twice, or for days outside the deal's term
- which promises are listed as not triggered, with their reasons, the assessment's `deal`, and each
  report's `as_of`
- that recording money as given back changes no assessment, no cut and no other contract's account
- that a lump sum changes no assessment and no other contract's account, and in its own changes only
  the refund now, which it never lowers, the rebates and the closing refund
- that paying what each month's statement says ends by giving back just what's owed
- that an attribute which may be left out couldn't have changed the answer
- that doubling a space, or swapping one with width for another, changes no amount and nobody who
  is triggered
- that adding one of the invisible characters to a customer, a product or a value changes no amount
- that respelling an id by case, spaces or those characters never gets a repeat accepted

Only tested by examples: reading the input, which problem is named for faulty terms, the report, the
JSON and the exit codes.

It isn't proved that `assess` and `statement` never panic. Some of their indexes and sums, and that
the deal is among the contracts that are compared, are checked on every call.

An assessment's time grows with the contracts for the deal's product, times their clauses, times the
dates in the deal's term on which one starts or ends. With a three-year deal, 10,000 contracts with
100 clauses took 4 seconds, and 100,000 took a minute and 260 MB. With a clause in every one, 2,000
took 12 seconds.

A statement's grows in the same way, for every product and all of its dates. 10,000 contracts with
100 clauses took under 2 seconds if they started within six years, and up to 11 if they started over
27 years and all overlapped. 100,000 over six years took half a minute and 700 MB.
