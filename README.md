# Best Customer Price Clause

Some customers have been promised that no comparable buyer will pay less than they do. This library,
with its small command, finds what a new deal costs under those promises. It reduces each contract
to one effective unit price, follows each price cut from clause to clause until nothing changes, and
reports the money and the chain of promises behind each cut.

It makes two reports. An **assessment** says what one deal costs, and whose promises it triggers. A
**statement** says what to pay back on every contract, and when.

## An example
This input is [examples/chain.json](examples/chain.json). Delta's two free months bring its price
down to $50. Acme was promised a match with any buyer, and Birch with any that buys no more seats.

```json
{
  "as_of": "2027-04-01",
  "deal": {
    "id": "DELTA-27", "customer": "Delta Freight", "product": "Seats", "start": "2027-01-01",
    "ramp": [{"months": 12, "quantity": 100, "unit_price": 60}], "free_months": 2
  },
  "contracts": [
    {
      "id": "ACME-27", "customer": "Acme", "product": "Seats", "start": "2027-01-01",
      "ramp": [{"months": 12, "quantity": 50, "unit_price": 60}],
      "invoice_months": 6, "paid_through": "2027-06-30",
      "clause": {"tests": []}
    },
    {
      "id": "BIRCH-27", "customer": "Birch Bank", "product": "Seats", "start": "2027-01-01",
      "ramp": [{"months": 12, "quantity": 80, "unit_price": 55}],
      "invoice_months": 12, "paid_through": "2027-12-31",
      "clause": {"tests": [{"test": "volume", "max_percent": 100}]}
    }
  ]
}
```

Build the command, and assess the deal:

    stet build
    tmp/main examples/chain.json

```text
Deal DELTA-27 (Delta Freight), signed at $50.00
As of 2027-04-01: refund $6,300.00, future revenue lost $1,500.00
Prices are effective prices, for one unit for one month.

Triggered
  ACME-27 (Acme), signed at $60.00: refund $1,500.00, future revenue lost $1,500.00
    2027-01-01 to 2027-12-31: cut from $55.00 to $50.00, by DELTA-27 -> ACME-27
  BIRCH-27 (Birch Bank), signed at $55.00: refund $4,800.00, future revenue lost $0.00
    2027-01-01 to 2027-12-31: cut from $55.00 to $50.00, by DELTA-27 -> ACME-27 -> BIRCH-27

Already due without this deal, and not counted above
  ACME-27 (Acme), signed at $60.00: 2027-01-01 to 2027-12-31: cut from $60.00 to $55.00, by BIRCH-27 -> ACME-27
```

Delta buys too many seats for Birch's clause, but its price reaches Birch by way of Acme. Acme was
already due Birch's $55, so the deal is charged only with the drop from there.

To see what to pay, ask for a statement:

    tmp/main --statement examples/chain.json

```text
Statement as of 2027-04-01: refund now $7,800.00, due later $3,000.00, overpaid $0.00
Prices are effective prices, for one unit for one month.

ACME-27 (Acme), signed at $60.00: owed $6,000.00, given back $0.00
  2027-01-01 to 2027-12-31: cut from $60.00 to $50.00, by DELTA-27 -> ACME-27
  refund now $3,000.00
  invoice 2027-07-01 to 2027-12-31: $18,000.00, rebate $3,000.00, to pay $15,000.00

BIRCH-27 (Birch Bank), signed at $55.00: owed $4,800.00, given back $0.00
  2027-01-01 to 2027-12-31: cut from $55.00 to $50.00, by DELTA-27 -> ACME-27 -> BIRCH-27
  refund now $4,800.00
```

A saving goes back once that much has been invoiced. It's a refund for the invoices that are paid,
and a rebate on each later one. What no invoice has room for is shown as a `closing refund`. What's
been given back beyond what's owed is shown as `overpaid`, and isn't charged back.

With `--json`, the command prints JSON like [examples/assessment.json](examples/assessment.json) or
[examples/statement.json](examples/statement.json). With no file, it reads standard input. It exits
with 1 for a mistake in the input, 2 for a wrong option or a file that can't be read, and 3 if the
report couldn't be written.

## The input
The input has the date `as_of`, the existing `contracts` and the new `deal`. In a statement the deal
is optional, and is just one more contract. Each contract has these fields, of which the first five
are required. An unknown field is refused.

| Field | Meaning |
|-|-|
| `id`, `customer`, `product` | A contract is for one product, so give each product of a larger order its own id. |
| `start` | This is its first day. It lasts as many months as its ramp has. |
| `ramp` | Each step has `months`, a `quantity` of at least 1, and a `unit_price` in dollars for one unit for one month. Enter a purchase with a gap as separate contracts. |
| `free_months` | This many months at the start cost nothing. For later ones, use a step with a price of 0. |
| `credits` | These dollar amounts come off the fees. |
| `attributes` | These are what the clauses ask about, such as `{"region": "EMEA"}`. |
| `clause` | This is the promise, with the `tests` below. |
| `invoice_months` | This many months are invoiced at a time, in advance. The default is 1. |
| `paid_through` | This is the last day that has been paid for. See [What has been paid](#what-has-been-paid). |
| `given_back` | These dollar amounts have already been refunded or rebated under the clause. |
| `lump_sum` | If it's `true`, a statement refunds what's owed for the whole term at once, in place of rebates. |

The effective unit price is all the fees, less free months and credits, divided by all the
unit-months. A buyer is comparable if it's another customer, buys the same product, and meets every
one of the clause's tests.

| Test | The buyer's contract must have |
|-|-|
| `{"test": "same", "attribute": "region"}` | the same value as the clause's holder. |
| `{"test": "one_of", "attribute": "region", "values": ["EMEA"]}` | one of these values. |
| `{"test": "none_of", "attribute": "segment", "values": ["government"]}` | none of these values. |
| `{"test": "volume", "min_percent": 50, "max_percent": 100}` | an average monthly quantity in this range of the holder's. Both ends are included, and either may be left out. |
| `{"test": "term", "min_percent": 100}` | a number of months in such a range. |

### What has been paid
In an assessment, a cut is a refund up to `paid_through`, and is future revenue lost after it. In a
statement, an invoice is paid if it starts by that day. So is one for $0 that starts before `as_of`,
if the earlier ones are paid.

A statement doesn't guess at payments. It's refused if a contract has a cut, starts before `as_of`
and has no `paid_through`. If nothing has been paid, give a date before the start. Wherever the
field may be left out, it defaults to the day before `as_of`, whether or not the cash has come in.

## Mistakes that can cost you money
- **Don't pay from an assessment.** It gives earlier cuts no amounts, and ignores what's been given
  back. It also spreads free months and credits over the whole term, so it can refund cash that was
  never received.
- **Record what you give back, or the next statement will pay it again.** Add each refund to
  `given_back` when you pay it, and each rebate when you move `paid_through` over its invoice.
- **Never enter that money in `credits`,** even if it went back as a credit note. Credits lower the
  effective price, which changes what's owed.
- **Spell each name the same way everywhere.** Case, extra spaces and some invisible characters are
  ignored, but "Team Seat" is another product than "Team Seats", and the Turkish "Işık" isn't
  "IŞIK". A misspelling, another unseen character or a placeholder such as "TBD" can hide a refund
  or invent one. A statement gives no sign of that, so read an assessment's "Not triggered" list.
- **Keep an ended contract in the input** while any contract that it cut has an account. Otherwise
  what was given back for its cut is set against other cuts, or is shown as overpaid.
- **A free trial counts like any other contract,** so it can cut prices to $0 for as long as it
  lasts.
- **A lump sum stops at the sum of the paid invoices.** The rest is shown as rebates and any closing
  refund, with no special mark, and a later statement refunds it once the paid invoices cover it. To
  make just one payment, grant no rebates, and wait for a statement that leaves nothing for later.

[NOTES.md](NOTES.md) has the finer rules, such as those for rounding, names and refusals.

## The library
The module src/best_price.stet has `assess` and `statement`, which use no files and no clock. Each
returns what `--json` prints, or fails with a `Refusal`, which has a `message()`.

```stet
import time { Date }
import /src/best_price
import /src/clause { Clause }
import /src/contract { Terms }
import /src/pricing { Step }

fn main() {
  holder = Terms {
    id: "ACME-27",
    customer: "Acme",
    product: "Seats",
    start: Date { year: 2027, month: 1, day: 1 },
    ramp: [Step { months: 12, quantity: 100, unit_price: 60 }],
    paid_through: Date { year: 2027, month: 3, day: 31 },
    clause: Clause { tests: [] },
  }
  deal = Terms { ..holder, id: "DELTA-27", customer: "Delta", free_months: 2, clause: none }
  cost = best_price.assess([holder], deal, Date { year: 2027, month: 4, day: 1 })
  Console.print("{cost.refunds} now, {cost.future_revenue_lost} later")  // 3000.00 now, 9000.00 later

  due = best_price.statement([holder, deal], Date { year: 2027, month: 4, day: 1 })
  Console.print("{due.refund_now} now, {due.due_later} later")  // 3000.00 now, 9000.00 later
}
```

The rules for single values are in their types, so code that builds a step with no units, or a
`one_of` with no values, panics before it can call either.

## What's proved, and what's only tested
The proofs are about what `assess` and `statement` return or refuse, for every input. They take that
input at its word, and trust Stet's calendar and its big integers. These things are proved:

- **Prices and comparable buyers** are exactly as defined above, and prices are compared with no
  rounding.
- **Matching** always ends. The price that's due is never above the signed one, or above what a
  comparable buyer is due that day, and it's never cut below the lowest of those.
- **Each cut is owed.** It's to the price that's due, by a chain of promises that are all in force
  on each of its days.
- **No cut is missed.** An assessment has every drop that the deal causes, and every earlier cut for
  the deal's product and term. A statement has every cut. No day is paid twice in one report.
- **The amounts** are the exact savings, rounded down, and are divided into refunds and the rest by
  the rules here and in NOTES.md. The totals are the sums of their parts, nothing is negative, and
  no contract gets back more than its fees in one report.
- **A statement's accounts add up.** Each contract that has a cut or has been given something back
  has one, which lists just its unpaid invoices.
- **Money goes back at the right time.** A statement doesn't pay ahead of the invoices, or refund on
  a guess that one was paid. A lump sum that the paid invoices cover leaves nothing for later, and
  nor does a term that has ended and is paid up.
- **Refusals are right.** A repeated id, faulty terms, a statement's missing `paid_through`, and a
  missing attribute that a clause would read in that report are always refused. The contracts that
  are named really have that fault. The only other refusal takes fees above about $92 quadrillion.

The exact wording is in src/due.stet and the files src/*_spec.stet. These things are only tested, by
examples, by drawn books (src/drawn/) and against a separate model that goes day by day
(src/model/):

- The tests check which spellings count as the same name or as blank, and that respelling a name
  changes no amount and gets no repeat accepted.
- They check which of several chains is reported, where a cut is split, the order of each list, and
  which promises are listed as not triggered, and why. They also check that an earlier cut is listed
  once, within the deal's term, by a chain that leaves the deal out.
- They check that deal after deal never gives back more than a contract's fees, and that paying each
  month's statement gives back just what's owed.
- They check that `given_back` and `lump_sum` change no assessment, cut or other account, that a
  lump sum never delays a payment, and that an attribute which may be left out couldn't have
  mattered.
- They check that a report repeats its `as_of` and its deal correctly.
- Examples alone check reading the input, which fault is named, the reports' text and JSON, and the
  exit codes.

It isn't proved that the library never panics. Some indexes and sums are checked on every call, as
are the rules for single values.

To run all the checks, use `stet prove --thorough` and `stet test --thorough --scripts`.

## Speed
For each product, the time grows with its contracts, times their clauses, times the dates on which
one starts or ends. A book of 10,000 contracts with 100 clauses takes seconds, and one of 100,000
can take a minute and 700 MB.
