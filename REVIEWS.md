# Reviews

## 2027-01-09, at 39d6901: no bug found

### What was tried
- 4,000 drawn books against a separate day-by-day model with exact fractions, through the built
  command. They had ties, circles, month ends, free months, credits, `paid_through`, `given_back`
  and lump sums. Both reports agreed on every cut, chain, kind of reason, invoice and amount, and
  didn't change when the contracts were shuffled.
- Odd input: extreme numbers and dates, parts of a cent, nulls, repeated and misspelled fields,
  unusual spaces and letters, and files that were cut short, doubled or not UTF-8. Nothing panicked,
  and faulty input was refused. Also a full disk, the command's own output as its input, and the
  library example in README.md.
- Size: each report took under 15 seconds for 100,000 contracts with 100 clauses, for 5,000 that all
  have clauses, and for a term of 95,000 months with 3,000 cuts.

### For the owner to decide
These are known gaps, or follow from the rules as written, but each can cost money with no warning.
Unless it says otherwise, each case is a statement as of 2027-04-01, and each contract is for 100
"Seats" for 12 months from 2027-01-01. A is at $60 and has a clause with no tests, and D is another
customer's, at $50.

1. **A rebate can be paid twice while its invoice is outstanding.** A has `invoice_months` 3.
   Finance refunds $3,000 and records it, and sends April's invoice with its $3,000 rebate.
   README.md says to record a rebate when its invoice is paid, so that isn't recorded yet. With no
   `paid_through`, a statement on 2027-04-02 takes the invoice as paid, and says to refund the same
   $3,000 now. With `paid_through` 2027-03-31 it rightly says $0. The same default lets a lump sum
   go out before any cash comes in: invoiced yearly, A gets $12,000 on 2027-01-02. Should a
   statement require `paid_through`, or a rebate be recorded when its invoice is sent?
2. **A lump sum often isn't one payment, in just the case that its ticket is for.** This is the open
   question in NOTES.md. With both contracts for 36 months, and A invoiced monthly with `lump_sum`,
   the ticket's rule gives $36,000 now. The program gives $18,000 now and 18 rebates, or on
   2027-01-09, $6,000 and 30 rebates. The statement doesn't say that a lump sum was held back.
   Should lump sums be exempt from rule 12, or else be marked as incomplete?
3. **A statement gives no sign of a misspelled name.** If D's product is "Seat", or "Seats" with an
   invisible soft hyphen (U+00AD) or direction mark (U+200E) from pasting, it says
   `Nothing is owed.`, and A misses $12,000. Only an assessment names the two products, and with a
   soft hyphen they can look alike. In the other direction, a D whose segment is "goverment" gets
   past `none_of` "government", and A is paid $12,000 that it isn't owed. Should a statement list
   the promises that have no cut, and should those invisible characters be ignored?
4. **Turkish capitals make another name.** If A's customer is "Işık" and D's is "IŞIK", they count
   as two customers, and A is paid $12,000 for matching its own contract. NOTES.md says that case is
   ignored, but pairing "I" with both "ı" and "i" would break rule 9. Should that be an exception?
5. **Dropping an ended contract from the book underpays.** Say D lasted six months, and A was given
   back $6,000 for it. E then pays $45 from July to December, so A is due $9,000 more. If D is no
   longer in the book, a statement on 2028-01-01 sets the $6,000 against E's cut, and refunds
   $3,000. Should README.md tell finance to keep every contract that overlaps one with an account?

## 2027-01-09, second review, at 34f6112: no bug found

### What was tried
- 500 drawn books through the built command, checking the reports against each other. Assessing
  deal after deal came to what a statement says is owed, to a cent for each reduction. Splitting
  ramps into single months, moving every date by 400 years and adding another product changed no
  account. The statement's text and JSON had the same amounts.
- Paying those books' statements in turn, with deals that arrive late, customers who pay late or
  early, and `lump_sum` switched on and off. Each contract got back just what it was owed.
- Malformed and repeated fields inside a clause's tests, values that are only invisible spaces,
  repeated attributes, a byte-order mark, control characters in names, tiny prices, the command's
  options, and saving and reading back the library's types as JSON.
- Size, with volume, term and long `none_of` tests. The slowest was 19 seconds, for 5,000 contracts
  that all have a clause for equal or smaller volumes. If all 5,000 have a band of 90% to 110%, the
  chains are long: a report took up to 7 seconds and 1.3 GB, and printed over 120 MB.

### For the owner to decide
These also follow from the rules as written. The cases start from the same A and D as above.

1. **A contract that's entered twice is paid twice.** A has `given_back` [3000], and a copy without
   it has the id "A " (with a trailing space). The statement says to refund that $3,000 again, and
   gives each copy an account of $12,000. Ids are compared exactly, so "a" isn't taken for a repeat
   either. Likewise, if the deal is already in the book as "d", its assessment says $0 and
   `No promise is triggered.` Should ids that differ only in case or spaces be refused?
2. **A closing refund can stay "due later" for ever.** A's ramp is 9 months at $60 and 3 at $0, and
   D is at $30. A pays its last real invoice, so `paid_through` is 2027-09-30. As of 2030-01-01, two
   years after the term, the statement still refunds $13,500 and holds back $4,500, behind three
   unpaid invoices for $0. With no `paid_through` it refunds all $18,000. Nothing says when a
   closing refund is to be paid. Should an invoice for $0 count as paid once it starts?
3. **Months with no units count as in force.** If D is one seat for one month, and then 11 months
   with a quantity of 0, A is owed $12,000, and not the $1,000 for that month. They lower the
   average volume too: with 6 months of 0 and then 6 of 200 seats, D passes a `volume` test with
   `max_percent` 100, and A is owed $12,000. Written as 200 seats from July, the same purchase
   triggers nothing. Should such months be refused, or left out?
4. **A free trial cuts prices to $0.** If D is one seat for one free month, A gets all of January's
   $6,000 back. It spreads even to a clause that's meant to exclude short deals: B, at $55 with a
   `term` test of `min_percent` 100, gets its whole $5,500 by D -> A -> B. Should README.md say
   whether trials belong in the book?
5. **Using `credits` for a refund changes prices.** If A's $3,000 refund is issued as a credit note,
   and entered in `credits` as well as `given_back`, it counts twice: A is owed $9,000, and not
   $12,000, with $3,000 of that already given. Credits also make A cheaper, which can trigger other
   clauses. Should README.md say that money returned under a clause never goes in `credits`?
6. **A placeholder gets past the check for missing attributes.** If D's region is "TBD", and A needs
   the same region, the statement says `Nothing is owed.` If D's segment is "N/A", it passes
   `none_of` "government", and A is owed $12,000. Should a book list each attribute's known values?
