# Reviews

## 2027-01-09, at 39d6901: no bug found

### What was tried
- 4,000 drawn books against a separate day-by-day model with exact fractions, through the built
  command. They had ties, circles, month ends, free months, credits, `paid_through`, `given_back`
  and lump sums. Both reports agreed on every cut, chain, kind of reason, invoice and amount, and
  didn't change when the contracts were shuffled.
- Odd input: extreme numbers and dates, parts of a cent, nulls, repeated and misspelled fields,
  unusual spaces and letters, and files that were cut short, doubled or not UTF-8. Nothing panicked,
  and faulty input was refused. Also a full disk, the command's own output as its input, and the
  library example in README.md.
- Size: each report took under 15 seconds for 100,000 contracts with 100 clauses, for 5,000 that all
  have clauses, and for a term of 95,000 months with 3,000 cuts.

### For the owner to decide
These are known gaps, or follow from the rules as written, but each can cost money with no warning.
Unless it says otherwise, each case is a statement as of 2027-04-01, and each contract is for 100
"Seats" for 12 months from 2027-01-01. A is at $60 and has a clause with no tests, and D is another
customer's, at $50.

1. **A rebate can be paid twice while its invoice is outstanding.** A has `invoice_months` 3.
   Finance refunds $3,000 and records it, and sends April's invoice with its $3,000 rebate.
   README.md says to record a rebate when its invoice is paid, so that isn't recorded yet. With no
   `paid_through`, a statement on 2027-04-02 takes the invoice as paid, and says to refund the same
   $3,000 now. With `paid_through` 2027-03-31 it rightly says $0. The same default lets a lump sum
   go out before any cash comes in: invoiced yearly, A gets $12,000 on 2027-01-02. Should a
   statement require `paid_through`, or a rebate be recorded when its invoice is sent?
2. **A lump sum often isn't one payment, in just the case that its ticket is for.** This is the open
   question in NOTES.md. With both contracts for 36 months, and A invoiced monthly with `lump_sum`,
   the ticket's rule gives $36,000 now. The program gives $18,000 now and 18 rebates, or on
   2027-01-09, $6,000 and 30 rebates. The statement doesn't say that a lump sum was held back.
   Should lump sums be exempt from rule 12, or else be marked as incomplete?
3. **A statement gives no sign of a misspelled name.** If D's product is "Seat", or "Seats" with an
   invisible soft hyphen (U+00AD) or direction mark (U+200E) from pasting, it says
   `Nothing is owed.`, and A misses $12,000. Only an assessment names the two products, and with a
   soft hyphen they can look alike. In the other direction, a D whose segment is "goverment" gets
   past `none_of` "government", and A is paid $12,000 that it isn't owed. Should a statement list
   the promises that have no cut, and should those invisible characters be ignored?
4. **Turkish capitals make another name.** If A's customer is "Işık" and D's is "IŞIK", they count
   as two customers, and A is paid $12,000 for matching its own contract. NOTES.md says that case is
   ignored, but pairing "I" with both "ı" and "i" would break rule 9. Should that be an exception?
5. **Dropping an ended contract from the book underpays.** Say D lasted six months, and A was given
   back $6,000 for it. E then pays $45 from July to December, so A is due $9,000 more. If D is no
   longer in the book, a statement on 2028-01-01 sets the $6,000 against E's cut, and refunds
   $3,000. Should README.md tell finance to keep every contract that overlaps one with an account?
