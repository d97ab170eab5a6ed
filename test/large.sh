#!/bin/sh
# Runs the built program on a large book and on a long chain, whose answers are known.
set -eu
. "$(dirname "$0")/helpers/book.sh"

# Assesses a deal at $50 against $1 contracts. The first $2 are at $60 through 2027, and each has to
# match the one before, or the deal. The others cost more, and start on many different days, so that
# the market has to be settled again and again.
assess_chain() {
  write_book '
    for (n = 1; n <= '"$2"'; n++) {
      previous = "{\"test\":\"one_of\",\"attribute\":\"n\",\"values\":[\"" (n - 1) "\"]}"
      contract("Seats", "2027-01-01", 12, 60, clause(previous))
    }
    for (; n <= '"$1"'; n++) contract("Seats", nth_date(n % 336), 12, 70)
    deal("Seats", "2027-01-01", 12, 50)'
  "$PROGRAM" < book.json > out
}

# Each holder gets $10 a month: three months as a refund, and nine in the future.
assess_chain 20000 100
grep -qF 'As of 2027-04-01: refund $3,000.00, future revenue lost $9,000.00' out

assess_chain 1500 1000
grep -qF 'As of 2027-04-01: refund $30,000.00, future revenue lost $90,000.00' out
grep -q 'by C0 -> C1 -> .* -> C999 -> C1000$' out
