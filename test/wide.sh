#!/bin/sh
# With just one promise to keep, time has to grow in step with the book. Each of these books takes
# a few seconds, and would take minutes if each contract were compared with every other.
set -eu
. "$(dirname "$0")/helpers/book.sh"

# Assesses a deal at $50, one holder at $60 who has to match it, and 250,000 dearer contracts for
# the product $1 that begin on $2. Their further fields are the awk expression $3.
expect_quick() {
  write_book '
    contract("Seats", "2027-01-01", 12, 60, clause())
    for (n = 0; n < 250000; n++) contract("'"$1"'", "'"$2"'", 12, 70 + n % 30, '"$3"')
    deal("Seats", "2027-01-01", 12, 50)'
  timeout 60 "$PROGRAM" book.json > out || { echo "exit code $? for the book $*"; exit 1; }
  grep -qF 'As of 2027-04-01: refund $30.00, future revenue lost $90.00' out
}

expect_quick Seats 2027-01-01 '""'

# A promise that the deal can't reach costs no more than a contract with none.
promise='clause("{\"test\":\"same\",\"attribute\":\"region\"}")'
expect_quick Storage 2027-01-01 "$promise"
expect_quick Seats 2020-01-01 "$promise"
