#!/bin/sh
# With just one promise to keep, time has to grow in step with the book. Each of these books takes
# a few seconds, and would take minutes if each contract were compared with every other.
set -eu

# Prints a deal at $50, one holder at $60 who has to match it, and 250,000 dearer contracts for
# PRODUCT that begin on START, each with these further FIELDS.
book() {
  awk -v product="$1" -v start="$2" -v fields="$3" '
    function contract(id, product, start, price, fields) {
      printf "{\"id\":\"%s\",\"customer\":\"%s\",\"product\":\"%s\",", id, id, product
      printf "\"start\":\"%s\",", start
      printf "\"ramp\":[{\"months\":12,\"quantity\":1,\"unit_price\":%d}]%s}", price, fields
    }
    BEGIN {
      printf "{\"as_of\":\"2027-04-01\",\"deal\":"
      contract("deal", "Seats", "2027-01-01", 50, "")
      printf ",\"contracts\":["
      contract("holder", "Seats", "2027-01-01", 60, ",\"clause\":{\"tests\":[]}")
      for (n = 0; n < 250000; n++) {
        printf ","
        contract("C" n, product, start, 70 + n % 30, fields)
      }
      print "]}"
    }'
}

expect_quick() {
  book "$@" > book.json
  timeout 60 "$PROGRAM" book.json > out || { echo "exit code $? for the book $*"; exit 1; }
  grep -qF 'As of 2027-04-01: refund $30.00, future revenue lost $90.00' out
}

expect_quick Seats 2027-01-01 ''

# A promise that the deal can't reach costs no more than a contract with none.
promise=',"clause":{"tests":[{"test":"same","attribute":"region"}]}'
expect_quick Storage 2027-01-01 "$promise"
expect_quick Seats 2020-01-01 "$promise"
