#!/bin/sh
# Runs the built program on a large book and on a long chain, whose answers are known.
set -eu

# Prints COUNT contracts for one seat at $60 through 2027, and a deal at $50. The first CLAUSES of
# them each have to match the one before, and the first has to match the deal. The others cost more,
# and start on many different days, so that the market has to be settled again and again.
book() {
  awk -v count="$1" -v clauses="$2" '
    function contract(n, start, price, clause) {
      printf "{\"id\":\"C%d\",\"customer\":\"c%d\",\"product\":\"Seats\",", n, n
      printf "\"attributes\":{\"n\":\"%d\"},\"start\":\"%s\",", n, start
      printf "\"ramp\":[{\"months\":12,\"quantity\":1,\"unit_price\":%d}]%s}", price, clause
    }
    BEGIN {
      printf "{\"as_of\":\"2027-04-01\",\"deal\":"
      contract(0, "2027-01-01", 50, "")
      printf ",\"contracts\":["
      for (n = 1; n <= count; n++) {
        if (n > 1) printf ","
        tests = "[{\"test\":\"one_of\",\"attribute\":\"n\",\"values\":[\"" (n - 1) "\"]}]"
        if (n <= clauses) contract(n, "2027-01-01", 60, ",\"clause\":{\"tests\":" tests "}")
        else contract(n, sprintf("2027-%02d-%02d", 1 + int(n / 28) % 12, 1 + n % 28), 70, "")
      }
      print "]}"
    }'
}

# Each holder gets $10 a month: three months as a refund, and nine in the future.
book 20000 100 | "$PROGRAM" > out
grep -qF 'As of 2027-04-01: refund $3,000.00, future revenue lost $9,000.00' out

book 1500 1000 | "$PROGRAM" > out
grep -qF 'As of 2027-04-01: refund $30,000.00, future revenue lost $90,000.00' out
grep -q 'by C0 -> C1 -> .* -> C999 -> C1000$' out
