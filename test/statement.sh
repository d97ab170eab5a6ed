#!/bin/sh
# Runs the built program's statement on large books whose answers are known. Each takes seconds.
set -eu
. "$(dirname "$0")/helpers/book.sh"

expect_totals() {
  timeout 60 "$PROGRAM" --statement book.json > out || { echo "exit code $? for $1"; exit 1; }
  totals=$(head -n 1 out)
  [ "$totals" = "Statement as of 2027-04-01: $1" ] || { echo "expected $1, not $totals"; exit 1; }
}

# 10,000 contracts overlap, and nearly all start on different days. Each of 100 holders saves $10 a
# month for 60 years, of which three months have been paid for.
write_book '
  holder = clause() paid_through("2027-03-31")
  for (n = 0; n < 100; n++) contract("Seats", "2027-01-01", 720, 60, holder)
  contract("Seats", "2027-01-01", 720, 50)
  for (n = 0; n < 9899; n++) contract("Seats", nth_date(n), 360, 51 + n % 30)'
expect_totals 'refund now $3,000.00, due later $717,000.00, overpaid $0.00'

# Time has to grow in step with a contract's invoices, and with the number of products.
write_book '
  contract("Seats", "2027-01-01", 95000, 60, clause() paid_through("2027-03-31"))
  contract("Seats", "2027-01-01", 95000, 50)'
expect_totals 'refund now $30.00, due later $949,970.00, overpaid $0.00'

# Of two lump sums of $950,000, one is prepaid, and the other stops at its three paid invoices.
write_book '
  lump_sum = clause() "\"lump_sum\":true,"
  contract("Seats", "2027-01-01", 95000, 60, lump_sum paid_through("9999-01-01"))
  contract("Seats", "2027-01-01", 95000, 60, lump_sum paid_through("2027-03-31"))
  contract("Seats", "2027-01-01", 95000, 50)'
expect_totals 'refund now $950,180.00, due later $949,820.00, overpaid $0.00'

# Nothing has been paid, but 24,000 invoices for $0 have begun, so only the last one is listed.
write_book '
  unpaid = clause() paid_through("0001-01-01") "\"free_months\":24000,"
  contract("Seats", "0027-04-01", 24001, 60, unpaid)
  contract("Seats", "0027-04-01", 24001, 0)'
expect_totals 'refund now $0.00, due later $60.00, overpaid $0.00'
[ "$(grep -c '^  invoice' out)" = 1 ] || { echo "expected one invoice to be listed"; exit 1; }

write_book '
  for (n = 0; n < 50000; n++) {
    contract("P" n, "2027-01-01", 4, 60, clause() paid_through("2027-03-31"))
    contract("P" n, "2027-01-01", 4, 50)
  }'
expect_totals 'refund now $1,500,000.00, due later $500,000.00, overpaid $0.00'

# However many contracts lack paid_through, the refusal names them all.
write_book '
  for (n = 0; n < 50000; n++) {
    contract("P" n, "2027-01-01", 4, 60, clause())
    contract("P" n, "2027-01-01", 4, 50)
  }'
code=0
timeout 60 "$PROGRAM" --statement book.json > out 2> err || code=$?
named=$(tr ' ' '\n' < err | grep -c '^C[0-9]')
[ "$code" = 1 ] && [ ! -s out ] || { echo "expected a refusal, not exit code $code"; exit 1; }
[ "$named" = 50000 ] || { echo "expected 50000 ids, not $named"; exit 1; }
