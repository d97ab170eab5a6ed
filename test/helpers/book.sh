# The scripts in test/ source this file, to write large inputs.

# Writes book.json, as of 2027-04-01, by the awk statements in $1. They call `contract` for each
# contract, and then `deal` if there's a deal. Both take a product, a start, a number of months, a
# price for one seat, and any further fields, each with a comma after it. The ids are C1, C2 and so
# on, and the deal's is C0. Each has its own customer, and its number as its attribute "n".
write_book() {
  awk '
    function terms(n, product, start, months, price, fields) {
      printf "{\"id\":\"C%d\",\"customer\":\"c%d\",\"product\":\"%s\",", n, n, product
      printf "\"attributes\":{\"n\":\"%d\"},\"start\":\"%s\",%s", n, start, fields
      printf "\"ramp\":[{\"months\":%d,\"quantity\":1,\"unit_price\":%d}]}", months, price
    }
    function contract(product, start, months, price, fields) {
      if (count++) printf ","
      terms(count, product, start, months, price, fields)
    }
    function deal(product, start, months, price, fields) {
      printf "],\"deal\":"
      terms(0, product, start, months, price, fields)
      has_deal = 1
    }
    function clause(tests) { return "\"clause\":{\"tests\":[" tests "]}," }
    function paid_through(day) { return "\"paid_through\":\"" day "\"," }

    # A different date for each k from 0 up, in order from 2027-01-01. There are 336 in each year.
    function nth_date(k) {
      return sprintf("%d-%02d-%02d", 2027 + int(k / 336), 1 + int(k / 28) % 12, 1 + k % 28)
    }

    BEGIN {
      printf "{\"as_of\":\"2027-04-01\",\"contracts\":["
      '"$1"'
      print has_deal ? "}" : "]}"
    }' > book.json
}
