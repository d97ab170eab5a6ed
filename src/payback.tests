import ./days { Days }

// Describes the plan for invoices of these amounts, as the refund now, the rebates, the closing
// refund and what's overpaid.
fn planned(
  amounts: [Usd],
  saved: [Usd],
  paid: Int,
  given_back: Usd = 0,
  is_lump_sum: Bool = false,
) -> (Usd, List<Usd>, Usd, Usd) {
  invoices = List.filled_by(amounts.size, at => Invoice {
    days: Days { first: at, end: at + 1 },
    amount: amounts[at],
    running_total: amounts[..at + 1].sum(),
  })

  payback = plan(invoices, saved, paid, given_back, is_lump_sum)
  expect payback.invoices.all(invoice => invoice.rebate + invoice.to_pay == invoice.amount)
  (
    payback.refund_now,
    payback.invoices.map(invoice => invoice.rebate),
    payback.closing_refund,
    payback.overpaid,
  )
}

test "what's earned at a paid invoice is refunded, and the rest is rebated" {
  expect planned([60, 60, 60], [10, 20, 30], 0) == (0, [10, 10, 10], 0, 0)
  expect planned([60, 60, 60], [10, 20, 30], 2) == (20, [10], 0, 0)
  expect planned([60, 60, 60], [10, 20, 30], 3) == (30, [], 0, 0)
}

test "a saving waits until that much has been invoiced" {
  expect planned([0, 15, 60], [10, 20, 30], 1) == (0, [15, 15], 0, 0)
  expect planned([0, 15, 60], [10, 20, 30], 2) == (15, [15], 0, 0)
}

test "what an invoice has no room for goes to a later one, or else to a closing refund" {
  expect planned([60, 4, 60], [10, 20, 30], 1) == (10, [4, 16], 0, 0)
  expect planned([60, 4, 0], [10, 20, 30], 1) == (10, [4, 0], 16, 0)
}

test "what's been given back comes off the earliest payments, and is never charged back" {
  expect planned([60, 60, 60], [10, 20, 30], 1, given_back: 4) == (6, [10, 10], 0, 0)
  expect planned([60, 60, 60], [10, 20, 30], 1, given_back: 24) == (0, [0, 6], 0, 0)
  expect planned([60, 4, 0], [10, 20, 30], 1, given_back: 25) == (0, [0, 0], 5, 0)
  expect planned([60, 60, 60], [10, 20, 30], 1, given_back: 31) == (0, [0, 0], 0, 1)
}

test "a lump sum is refunded now, as far as the paid invoices cover it" {
  expect planned([30, 60, 60], [10, 20, 30], 1, is_lump_sum: true) == (30, [0, 0], 0, 0)
  expect planned([29.99, 60, 60], [10, 20, 30], 1, is_lump_sum: true) == (29.99, [0, 0.01], 0, 0)
  expect planned([15, 60, 4], [10, 20, 30], 1, is_lump_sum: true) == (15, [5, 4], 6, 0)
  expect planned([60, 60, 60], [10, 20, 30], 0, is_lump_sum: true) == (0, [10, 10, 10], 0, 0)
}
