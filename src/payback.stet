// Decides when the money that a contract is owed goes back to the customer.
import time { Date }
import ./invoicing { Bill }
import ./price { Usd }

pub data Payback {
  owed: Usd,
  refund_now: Usd,
  invoices: List<Invoice>,
  closing_refund: Usd,
  overpaid: Usd,
}

// An invoice that hasn't been paid yet.
pub data Invoice { first_day: Date, last_day: Date, amount: Usd, rebate: Usd, to_pay: Usd }

// `saved` has the saving through the last day of each of the contract's `bills`, of which the first
// `paid` have been paid.
pub fn plan(bills: [Bill], saved: [Usd], paid: Int, given_back: Usd) -> Payback {
  require bills.size >= 1 and saved.size == bills.size and 0 <= paid <= bills.size

  owed = saved[saved.size - 1]
  refund_now: Usd = if paid == 0 {
    0
  } else {
    max(earned(bills[paid - 1], saved[paid - 1]) - given_back, 0)
  }

  var invoices = List<Invoice>(), returned = given_back + refund_now
  for at in paid..bills.size {
    bill = bills[at]
    rebate = (earned(bill, saved[at]) - returned).clamp(0, bill.amount)
    returned += rebate
    invoices.push(Invoice {
      first_day: bill.days.first_date(),
      last_day: bill.days.last_date(),
      amount: bill.amount,
      rebate,
      to_pay: bill.amount - rebate,
    })
  }

  Payback {
    owed,
    refund_now,
    invoices,
    closing_refund: max(owed - returned, 0),
    overpaid: max(given_back - owed, 0),
  }
}

// A saving isn't earned until that much has been invoiced, or we'd return cash that we never had.
fn earned(bill: Bill, saved: Usd) -> Usd { min(saved, bill.running_total) }
