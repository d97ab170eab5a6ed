// Decides when the money that a contract is owed goes back to the customer.
import time { Date }
import ./invoicing { Bill }
import ./price { Usd }

pub data Payback {
  owed: Usd,
  refund_now: Usd,
  invoices: List<Invoice>,
  closing_refund: Usd,
  overpaid: Usd,
}

// An invoice that hasn't been paid yet.
pub data Invoice { first_day: Date, last_day: Date, amount: Usd, rebate: Usd, to_pay: Usd }

// `saved` has the saving through the last day of each of the contract's `bills`, of which the first
// `paid` have been paid.
pub fn plan(bills: [Bill], saved: [Usd], paid: Int, given_back: Usd, is_lump_sum: Bool) -> Payback {
  require bills.size >= 1 and saved.size == bills.size and 0 <= paid <= bills.size

  // Each of the rules is followed.
  claim result.owed == saved[saved.size - 1]
  claim result.refund_now.units
    == if paid == 0 {
      0
    } else {
      refundable = if is_lump_sum { result.owed } else { saved[paid - 1] }
      max(min(refundable.units, bills[paid - 1].running_total.units) - given_back.units, 0)
    }

  claim result.invoices.size == bills.size - paid
  claim are_rebated(
    result.invoices,
    bills[paid..],
    saved[paid..],
    given_back.units + result.refund_now.units,
  )
  claim result.closing_refund.units == max(
    result.owed.units - given_back.units - result.refund_now.units - rebates(result.invoices),
    0,
  )
  claim result.overpaid.units == max(given_back.units - result.owed.units, 0)

  // As long as the saving never shrinks, no more is paid back than is still owed.
  claim if every amount in saved { amount <= result.owed } {
    result.refund_now.units + rebates(result.invoices)
      <= max(result.owed.units - given_back.units, 0)
  }

  owed = saved[saved.size - 1]
  refund_now: Usd = if paid == 0 {
    0
  } else {
    // A lump sum doesn't wait for the saving, but it still waits for the invoices.
    saving = if is_lump_sum { owed } else { saved[paid - 1] }
    max(earned(bills[paid - 1], saving) - given_back, 0)
  }

  var invoices = List<Invoice>(), returned = given_back + refund_now
  for at in paid..bills.size {
    invariant returned.units == given_back.units + refund_now.units + rebates(invoices)

    bill = bills[at]
    rebate = (earned(bill, saved[at]) - returned).clamp(0, bill.amount)
    returned += rebate
    invoices.push(Invoice {
      first_day: bill.days.first_date(),
      last_day: bill.days.last_date(),
      amount: bill.amount,
      rebate,
      to_pay: bill.amount - rebate,
    })
  }

  Payback {
    owed,
    refund_now,
    invoices,
    closing_refund: max(owed - returned, 0),
    overpaid: max(given_back - owed, 0),
  }
}

// A saving isn't earned until that much has been invoiced, or we'd return cash that we never had.
fn earned(bill: Bill, saved: Usd) -> Usd { min(saved, bill.running_total) }

pub spec fn rebates(invoices: [Invoice]) -> Int { invoices.sum(invoice => invoice.rebate.units) }

// Each invoice is one of the `unpaid` bills, with its rebate. `returned` went back before the
// first.
pub spec fn are_rebated(invoices: [Invoice], unpaid: [Bill], saved: [Usd], returned: Int) -> Bool {
  invoices.size <= unpaid.size and invoices.size <= saved.size and every at, invoice in invoices {
    bill = unpaid[at]
    left = min(saved[at].units, bill.running_total.units) - returned - rebates(invoices[..at])
    invoice.first_day.day_number() == bill.days.first
      and invoice.last_day.day_number() == bill.days.end - 1
      and invoice.amount == bill.amount
      and invoice.rebate.units == min(max(left, 0), bill.amount.units)
      and invoice.to_pay.units == invoice.amount.units - invoice.rebate.units
  }
}
