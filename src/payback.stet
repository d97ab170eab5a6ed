// Decides when the money that a contract is owed goes back to the customer.
import time { Date }
import ./invoicing { Invoice }
import ./price { Usd }

pub data Payback {
  owed: Usd,
  refund_now: Usd,
  invoices: List<UnpaidInvoice>,
  closing_refund: Usd,
  overpaid: Usd,
}

// An invoice as a statement lists it, with its rebate.
pub data UnpaidInvoice { first_day: Date, last_day: Date, amount: Usd, rebate: Usd, to_pay: Usd }

// `saved` has the saving through the last day of each of the contract's `invoices`, of which the
// first `paid` have been paid.
pub fn plan(
  invoices: [Invoice],
  saved: [Usd],
  paid: Int,
  given_back: Usd,
  is_lump_sum: Bool,
) -> Payback {
  require invoices.size >= 1 and saved.size == invoices.size and 0 <= paid <= invoices.size

  // Each of the rules is followed.
  claim result.owed == saved[saved.size - 1]
  claim result.refund_now.units
    == if paid == 0 {
      0
    } else {
      refundable = if is_lump_sum { result.owed } else { saved[paid - 1] }
      max(min(refundable.units, invoices[paid - 1].running_total.units) - given_back.units, 0)
    }

  claim result.invoices.size == invoices.size - paid
  claim are_rebated(
    result.invoices,
    invoices[paid..],
    saved[paid..],
    given_back.units + result.refund_now.units,
  )
  claim result.closing_refund.units == max(
    result.owed.units - given_back.units - result.refund_now.units - rebates(result.invoices),
    0,
  )
  claim result.overpaid.units == max(given_back.units - result.owed.units, 0)

  // As long as the saving never shrinks, no more is paid back than is still owed.
  claim if every amount in saved { amount <= result.owed } {
    result.refund_now.units + rebates(result.invoices)
      <= max(result.owed.units - given_back.units, 0)
  }

  owed = saved[saved.size - 1]
  refund_now: Usd = if paid == 0 {
    0
  } else {
    // A lump sum doesn't wait for the saving, but it still waits for the invoices.
    saving = if is_lump_sum { owed } else { saved[paid - 1] }
    max(earned(invoices[paid - 1], saving) - given_back, 0)
  }

  var unpaid = List<UnpaidInvoice>(), returned = given_back + refund_now
  for at in paid..invoices.size {
    invariant returned.units == given_back.units + refund_now.units + rebates(unpaid)

    invoice = invoices[at]
    rebate = (earned(invoice, saved[at]) - returned).clamp(0, invoice.amount)
    returned += rebate
    unpaid.push(UnpaidInvoice {
      first_day: invoice.days.first_date(),
      last_day: invoice.days.last_date(),
      amount: invoice.amount,
      rebate,
      to_pay: invoice.amount - rebate,
    })
  }

  Payback {
    owed,
    refund_now,
    invoices: unpaid,
    closing_refund: max(owed - returned, 0),
    overpaid: max(given_back - owed, 0),
  }
}

// A saving isn't earned until that much has been invoiced, or we'd return cash that we never had.
fn earned(invoice: Invoice, saved: Usd) -> Usd { min(saved, invoice.running_total) }

pub spec fn rebates(unpaid: [UnpaidInvoice]) -> Int { unpaid.sum(invoice => invoice.rebate.units) }

// Each listed invoice is one of those `signed`, with its rebate. `returned` went back before the
// first.
pub spec fn are_rebated(
  listed: [UnpaidInvoice],
  signed: [Invoice],
  saved: [Usd],
  returned: Int,
) -> Bool {
  listed.size <= signed.size and listed.size <= saved.size and every at, unpaid in listed {
    invoice = signed[at]
    left = min(saved[at].units, invoice.running_total.units) - returned - rebates(listed[..at])
    unpaid.first_day.day_number() == invoice.days.first
      and unpaid.last_day.day_number() == invoice.days.end - 1
      and unpaid.amount == invoice.amount
      and unpaid.rebate.units == min(max(left, 0), invoice.amount.units)
      and unpaid.to_pay.units == unpaid.amount.units - unpaid.rebate.units
  }
}
