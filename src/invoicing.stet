// Works out what a contract is invoiced, and when.
import ./contract { Contract }
import ./days { Days }
import ./price { Usd, micros_per_cent }
import ./pricing
import ./statement_spec { invoice_count, invoiced, invoiced_until, months_invoiced }

// An invoice as signed, before any rebate.
pub data Bill {
  days: Days,
  amount: Usd,
  running_total: Usd,  // this invoice and all the earlier ones
}

// Returns the contract's invoices, in order of date.
pub fn bills(contract: Contract) -> List<Bill> {
  claim result.size == invoice_count(contract) and are_first_bills(contract, result)

  // Together they cover the whole term, and come to its fees.
  claim result.last() is some(last)
    and last.days.end == contract.days.end
    and last.running_total.units == contract.price.micros / micros_per_cent

  terms = contract.terms
  months = pricing.months_of(terms.ramp)
  credits = terms.credits.sum(credit => credit.units)
  var listed = List<Bill>(), from = 0, micros = 0, so_far: Usd = 0
  while from < months.size {
    invariant from == months_invoiced(contract, listed.size)
      and (listed.size - 1) * terms.invoice_months < months.size
    invariant micros == pricing.gross_fees(months[..from], terms.free_months)
    invariant so_far.units == invoiced(contract, listed.size)
      and so_far.units == max(micros / micros_per_cent - credits, 0)
    invariant are_first_bills(contract, listed)

    to = from + min(terms.invoice_months, months.size - from)
    charged = months[max(from, terms.free_months)..max(to, terms.free_months)]
    micros += charged.sum(month => month.quantity * month.unit_price.units)

    prove to == months_invoiced(contract, listed.size + 1)
    prove micros == pricing.gross_fees(months[..to], terms.free_months)

    // The running total is what's rounded, so that parts of a cent aren't lost invoice by invoice.
    running_total = Usd.units(max(micros / micros_per_cent - credits, 0))
    days = contract.days_in_months(from, to)
    listed.push(Bill { days, amount: running_total - so_far, running_total })
    so_far = running_total
    from = to
  }

  listed
}

pub spec fn are_first_bills(contract: Contract, bills: [Bill]) -> Bool {
  every at, bill in bills {
    bill.days.first == invoiced_until(contract, at)
      and bill.days.end == invoiced_until(contract, at + 1)
      and bill.running_total.units == invoiced(contract, at + 1)
      and bill.amount.units == invoiced(contract, at + 1) - invoiced(contract, at)
      and bill.amount >= 0
  }
}
