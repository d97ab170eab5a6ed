// Works out what a contract is invoiced, and when.
import ./contract { Contract }
import ./days { Days }
import ./price { Usd, micros_per_cent }
import ./pricing

// An invoice as signed, before any rebate.
pub data Bill {
  days: Days,
  amount: Usd,
  running_total: Usd,  // this invoice and all the earlier ones
}

// Returns the contract's invoices, in order of date.
pub fn bills(contract: Contract) -> List<Bill> {
  terms = contract.terms
  months = pricing.months_of(terms.ramp)
  credits = terms.credits.sum(credit => credit.units)
  var listed = List<Bill>(), from = 0, micros = 0, invoiced: Usd = 0
  while from < months.size {
    to = from + min(terms.invoice_months, months.size - from)
    charged = months[max(from, terms.free_months)..max(to, terms.free_months)]
    micros += charged.sum(month => month.quantity * month.unit_price.units)

    // The running total is what's rounded, so that parts of a cent aren't lost invoice by invoice.
    running_total = Usd.units(max(micros / micros_per_cent - credits, 0))
    days = contract.days_in_months(from, to)
    listed.push(Bill { days, amount: running_total - invoiced, running_total })
    invoiced = running_total
    from = to
  }

  listed
}
