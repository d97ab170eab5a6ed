// Works out what a contract is invoiced, and when, and which of its invoices count as paid.
part proofs/invoicing

import time { Date }
import ./contract { Contract }
import ./days { Days }
import ./price { Usd, micros_per_cent }
import ./pricing
import ./statement_spec { counts_as_paid, invoice_count, invoiced, invoiced_until, months_invoiced }

// An invoice as signed, before any rebate.
pub data Invoice {
  days: Days,
  amount: Usd,
  running_total: Usd,  // this invoice and all the earlier ones
}

// Returns the contract's invoices, in order of date.
pub fn invoices_for(contract: Contract) -> List<Invoice> {
  claim result.size == invoice_count(contract) and are_first_invoices(contract, result)

  // Together they cover the whole term, and come to its fees.
  claim result.last() is some(last)
    and last.days.end == contract.days.end
    and last.running_total.units == contract.price.micros / micros_per_cent

  terms = contract.terms
  months = pricing.months_of(terms.ramp)
  credits = terms.credits.sum(credit => credit.units)
  var listed = List<Invoice>(), from = 0, micros = 0, so_far: Usd = 0
  while from < months.size {
    invariant from == months_invoiced(contract, listed.size)
      and (listed.size - 1) * terms.invoice_months < months.size
    invariant micros == pricing.gross_fees(months[..from], terms.free_months)
    invariant so_far.units == invoiced(contract, listed.size)
      and so_far.units == max(micros / micros_per_cent - credits, 0)
    invariant are_first_invoices(contract, listed)

    to = from + min(terms.invoice_months, months.size - from)
    charged = months[max(from, terms.free_months)..max(to, terms.free_months)]
    micros += charged.sum(month => month.quantity * month.unit_price.units)

    prove to == months_invoiced(contract, listed.size + 1)
    prove micros == pricing.gross_fees(months[..to], terms.free_months)

    // The running total is what's rounded, so that parts of a cent aren't lost invoice by invoice.
    running_total = Usd.units(max(micros / micros_per_cent - credits, 0))
    days = contract.days_in_months(from, to)
    listed.push(Invoice { days, amount: running_total - so_far, running_total })
    so_far = running_total
    from = to
  }

  listed
}

// Returns how many of the contract's invoices count as paid. They're always the earliest ones.
pub fn count_paid(contract: Contract, invoices: [Invoice], as_of: Date) -> Int {
  proved require are_first_invoices(contract, invoices)

  claim 0 <= result <= invoices.size
  claim every at in 0..invoices.size { (at < result) == counts_as_paid(contract, at, as_of) }

  unpaid_from = contract.first_unpaid_day(as_of)
  for at, invoice in invoices {
    // The loop stops at the first unpaid invoice, so the rule's test of the earlier ones is met.
    invariant every earlier in 0..at { counts_as_paid(contract, earlier, as_of) }

    is_paid_for = invoice.days.first < unpaid_from

    // Nobody pays an invoice for $0, so `paid_through` might never reach it.
    is_waived = invoice.amount == 0 and invoice.days.first < as_of.day_number()
    if not is_paid_for and not is_waived {
      proof later_invoices_are_unpaid(contract, invoices, at, as_of)
      return at
    }
  }

  invoices.size
}

pub spec fn are_first_invoices(contract: Contract, invoices: [Invoice]) -> Bool {
  every at, invoice in invoices {
    invoice.days.first == invoiced_until(contract, at)
      and invoice.days.end == invoiced_until(contract, at + 1)
      and invoice.running_total.units == invoiced(contract, at + 1)
      and invoice.amount.units == invoiced(contract, at + 1) - invoiced(contract, at)
      and invoice.amount >= 0
  }
}
