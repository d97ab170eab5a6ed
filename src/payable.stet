// Says what a right statement holds. Only claims use this, and its amounts are in cents.
import ./contract { Contract, month_start }
import ./pricing { net_fees, schedule }

pub spec fn invoice_count(holder: Contract) -> Int {
  (holder.profile.months + holder.terms.invoice_months - 1) / holder.terms.invoice_months
}

// The number of months that the first `count` invoices cover.
pub spec fn months_invoiced(holder: Contract, count: Int) -> Int {
  (count * holder.terms.invoice_months).clamp(0, schedule(holder.terms.ramp).size)
}

// The first day that the first `count` invoices don't cover.
pub spec fn invoiced_until(holder: Contract, count: Int) -> Int {
  opaque
  month_start(holder.terms.start, months_invoiced(holder, count))
}

// The sum of the first `count` invoices.
pub spec fn invoiced(holder: Contract, count: Int) -> Int {
  opaque
  months = schedule(holder.terms.ramp)[..months_invoiced(holder, count)]
  max(net_fees(months, holder.terms.free_months, holder.terms.credits), 0) / 10_000
}
