// Says what a right statement holds. Only claims use this, and its amounts are in cents.
import ./contract { Contract, month_start }
import ./owed { Drop }
import ./price { parts_per_unit_month }
import ./pricing { net_fees, schedule }

pub spec fn invoice_count(holder: Contract) -> Int {
  (holder.profile.months + holder.terms.invoice_months - 1) / holder.terms.invoice_months
}

// The number of months that the first `count` invoices cover.
pub spec fn months_invoiced(holder: Contract, count: Int) -> Int {
  (count * holder.terms.invoice_months).clamp(0, schedule(holder.terms.ramp).size)
}

// The first day that the first `count` invoices don't cover.
pub spec fn invoiced_until(holder: Contract, count: Int) -> Int {
  opaque
  month_start(holder.terms.start, months_invoiced(holder, count))
}

// The sum of the first `count` invoices.
pub spec fn invoiced(holder: Contract, count: Int) -> Int {
  opaque
  months = schedule(holder.terms.ramp)[..months_invoiced(holder, count)]
  max(net_fees(months, holder.terms.free_months, holder.terms.credits), 0) / 10_000
}

// What the drops in price save up to the day `end`. It's rounded down once, after they're added up.
pub spec fn saved(holder: Contract, drops: [Drop], end: Int) -> Int {
  opaque
  exact = exact_saving(holder, drops, end)
  exact.top / (exact.bottom * (parts_per_unit_month * 10_000))
}

pub spec data Fraction { top: Int, bottom: Int }

// The sum of each drop in price times the usage on its days before `end`.
pub spec fn exact_saving(holder: Contract, drops: [Drop], end: Int) -> Fraction {
  claim result.bottom > 0

  last = drops.last() else return Fraction { top: 0, bottom: 1 }
  earlier = exact_saving(holder, drops[..drops.size - 1], end)
  (before, after) = (last.before, last.after)
  top = (before.micros * after.unit_months - after.micros * before.unit_months)
    * holder.used(last.days.first, min(last.days.end, end))
  bottom = before.unit_months * after.unit_months
  Fraction { top: earlier.top * bottom + top * earlier.bottom, bottom: earlier.bottom * bottom }
}
