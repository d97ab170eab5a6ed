// Lemmas that show that a sum over a common denominator is the exact one.
part of savings

spec fn is_multiple(scale: Int, price: UnitPrice) -> Bool {
  opaque
  scale > 0 and scale % price.unit_months == 0
}

spec fn scaled(price: UnitPrice, scale: Int) -> Int {
  opaque
  scale / price.unit_months * price.micros
}

spec fn scaled_part(holder: Contract, cut: Cut, end: Int, scale: Int) -> Int {
  (scaled(cut.before, scale) - scaled(cut.after.price, scale))
    * holder.used(cut.days.first, min(cut.days.end, end))
}

spec fn scaled_total(holder: Contract, cuts: [Cut], end: Int, scale: Int) -> Int {
  cuts.sum(cut => scaled_part(holder, cut, end, scale))
}

spec fn cents_in(saving: Int, scale: Int) -> Int {
  if scale > 0 { saving / (scale * (parts_per_unit_month * micros_per_cent)) } else { 0 }
}

spec fn is_common(scale: Int, holder: Contract, cuts: [Cut]) -> Bool {
  is_multiple(scale, holder.price) and every cut in cuts { is_multiple(scale, cut.after.price) }
}

proof fn multiples_stay(scale: Int, factor: UnitPrice) {
  require scale > 0

  claim is_multiple(scale * factor.unit_months, factor)
  claim every price: UnitPrice {
    if is_multiple(scale, price) { is_multiple(scale * factor.unit_months, price) }
  }
}

proof fn scaled_is_exact(price: UnitPrice, scale: Int) {
  require is_multiple(scale, price)

  claim scale > 0 and scaled(price, scale) >= 0
  claim scaled(price, scale) * price.unit_months == price.micros * scale
}

proof fn later_cuts_start_later(holder: Contract, cuts: [Cut], from: Int, to: Int) {
  require are_from_signed(holder, cuts), 0 <= from < to < cuts.size
  decreases to

  claim cuts[from].days.end <= cuts[to].days.first

  if from < to - 1 { later_cuts_start_later(holder, cuts, from, to - 1) }
}

proof fn only_one_cut_is_current(holder: Contract, cuts: [Cut], ended: Int, end: Int, scale: Int) {
  require are_from_signed(holder, cuts), 0 <= ended <= cuts.size
  require every cut in cuts[..ended] { cut.days.end <= end }
  require ended == cuts.size or end < cuts[ended].days.end

  claim scaled_total(holder, cuts, end, scale)
    == scaled_total(holder, cuts[..ended], holder.days.end, scale)
      + if ended < cuts.size { scaled_part(holder, cuts[ended], end, scale) } else { 0 }

  prove scaled_total(holder, cuts[..ended], end, scale)
    == scaled_total(holder, cuts[..ended], holder.days.end, scale)

  if ended < cuts.size {
    prove every at in ended + 1..cuts.size { scaled_part(holder, cuts[at], end, scale) == 0 } by {
      later_cuts_start_later(holder, cuts, ended, at)
      contract.usage_is_bounded(holder, cuts[at].days.first, min(cuts[at].days.end, end))
    }

    prove scaled_total(holder, cuts[ended + 1..], end, scale) == 0
  }
}

proof fn gap_is_exact(before: UnitPrice, after: UnitPrice, scale: Int) {
  require is_multiple(scale, before), is_multiple(scale, after), after.is_below(before)

  spec gap = scaled(before, scale) - scaled(after, scale)
  claim gap * (before.unit_months * after.unit_months)
    == (before.micros * after.unit_months - after.micros * before.unit_months) * scale
  claim 0 <= gap <= scaled(before, scale)
}

proof fn total_is_exact(holder: Contract, cuts: [Cut], end: Int, scale: Int) {
  require are_from_signed(holder, cuts), is_common(scale, holder, cuts)

  spec exact = statement_spec.exact_saving(holder, cuts.map(drop_of), end)
  claim scaled_total(holder, cuts, end, scale) * exact.bottom == exact.top * scale
  claim scaled_total(holder, cuts, end, scale) >= 0

  if cuts.last() is some(last) {
    earlier = cuts[..cuts.size - 1]
    (before, after) = (last.before, last.after.price)
    total_is_exact(holder, earlier, end, scale)
    gap_is_exact(before, after, scale)
    contract.usage_is_bounded(holder, last.days.first, min(last.days.end, end))
    prove cuts.map(drop_of)[..cuts.size - 1] == earlier.map(drop_of)
  }
}

proof fn equal_fractions_round_alike(exact: statement_spec.Fraction, total: Int, scale: Int) {
  require exact.bottom > 0, scale > 0, total >= 0, total * exact.bottom == exact.top * scale

  spec per_cent = parts_per_unit_month * micros_per_cent
  claim cents_in(total, scale) == exact.top / (exact.bottom * per_cent)

  cents = cents_in(total, scale)
  prove cents * exact.bottom * per_cent <= exact.top
  prove exact.top < (cents + 1) * exact.bottom * per_cent
}

proof fn scaling_is_exact(holder: Contract, cuts: [Cut], end: Int, scale: Int) {
  require are_from_signed(holder, cuts), is_common(scale, holder, cuts)

  spec total = scaled_total(holder, cuts, end, scale)
  claim total >= 0
    and statement_spec.saved(holder, cuts.map(drop_of), end) == cents_in(total, scale)

  total_is_exact(holder, cuts, end, scale)
  equal_fractions_round_alike(
    statement_spec.exact_saving(holder, cuts.map(drop_of), end),
    total,
    scale,
  )
}

// No day is in two cuts, and each day's saving is no more than that day cost as signed.
proof fn total_is_within_cost(holder: Contract, cuts: [Cut], until: Int, scale: Int) {
  require are_from_signed(holder, cuts), is_common(scale, holder, cuts)
  require cuts.is_empty() or cuts[cuts.size - 1].days.end <= until

  claim scaled_total(holder, cuts, holder.days.end, scale)
    <= scaled(holder.price, scale) * holder.used(holder.days.first, until)

  scaled_is_exact(holder.price, scale)
  contract.usage_is_bounded(holder, holder.days.first, until)
  if cuts.last() is some(last) {
    days = last.days
    total_is_within_cost(holder, cuts[..cuts.size - 1], days.first, scale)
    contract.usage_adds_up(holder, holder.days.first, days.first, until)
    contract.usage_adds_up(holder, days.first, days.end, until)
    contract.usage_is_bounded(holder, days.first, days.end)
    contract.usage_is_bounded(holder, days.end, until)
    prove scaled_part(holder, last, holder.days.end, scale)
      <= scaled(holder.price, scale) * holder.used(days.first, days.end)
  }
}

proof fn part_only_grows(holder: Contract, cut: Cut, end: Int, scale: Int) {
  require is_multiple(scale, cut.before), is_multiple(scale, cut.after.price)
  require cut.after.price.is_below(cut.before), holder.days.covers(cut.days)

  claim scaled_part(holder, cut, end, scale) <= scaled_part(holder, cut, holder.days.end, scale)

  until = min(cut.days.end, end)
  gap_is_exact(cut.before, cut.after.price, scale)
  contract.usage_is_bounded(holder, cut.days.first, until)
  contract.usage_is_bounded(holder, cut.days.first, cut.days.end)
  contract.usage_is_bounded(holder, until, cut.days.end)
  if cut.days.first <= until {
    contract.usage_adds_up(holder, cut.days.first, until, cut.days.end)
  }
}

proof fn cents_are_within_fees(some_total: Int, whole_total: Int, price: UnitPrice, scale: Int) {
  require is_multiple(scale, price)
  require 0
    <= some_total
    <= whole_total
    <= scaled(price, scale) * (price.unit_months * parts_per_unit_month)

  claim 0 <= cents_in(some_total, scale) <= cents_in(whole_total, scale)
  claim cents_in(whole_total, scale) * micros_per_cent <= price.micros
}

proof fn saving_is_bounded(holder: Contract, cuts: [Cut], end: Int, scale: Int) {
  require are_from_signed(holder, cuts), is_common(scale, holder, cuts)

  spec in_all = statement_spec.saved(holder, cuts.map(drop_of), holder.days.end)
  claim 0 <= statement_spec.saved(holder, cuts.map(drop_of), end) <= in_all
  claim in_all * micros_per_cent <= holder.price.micros

  scaling_is_exact(holder, cuts, end, scale)
  prove every cut in cuts {
    scaled_part(holder, cut, end, scale) <= scaled_part(holder, cut, holder.days.end, scale)
  } by {
    part_only_grows(holder, cut, end, scale)
  }

  total_is_within_cost(holder, cuts, holder.days.end, scale)
  contract.term_uses_every_unit(holder)
  cents_are_within_fees(
    scaled_total(holder, cuts, end, scale),
    scaled_total(holder, cuts, holder.days.end, scale),
    holder.price,
    scale,
  )
}
