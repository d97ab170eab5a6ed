// Adds up what a contract's cuts save. The sum is exact, and is only rounded at the end.
part proofs/savings

import big { Integer }
import ./contract { Contract, Meter }
import ./days { Days }
import ./price { UnitPrice, Usd, micros_per_cent, parts_per_unit_month }
import ./statement_spec
import ./timeline { Cut, drop_of }

// For each of the days `ends`, returns what the cuts save up to that day, rounded down to a cent.
// Both lists are in order of date.
pub fn saved_until(holder: Contract, cuts: [Cut], ends: [Int]) -> List<Usd> {
  proved require are_from_signed(holder, cuts)
  proved require every at in 1..ends.size { ends[at - 1] <= ends[at] }

  spec drops = cuts.map(drop_of)
  spec in_all = statement_spec.saved(holder, drops, holder.days.end)
  claim result.size == ends.size
  claim every at, amount in result {
    amount.units == statement_spec.saved(holder, drops, ends[at])
  }

  // The saving at any time is part of the whole, which is no more than the fees.
  claim every amount in result {
    0 <= amount.units <= in_all and amount.units * micros_per_cent <= holder.price.micros
  }

  meter = Meter(holder, holder.days.end)
  scale = common_denominator(holder.price, cuts)
  var saved = List<Usd>(), ended = 0, from_ended = Integer.from_int(0)
  for at, end in ends {
    invariant saved.size == at and 0 <= ended <= cuts.size

    invariant from_ended.value()
      == scaled_total(holder, cuts[..ended], holder.days.end, scale.value())

    while ended < cuts.size and cuts[ended].days.end <= end {
      invariant from_ended.value()
        == scaled_total(holder, cuts[..ended], holder.days.end, scale.value())

      from_ended = from_ended.add(scaled_saving(holder, meter, cuts[ended], end, scale))
      ended += 1
    }

    from_current = if ended < cuts.size {
      scaled_saving(holder, meter, cuts[ended], end, scale)
    } else {
      Integer.from_int(0)
    }

    proof only_one_cut_is_current(holder, cuts, ended, end, scale.value())
    proof scaling_is_exact(holder, cuts, end, scale.value())
    proof saving_is_bounded(holder, cuts, end, scale.value())
    saved.push(whole_cents(from_ended.add(from_current), scale))
  }

  saved
}

// Returns a number that makes each of the prices a whole number when they're multiplied by it.
fn common_denominator(signed: UnitPrice, cuts: [Cut]) -> Integer {
  claim is_multiple(result.value(), signed)
  claim every cut in cuts { is_multiple(result.value(), cut.after.price) }

  var scale = Integer.from_int(signed.unit_months)
  for cut in cuts {
    invariant is_multiple(scale.value(), signed)

    if not divided(scale, cut.after.price).remainder.is_zero() {
      proof multiples_stay(scale.value(), cut.after.price)
      scale = scale.mul_int(cut.after.price.unit_months)
    }
  }

  scale
}

fn divided(scale: Integer, price: UnitPrice) -> big.Division {
  claim if scale.value() > 0 {
    result.quotient.value() == scale.value() / price.unit_months
      and result.remainder.value() == scale.value() % price.unit_months
  }

  scale.div_rem_floor(Integer.from_int(price.unit_months))
    else panic("a price has some unit-months")
}

fn scaled_price(price: UnitPrice, scale: Integer) -> Integer {
  claim if scale.value() > 0 { result.value() == scaled(price, scale.value()) }

  divided(scale, price).quotient.mul_int(price.micros)
}

// The drop in price, times `scale`, times the usage on those of the cut's days that are before
// `end`.
fn scaled_saving(holder: Contract, meter: Meter, cut: Cut, end: Int, scale: Integer) -> Integer {
  proved require meter.is_for(holder) and holder.days.covers(cut.days) and scale.value() > 0

  claim result.value() == scaled_part(holder, cut, end, scale.value())

  proof contract.usage_is_bounded(holder, cut.days.first, min(cut.days.end, end))
  if end <= cut.days.first { return Integer.from_int(0) }
  usage = meter.usage(Days { first: cut.days.first, end: min(cut.days.end, end) })
  gap = scaled_price(cut.before, scale).sub(scaled_price(cut.after.price, scale))
  gap.mul(Integer.from_i128(usage))
}

fn whole_cents(saving: Integer, scale: Integer) -> Usd {
  claim if saving.value() >= 0 and scale.value() > 0 {
    result.units == cents_in(saving.value(), scale.value())
  }

  cents = saving.div_rem_floor(scale.mul_int(parts_per_unit_month * micros_per_cent))
    else panic("a denominator isn't zero")
  Usd.units(cents.quotient.to_int() else panic("a saving is no more than the contract's fees"))
}

// Each cut lowers the signed price within the term. They're in order of date, with no day in two.
pub spec fn are_from_signed(holder: Contract, cuts: [Cut]) -> Bool {
  (every cut in cuts {
    cut.before == holder.price
      and cut.after.price.is_below(cut.before)
      and holder.days.covers(cut.days)
  }) and every at in 1..cuts.size { cuts[at - 1].days.end <= cuts[at].days.first }
}
