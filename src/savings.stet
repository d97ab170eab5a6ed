// Adds up what a contract's cuts save. The sum is exact, and is only rounded at the end.
import big { Integer }
import ./contract { Contract, Meter }
import ./price { UnitPrice, Usd, micros_per_cent, parts_per_unit_month }
import ./timeline { Cut }

// For each of the days `ends`, returns what the cuts save up to that day, rounded down to a cent.
// Both lists are in order of date.
pub fn saved_until(holder: Contract, cuts: [Cut], ends: [Int]) -> List<Usd> {
  meter = Meter(holder)
  scale = common_denominator(holder.price, cuts)
  var saved = List<Usd>(), ended = 0, from_ended = Integer.from_int(0)
  for end in ends {
    while ended < cuts.size and cuts[ended].days.end <= end {
      from_ended = from_ended.add(scaled_saving(meter, cuts[ended], end, scale))
      ended += 1
    }

    from_current = if ended < cuts.size {
      scaled_saving(meter, cuts[ended], end, scale)
    } else {
      Integer.from_int(0)
    }

    saved.push(whole_cents(from_ended.add(from_current), scale))
  }

  saved
}

// Returns a number that makes each of the prices a whole number when they're multiplied by it.
fn common_denominator(signed: UnitPrice, cuts: [Cut]) -> Integer {
  var scale = Integer.from_int(signed.unit_months)
  for cut in cuts {
    if not divided(scale, cut.after.price).remainder.is_zero() {
      scale = scale.mul_int(cut.after.price.unit_months)
    }
  }

  scale
}

fn divided(scale: Integer, price: UnitPrice) -> big.Division {
  scale.div_rem_floor(Integer.from_int(price.unit_months))
    else panic("a price has some unit-months")
}

fn scaled_price(price: UnitPrice, scale: Integer) -> Integer {
  divided(scale, price).quotient.mul_int(price.micros)
}

// The drop in price, times `scale`, times the usage on those of the cut's days that are before
// `end`.
fn scaled_saving(meter: Meter, cut: Cut, end: Int, scale: Integer) -> Integer {
  if end <= cut.days.first { return Integer.from_int(0) }
  usage = meter.usage_until(min(cut.days.end, end)) - meter.usage_until(cut.days.first)
  gap = scaled_price(cut.before, scale).sub(scaled_price(cut.after.price, scale))
  gap.mul(Integer.from_i128(usage))
}

fn whole_cents(scaled: Integer, scale: Integer) -> Usd {
  cents = scaled.div_rem_floor(scale.mul_int(parts_per_unit_month * micros_per_cent))
    else panic("a denominator isn't zero")
  Usd.units(cents.quotient.to_int() else panic("a saving is no more than the contract's fees"))
}
