// Reduces a dark color, whose coverages total over 1, until they total 1.
//
// An ink that asks for at most a fair part keeps its coverage. The heavier ones are multiplied by
// one factor, except that none goes below a fair part. Below, `reduced` is the whole result, and
// `printed` is one ink's coverage in it.

part proofs/dark

import ./coverage { are_coverages, fair_part, is_dark, light_inks_fit, running_total }

// A decimal of up to six places is a whole number of these units, and so is a level of an 8-bit or
// 16-bit picture. Eight full inks have under 2^53 of them, so any sum is exact in floating point.
const units = 1_000_000 * 65_535 * 16_384

// A heavy ink asks for more than an eighth, so for more than this however that's rounded.
const least_heavy = units / 16

// Each reduced coverage, and their total, is within this much of the exact one. Only claims use
// it.
const reduction_error = 1e-11

pub fn reduce(coverages: [F64]) -> List<F64> {
  proved require 1 <= coverages.size <= 8 and are_coverages(coverages) and is_dark(coverages)
  claim never panics
  claim result.size == coverages.size and are_coverages(result)
  claim (running_total(result, result.size) - 1.0).abs() <= reduction_error
  claim any factor: F64 { are_reduced(result, coverages, factor) }

  inks = coverages.size
  heavy = coverages.map(coverage => heavy_units(coverage, inks))
  room = inks * units - coverages.sum(coverage => light_units(coverage, inks))
  proof heavy_inks_have_room(coverages, heavy, room)
  factor = Factor(heavy, room)
  var reduced = List<F64>()
  for ink, coverage in coverages {
    invariant reduced.size == ink
    invariant every done in 0..ink { factor.gives(reduced[done], coverages[done], inks) }

    prove factor.room_for(heavy[ink]) <= room
    reduced.push(factor.apply(coverage, inks))
  }

  proof the_color_totals_1(reduced, coverages, heavy, factor, room)
  proof heavy_inks_have_one_factor(reduced, coverages, factor)
  prove are_reduced(reduced, coverages, factor.value(inks))
  reduced
}

// Working with the coverages themselves would lose ties. It turns 0.6 and 1 into
// 0.37499999999999994 and 0.625, and on 900 cells the first then rounds down, where 0.375 doesn't.
fn units_in(coverage: F64) -> Int {
  proved require 0.0 <= coverage <= 1.0
  claim never panics
  claim 0 <= result <= units and (F64(result) - coverage * F64(units)).abs() <= 1.0

  (coverage * F64(units)).round().to_int() else panic("a coverage is finite")
}

// What an ink asks for, or 0 if it's light.
fn heavy_units(coverage: F64, inks: Size) -> Int {
  proved require 0.0 <= coverage <= 1.0

  if coverage > fair_part(inks) { units_in(coverage) } else { 0 }
}

// The room that an ink keeps, or 0 if it's heavy. Room is measured so that a fair part has `units`
// of it. A seventh isn't a whole number of them, and mustn't be rounded to more than a fair part.
fn light_units(coverage: F64, inks: Size) -> Int {
  proved require 0.0 <= coverage <= 1.0 and inks <= 8

  if coverage > fair_part(inks) { 0 } else { min(inks * units_in(coverage), units) }
}

// The inks that are multiplied ask for `asked` units between them, and share `room`.
type Factor { room: Int, asked: Int }
  claim units <= @room <= 8 * units and least_heavy <= @asked <= 8 * units

// Holding one ink at a fair part leaves less room for the rest, so they're then tried again.
fn Factor.new(heavy: [Int], room: Int) -> Factor {
  proved require heavy.size <= 8 and are_heavy(heavy) and heavy.sum() > 0
  proved require heavy.sum(amount => least(amount)) <= room <= 8 * units
  claim never panics
  claim result.fills(heavy, room)

  var scaled = copy heavy, left = room
  loop {
    invariant are_held(heavy, scaled, left)
    invariant left - scaled.sum(amount => least(amount))
      == room - heavy.sum(amount => least(amount))
    decreases scaled.sum()

    asked = scaled.sum()
    held = scaled.find_where(amount => amount > 0 and i128(amount) * left < i128(units) * asked)
    ink = held else break
    proof holding_lowers_the_factor(heavy, scaled, left, ink)
    scaled[ink] = 0
    left -= units
  }

  proof sum_bounds(scaled, amount => amount, 0, units)
  factor = Factor { room: left, asked: scaled.sum() }
  proof room_is_shared(heavy, scaled, factor, heavy.size)
  factor
}

fn Factor.apply(self, coverage: F64, inks: Size) -> F64 {
  proved require 0.0 <= coverage <= 1.0 and 1 <= inks <= 8
  proved require @room_for(heavy_units(coverage, inks)) <= inks * units
  claim never panics
  claim @gives(result, coverage, inks)

  if coverage <= fair_part(inks) { return coverage }
  product = i128(units_in(coverage)) * @room
  (room, rest) = (Int(product / @asked), Int(product % @asked))
  coverage_for(room, F64(rest) / F64(@asked), inks)
}

// The coverage that's nearest to this much room and a fraction more, or a fair part if that's
// larger. Adding the fraction first would round twice.
fn coverage_for(room: Int, fraction: F64, inks: Size) -> F64 {
  proved require 1 <= inks <= 8 and 0 <= room <= inks * units and 0.0 <= fraction <= 1.01
  claim result >= fair_part(inks) and is_own(result, max(units, room), inks) by { cases inks }

  whole = F64(inks * units)
  rough = F64(room) / whole
  nearest = rough + ((-rough).mul_add(whole, F64(room)) + fraction) / whole
  nearest.clamp(fair_part(inks), 1.0)
}

// Whether each light ink keeps its coverage, and each heavy one is multiplied by the factor, to
// within floating-point rounding, but not to below a fair part.
pub spec fn are_reduced(reduced: [F64], coverages: [F64], factor: F64) -> Bool {
  reduced.size == coverages.size and 1 <= coverages.size <= 8 and every ink, coverage in coverages {
    is_reduced(reduced[ink], coverage, fair_part(coverages.size), factor)
  }
}

pub spec fn is_reduced(printed: F64, coverage: F64, fair: F64, factor: F64) -> Bool {
  if coverage <= fair { return printed == coverage }
  printed >= fair and (printed - max(fair, factor * coverage)).abs() <= reduction_error
}
