// Why a reduced color totals 1, and why its heavy inks have one factor, in spite of rounding.

part of dark

// These errors are measured in room, of which a tile has under 2^53, so one rounding costs at
// most 1. Each has a margin, and is still far under `reduction_error`, which is over 10,000 in
// room.

// One ink's room is off by up to 8 from rounding its coverage to units, and by a few roundings
// more.
const own_error = 40.0

// Each ink adds that to the total's error, and the rounding of a sum that's only known to be
// under 9.
const error_per_ink = 25.0 * own_error

// A factor's room over what's asked is at most 128, before it's rounded.
const max_ratio = F64(8 * units / least_heavy) + 2.0

// A product of two amounts is within 8 times `units` of the multiple that it's compared with, and
// each of the two is rounded by up to `units` more.
const product_error = 18.0 * F64(units)

// A heavy ink's room comes from comparing two such products, and dividing by what's asked.
const quotient_error = 3.0 * product_error / F64(least_heavy)

// The ink's units are within 1 of its coverage, and the ratio multiplies that.
const scaled_error = quotient_error + 4.0 * max_ratio

spec fn are_heavy(heavy: [Int]) -> Bool {
  every amount in heavy { amount == 0 or least_heavy <= amount <= units }
}

// The room that a heavy ink is sure of.
spec fn least(amount: Int) -> Int {
  if amount > 0 { units } else { 0 }
}

spec fn Factor.value(self, inks: Size) -> F64 { F64(@room) / F64(@asked) / F64(inks) }

// The room that a heavy ink gets, rounded down.
spec fn Factor.room_for(self, amount: Int) -> Int { max(least(amount), amount * @room / @asked) }

// Whether the heavy inks get this much room between them, less what's lost by rounding down.
spec fn Factor.fills(self, heavy: [Int], room: Int) -> Bool {
  room - heavy.size <= heavy.sum(amount => @room_for(amount)) <= room
    and every amount in heavy { @room_for(amount) <= room }
}

// Whether `scaled` is `heavy` without some inks, which the factor would take below a fair part.
spec fn are_held(heavy: [Int], scaled: [Int], room: Int) -> Bool {
  scaled.size == heavy.size
    and scaled.sum() > 0
    and scaled.sum(amount => least(amount)) <= room <= 8 * units
    and every ink, amount in heavy {
      scaled[ink] == amount or (scaled[ink] == 0 and amount * room <= units * scaled.sum())
    }
}

proof fn holding_lowers_the_factor(heavy: [Int], scaled: [Int], room: Int, ink: Size) {
  require are_heavy(heavy), are_held(heavy, scaled, room), ink < scaled.size
  require scaled[ink] > 0, scaled[ink] * room < units * scaled.sum()
  claim are_held(heavy, scaled.with_item_at(ink, 0), room - units)

  // The ink that's held was sure of a fair part, so there's that much room to take away.
  prove room >= units
}

proof fn room_is_shared(heavy: [Int], scaled: [Int], factor: Factor, inks: Size) {
  require are_heavy(heavy), are_held(heavy, scaled, factor.room), factor.asked == scaled.sum()
  require inks <= heavy.size
  require every amount in scaled { amount == 0 or amount * factor.room >= units * factor.asked }

  spec held =
    heavy[..inks].sum(amount => least(amount)) - scaled[..inks].sum(amount => least(amount))
  spec shared = heavy[..inks].sum(amount => factor.room_for(amount)) - held
  claim shared * factor.asked
    <= scaled[..inks].sum() * factor.room
    <= (shared + inks) * factor.asked

  if inks > 0 { room_is_shared(heavy, scaled, factor, inks - 1) }
}

// Whether `heavy` is what these coverages' heavy inks ask for.
spec fn are_heavy_of(heavy: [Int], coverages: [F64]) -> Bool {
  1 <= heavy.size <= 8
    and heavy.size == coverages.size
    and are_coverages(coverages)
    and every ink, coverage in coverages { heavy[ink] == heavy_units(coverage, heavy.size) }
}

// Whether `room` is what the light inks leave.
spec fn is_left(room: Int, coverages: [F64]) -> Bool {
  require coverages.size <= 8, are_coverages(coverages)

  room == coverages.size * units - coverages.sum(coverage => light_units(coverage, coverages.size))
}

proof fn heavy_inks_have_room(coverages: [F64], heavy: [Int], room: Int) {
  require are_heavy_of(heavy, coverages), is_dark(coverages), is_left(room, coverages)
  claim are_heavy(heavy) and heavy.sum() > 0
  claim heavy.sum(amount => least(amount)) <= room <= heavy.size * units

  each_ink_has_room(coverages, heavy, heavy.size)
  some_ink_is_heavy(coverages, heavy)
}

proof fn each_ink_has_room(coverages: [F64], heavy: [Int], inks: Size) {
  require are_heavy_of(heavy, coverages), inks <= heavy.size

  spec light = coverages[..inks].sum(coverage => light_units(coverage, coverages.size))
  claim 0 <= light <= inks * units - heavy[..inks].sum(amount => least(amount))
  claim are_heavy(heavy[..inks]) and heavy[..inks].sum() >= 0

  if inks > 0 { each_ink_has_room(coverages, heavy, inks - 1) }
}

proof fn some_ink_is_heavy(coverages: [F64], heavy: [Int]) {
  require are_heavy_of(heavy, coverages), is_dark(coverages)
  claim heavy.sum() > 0

  if every coverage in coverages { coverage <= fair_part(heavy.size) } {
    light_inks_fit(coverages, fair_part(heavy.size), heavy.size)
    cases heavy.size
  }
}

// Whether a total is this much of the room, to within an error for each of a few inks.
spec fn is_near(total: F64, room: Int, of_inks: Size, inks: Int) -> Bool {
  0 <= inks <= of_inks <= 8
    and 0 <= room <= 8 * units * inks
    and 0.0 <= total <= 1.01 * F64(inks)
    and (total * F64(of_inks * units) - F64(room)).abs() <= error_per_ink * F64(inks)
}

proof fn the_color_totals_1(
  reduced: [F64],
  coverages: [F64],
  heavy: [Int],
  factor: Factor,
  room: Int,
) {
  require are_heavy_of(heavy, coverages), reduced.size == heavy.size
  require every ink, coverage in coverages { factor.gives(reduced[ink], coverage, heavy.size) }
  require is_left(room, coverages), factor.fills(heavy, room)
  claim (running_total(reduced, reduced.size) - 1.0).abs() <= reduction_error

  reduced_inks_add_up(reduced, coverages, heavy, factor, heavy.size)
  spec light = coverages.sum(coverage => light_units(coverage, coverages.size))
  spec used = light + heavy.sum(amount => factor.room_for(amount))
  all_the_room_is_1(running_total(reduced, reduced.size), used, heavy.size)
}

proof fn all_the_room_is_1(total: F64, room: Int, inks: Size) {
  require inks >= 1, is_near(total, room, inks, inks), inks * units - 8 <= room <= inks * units
  claim (total - 1.0).abs() <= reduction_error
}

proof fn reduced_inks_add_up(
  reduced: [F64],
  coverages: [F64],
  heavy: [Int],
  factor: Factor,
  inks: Size,
) {
  require are_heavy_of(heavy, coverages), inks <= reduced.size == heavy.size
  require every ink, coverage in coverages { factor.gives(reduced[ink], coverage, heavy.size) }

  spec light = coverages[..inks].sum(coverage => light_units(coverage, coverages.size))
  spec room = light + heavy[..inks].sum(amount => factor.room_for(amount))
  claim is_near(running_total(reduced, inks), room, heavy.size, inks)

  if inks > 0 {
    last = inks - 1
    reduced_inks_add_up(reduced, coverages, heavy, factor, last)
    spec own = light_units(coverages[last], heavy.size) + factor.room_for(heavy[last])
    one_more_reduced_ink(
      running_total(reduced, last),
      room - own,
      heavy.size,
      last,
      reduced[last],
      own,
    )
  }
}

// Whether a printed coverage is the room that's due to an ink with this coverage.
spec fn Factor.gives(self, printed: F64, coverage: F64, inks: Size) -> Bool {
  0.0 <= coverage <= 1.0
    and 1 <= inks <= 8
    and (if coverage <= fair_part(inks) { printed == coverage } else { printed >= fair_part(inks) })
    and is_own(printed, light_units(coverage, inks) + @room_for(heavy_units(coverage, inks)), inks)
}

// Whether a printed coverage is this much of the room, to within rounding.
spec fn is_own(printed: F64, room: Int, inks: Size) -> Bool {
  1 <= inks <= 8
    and 0 <= room <= 8 * units
    and 0.0 <= printed <= 1.0
    and (printed * F64(inks * units) - F64(room)).abs() <= own_error
}

proof fn one_more_reduced_ink(
  total: F64,
  room: Int,
  of_inks: Size,
  inks: Int,
  printed: F64,
  own: Int,
) {
  require is_near(total, room, of_inks, inks), inks < of_inks, is_own(printed, own, of_inks)
  claim is_near(total + printed, room + own, of_inks, inks + 1)
}

proof fn heavy_inks_have_one_factor(reduced: [F64], coverages: [F64], factor: Factor) {
  require 1 <= reduced.size <= 8, reduced.size == coverages.size
  require every ink, coverage in coverages { factor.gives(reduced[ink], coverage, reduced.size) }
  claim are_coverages(reduced) and are_reduced(reduced, coverages, factor.value(reduced.size))

  prove every ink, coverage in coverages {
    is_reduced(reduced[ink], coverage, fair_part(reduced.size), factor.value(reduced.size))
  } by {
    if coverage > fair_part(reduced.size) {
      room_gives_the_factor(factor, reduced[ink], coverage, reduced.size)
    }
  }
}

proof fn room_gives_the_factor(factor: Factor, printed: F64, coverage: F64, inks: Size) {
  require factor.gives(printed, coverage, inks), coverage > fair_part(inks)
  claim (printed - max(fair_part(inks), factor.value(inks) * coverage)).abs() <= reduction_error

  spec amount = units_in(coverage)
  spec room = amount * factor.room / factor.asked
  prove room * factor.asked <= amount * factor.room <= (room + 1) * factor.asked
  spec product = amount * factor.room / units
  is_near_product(amount, factor.room, product)
  is_near_product(room, factor.asked, product)
  spec ratio = F64(factor.room) / F64(factor.asked)
  prove (F64(room) - F64(amount) * ratio).abs() <= quotient_error
  prove 0.0 <= ratio <= max_ratio
  prove (F64(room) - coverage * ratio * F64(units)).abs() <= scaled_error
  the_larger_is_near(printed, room, coverage, ratio, inks)
}

proof fn the_larger_is_near(printed: F64, room: Int, coverage: F64, ratio: F64, inks: Size) {
  require is_own(printed, max(units, room), inks), room >= 0
  require 0.0 <= coverage <= 1.0, 0.0 <= ratio <= max_ratio
  require (F64(room) - coverage * ratio * F64(units)).abs() <= scaled_error
  claim (printed - max(fair_part(inks), ratio / F64(inks) * coverage)).abs() <= reduction_error
}

// The prover can only compare a product of floats with a multiple of a constant.
proof fn is_near_product(a: Int, b: Int, product: Int) {
  require 0 <= a <= 8 * units, 0 <= b <= 8 * units, 0 <= product <= 8 * units
  require (product - 8) * units <= a * b <= (product + 1) * units
  claim (F64(a) * F64(b) - F64(product) * F64(units)).abs() <= product_error
}
