// Why a reduced color totals 1, and why rounding doesn't spoil its proportions.

part of dark

spec fn are_heavy(heavy: [Int]) -> Bool {
  every amount in heavy { amount == 0 or units / 16 <= amount <= units }
}

// The room that a heavy ink is sure of.
spec fn least(amount: Int) -> Int {
  if amount > 0 { units } else { 0 }
}

spec fn Factor.value(self, inks: Size) -> F64 { F64(@room) / F64(@asked) / F64(inks) }

// The room that a heavy ink gets, rounded down.
spec fn Factor.room_for(self, amount: Int) -> Int { max(least(amount), amount * @room / @asked) }

// Whether the heavy inks get this much room between them, less what's lost by rounding down.
spec fn Factor.fills(self, heavy: [Int], room: Int) -> Bool {
  room - heavy.size <= heavy.sum(amount => @room_for(amount)) <= room
    and every amount in heavy { @room_for(amount) <= room }
}

// Whether `scaled` is `heavy` without some inks, which the factor would take below a fair part.
spec fn are_held(heavy: [Int], scaled: [Int], room: Int) -> Bool {
  scaled.size == heavy.size
    and scaled.sum() > 0
    and scaled.sum(amount => least(amount)) <= room <= 8 * units
    and every ink, amount in heavy {
      scaled[ink] == amount or (scaled[ink] == 0 and amount * room <= units * scaled.sum())
    }
}

proof fn holding_lowers_the_factor(heavy: [Int], scaled: [Int], room: Int, ink: Size) {
  require are_heavy(heavy), are_held(heavy, scaled, room), ink < scaled.size
  require scaled[ink] > 0, scaled[ink] * room < units * scaled.sum()
  claim are_held(heavy, scaled.with_item_at(ink, 0), room - units)

  // The ink that's held was sure of a fair part, so there's that much room to take away.
  prove room >= units
}

proof fn room_is_shared(heavy: [Int], scaled: [Int], factor: Factor, inks: Size) {
  require are_heavy(heavy), are_held(heavy, scaled, factor.room), factor.asked == scaled.sum()
  require inks <= heavy.size
  require every amount in scaled { amount == 0 or amount * factor.room >= units * factor.asked }

  spec held =
    heavy[..inks].sum(amount => least(amount)) - scaled[..inks].sum(amount => least(amount))
  spec shared = heavy[..inks].sum(amount => factor.room_for(amount)) - held
  claim shared * factor.asked
    <= scaled[..inks].sum() * factor.room
    <= (shared + inks) * factor.asked

  if inks > 0 { room_is_shared(heavy, scaled, factor, inks - 1) }
}

// Whether `heavy` is what these coverages' heavy inks ask for.
spec fn are_heavy_of(heavy: [Int], coverages: [F64]) -> Bool {
  1 <= heavy.size <= 8
    and heavy.size == coverages.size
    and are_coverages(coverages)
    and every ink, coverage in coverages { heavy[ink] == heavy_units(coverage, heavy.size) }
}

// Whether `room` is what the light inks leave.
spec fn is_left(room: Int, coverages: [F64]) -> Bool {
  require coverages.size <= 8, are_coverages(coverages)

  room == coverages.size * units - coverages.sum(coverage => light_units(coverage, coverages.size))
}

proof fn heavy_inks_have_room(coverages: [F64], heavy: [Int], room: Int) {
  require are_heavy_of(heavy, coverages), is_dark(coverages), is_left(room, coverages)
  claim are_heavy(heavy) and heavy.sum() > 0
  claim heavy.sum(amount => least(amount)) <= room <= heavy.size * units

  each_ink_has_room(coverages, heavy, heavy.size)
  some_ink_is_heavy(coverages, heavy)
}

proof fn each_ink_has_room(coverages: [F64], heavy: [Int], inks: Size) {
  require are_heavy_of(heavy, coverages), inks <= heavy.size

  spec light = coverages[..inks].sum(coverage => light_units(coverage, coverages.size))
  claim 0 <= light <= inks * units - heavy[..inks].sum(amount => least(amount))
  claim are_heavy(heavy[..inks]) and heavy[..inks].sum() >= 0

  if inks > 0 { each_ink_has_room(coverages, heavy, inks - 1) }
}

// Inks that ask for at most a fair part each can't make a dark color.
pub proof fn light_inks_fit(coverages: [F64], most: F64, inks: Size) {
  require inks <= coverages.size <= 8, 0.0 <= most <= 1.0
  require every coverage in coverages { 0.0 <= coverage <= most }
  claim is_at_most(running_total(coverages, inks), most, inks)

  if inks > 0 {
    last = inks - 1
    light_inks_fit(coverages, most, last)
    one_more_light_ink(running_total(coverages, last), most, last, coverages[last])
  }
}

pub spec fn is_at_most(total: F64, most: F64, inks: Int) -> Bool {
  0 <= inks <= 8 and 0.0 <= total <= (most + 1e-13) * F64(inks)
}

proof fn one_more_light_ink(total: F64, most: F64, inks: Int, coverage: F64) {
  require is_at_most(total, most, inks), inks < 8, 0.0 <= coverage <= most <= 1.0
  claim is_at_most(total + coverage, most, inks + 1)
}

proof fn some_ink_is_heavy(coverages: [F64], heavy: [Int]) {
  require are_heavy_of(heavy, coverages), is_dark(coverages)
  claim heavy.sum() > 0

  if every coverage in coverages { coverage <= fair_part(heavy.size) } {
    light_inks_fit(coverages, fair_part(heavy.size), heavy.size)
    cases heavy.size
  }
}

// Whether a share is this much of the room, to within an error for each of a few inks.
spec fn is_near(share: F64, room: Int, of_inks: Size, inks: Int) -> Bool {
  0 <= inks <= of_inks <= 8
    and 0 <= room <= 8 * units * inks
    and 0.0 <= share <= 1.01 * F64(inks)
    and (share * F64(of_inks * units) - F64(room)).abs() <= 1000.0 * F64(inks)
}

proof fn shares_total_1(shares: [F64], coverages: [F64], heavy: [Int], factor: Factor, room: Int) {
  require are_heavy_of(heavy, coverages), shares.size == heavy.size
  require every ink, coverage in coverages { factor.gives(shares[ink], coverage, heavy.size) }
  require is_left(room, coverages), factor.fills(heavy, room)
  claim (running_total(shares, shares.size) - 1.0).abs() <= 1e-11

  shares_add_up(shares, coverages, heavy, factor, heavy.size)
  spec light = coverages.sum(coverage => light_units(coverage, coverages.size))
  spec used = light + heavy.sum(amount => factor.room_for(amount))
  all_the_room_is_1(running_total(shares, shares.size), used, heavy.size)
}

proof fn all_the_room_is_1(total: F64, room: Int, inks: Size) {
  require inks >= 1, is_near(total, room, inks, inks), inks * units - 8 <= room <= inks * units
  claim (total - 1.0).abs() <= 1e-11
}

proof fn shares_add_up(shares: [F64], coverages: [F64], heavy: [Int], factor: Factor, inks: Size) {
  require are_heavy_of(heavy, coverages), inks <= shares.size == heavy.size
  require every ink, coverage in coverages { factor.gives(shares[ink], coverage, heavy.size) }

  spec light = coverages[..inks].sum(coverage => light_units(coverage, coverages.size))
  spec room = light + heavy[..inks].sum(amount => factor.room_for(amount))
  claim is_near(running_total(shares, inks), room, heavy.size, inks)

  if inks > 0 {
    last = inks - 1
    shares_add_up(shares, coverages, heavy, factor, last)
    spec own = light_units(coverages[last], heavy.size) + factor.room_for(heavy[last])
    one_more_share(running_total(shares, last), room - own, heavy.size, last, shares[last], own)
  }
}

// Whether a share is the room that's due to an ink with this coverage.
spec fn Factor.gives(self, share: F64, coverage: F64, inks: Size) -> Bool {
  0.0 <= coverage <= 1.0
    and 1 <= inks <= 8
    and (if coverage <= fair_part(inks) { share == coverage } else { share >= fair_part(inks) })
    and is_own(share, light_units(coverage, inks) + @room_for(heavy_units(coverage, inks)), inks)
}

// Whether a share is this much of the room, to within rounding.
spec fn is_own(share: F64, room: Int, inks: Size) -> Bool {
  1 <= inks <= 8
    and 0 <= room <= 8 * units
    and 0.0 <= share <= 1.0
    and (share * F64(inks * units) - F64(room)).abs() <= 40.0
}

proof fn one_more_share(total: F64, room: Int, of_inks: Size, inks: Int, share: F64, own: Int) {
  require is_near(total, room, of_inks, inks), inks < of_inks, is_own(share, own, of_inks)
  claim is_near(total + share, room + own, of_inks, inks + 1)
}

proof fn shares_have_one_factor(shares: [F64], coverages: [F64], factor: Factor) {
  require 1 <= shares.size <= 8, shares.size == coverages.size
  require every ink, coverage in coverages { factor.gives(shares[ink], coverage, shares.size) }
  claim are_coverages(shares) and are_reduced(shares, coverages, factor.value(shares.size))

  prove every ink, coverage in coverages {
    is_reduced(shares[ink], coverage, fair_part(shares.size), factor.value(shares.size))
  } by {
    if coverage > fair_part(shares.size) {
      room_gives_the_factor(factor, shares[ink], coverage, shares.size)
    }
  }
}

proof fn room_gives_the_factor(factor: Factor, share: F64, coverage: F64, inks: Size) {
  require factor.gives(share, coverage, inks), coverage > fair_part(inks)
  claim (share - max(fair_part(inks), factor.value(inks) * coverage)).abs() <= 1e-11

  spec amount = units_in(coverage)
  spec room = amount * factor.room / factor.asked
  prove room * factor.asked <= amount * factor.room <= (room + 1) * factor.asked
  spec product = amount * factor.room / units
  is_near_product(amount, factor.room, product)
  is_near_product(room, factor.asked, product)
  spec ratio = F64(factor.room) / F64(factor.asked)
  prove (F64(room) - F64(amount) * ratio).abs() <= 1000.0
  prove 0.0 <= ratio <= 130.0
  prove (F64(room) - coverage * ratio * F64(units)).abs() <= 1500.0
  the_larger_is_near(share, room, coverage, ratio, inks)
}

proof fn the_larger_is_near(share: F64, room: Int, coverage: F64, ratio: F64, inks: Size) {
  require is_own(share, max(units, room), inks), room >= 0
  require 0.0 <= coverage <= 1.0, 0.0 <= ratio <= 130.0
  require (F64(room) - coverage * ratio * F64(units)).abs() <= 1500.0
  claim (share - max(fair_part(inks), ratio / F64(inks) * coverage)).abs() <= 1e-11
}

// The prover can only compare a product of floats with a multiple of a constant.
proof fn is_near_product(a: Int, b: Int, product: Int) {
  require 0 <= a <= 8 * units, 0 <= b <= 8 * units, 0 <= product <= 8 * units
  require (product - 8) * units <= a * b <= (product + 1) * units
  claim (F64(a) * F64(b) - F64(product) * F64(units)).abs() <= 2e16
}

// So a set reduces none of the colors that a mask accepts.
pub proof fn just_dark_colors_are_too_much(coverages: [F64]) {
  require are_coverages(coverages), coverages.size <= 8
  claim can_share(coverages) == not is_dark(coverages)

  the_total_only_rises(coverages, coverages.size)
}

proof fn the_total_only_rises(coverages: [F64], inks: Int) {
  require are_coverages(coverages), 0 <= inks <= coverages.size <= 8
  claim 0.0 <= running_total(coverages, inks) <= 1.01 * F64(inks)
  claim every fewer in 0..=inks {
    running_total(coverages, fewer) <= running_total(coverages, inks)
  }

  if inks > 0 {
    the_total_only_rises(coverages, inks - 1)
    prove running_total(coverages, inks - 1) <= running_total(coverages, inks)
  }
}
