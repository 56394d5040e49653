// How coverages behave in floating point, when they are rounded to counts and when they are added
// up.

part of coverage

// Each rounding keeps the order. The prover needs a lemma to see that for the addition.
pub proof fn darker_has_no_fewer(lighter: F64, darker: F64, size: Size) {
  require 0.0 <= lighter <= darker <= 1.0, size <= max_cells
  claim nearest_count(lighter, size) <= nearest_count(darker, size)

  adding_half_keeps_order(lighter * F64(size), darker * F64(size))
}

proof fn adding_half_keeps_order(a: F64, b: F64) {
  require 0.0 <= a <= b <= 1e17
  claim 0.0 <= a + 0.5 <= b + 0.5 <= 1e18
}

pub proof fn nearly_all_is_all(coverage: F64, size: Size) {
  require 1.0 - 1e-11 <= coverage <= 1.0, size <= max_cells
  claim nearest_count(coverage, size) == size
}

// 0 and -0 are equal, though they're different floats.
pub proof fn equal_coverages_round_alike(coverage: F64, other: F64, size: Size) {
  require 0.0 <= coverage <= 1.0, coverage == other, size <= max_cells
  claim nearest_count(coverage, size) == nearest_count(other, size)

  darker_has_no_fewer(coverage, other, size)
  darker_has_no_fewer(other, coverage, size)
}

pub proof fn a_fair_part_has_the_fair_share(inks: Size, size: Size) {
  require 1 <= inks <= 8, size <= max_cells
  claim every coverage: F64 {
    if fair_part(inks) <= coverage <= 1.0 { nearest_count(coverage, size) >= size / inks }
  } by {
    cases inks
  }
}

// Inks that ask for at most a fair part each can't make a dark color.
pub proof fn light_inks_fit(coverages: [F64], most: F64, inks: Size) {
  require inks <= coverages.size <= 8, 0.0 <= most <= 1.0
  require every coverage in coverages { 0.0 <= coverage <= most }
  claim is_at_most(running_total(coverages, inks), most, inks)

  if inks > 0 {
    last = inks - 1
    light_inks_fit(coverages, most, last)
    one_more_light_ink(running_total(coverages, last), most, last, coverages[last])
  }
}

pub spec fn is_at_most(total: F64, most: F64, inks: Int) -> Bool {
  0 <= inks <= 8 and 0.0 <= total <= (most + 1e-13) * F64(inks)
}

proof fn one_more_light_ink(total: F64, most: F64, inks: Int, coverage: F64) {
  require is_at_most(total, most, inks), inks < 8, 0.0 <= coverage <= most <= 1.0
  claim is_at_most(total + coverage, most, inks + 1)
}

// So a set reduces none of the colors that a mask accepts.
pub proof fn just_dark_colors_are_too_much(coverages: [F64]) {
  require are_coverages(coverages), coverages.size <= 8
  claim can_share(coverages) == not is_dark(coverages)

  the_total_only_rises(coverages, coverages.size)
}

proof fn the_total_only_rises(coverages: [F64], inks: Int) {
  require are_coverages(coverages), 0 <= inks <= coverages.size <= 8
  claim 0.0 <= running_total(coverages, inks) <= 1.01 * F64(inks)
  claim every fewer in 0..=inks {
    running_total(coverages, fewer) <= running_total(coverages, inks)
  }

  if inks > 0 {
    the_total_only_rises(coverages, inks - 1)
    prove running_total(coverages, inks - 1) <= running_total(coverages, inks)
  }
}
