// Why rounding spoils neither a scaled color's proportions nor its total.

part of dark

// Whether `whole` is the total of the first few inks, in parts. Each ink adds a little error.
spec fn is_in_parts(whole: F64, total: F64, inks: Int) -> Bool {
  0 <= inks <= 8
    and 0.0 <= total <= 1.01 * F64(inks)
    and 0.0 <= whole <= 1e16
    and (whole - total * parts_in_one).abs() <= 8.0 * F64(inks)
}

proof fn one_more_in_parts(whole: F64, total: F64, inks: Int, coverage: F64) {
  require is_in_parts(whole, total, inks), inks < 8, 0.0 <= coverage <= 1.0
  claim is_in_parts(whole + parts_in(coverage), total + coverage, inks + 1)
  claim whole <= whole + parts_in(coverage) and parts_in(coverage) <= whole + parts_in(coverage)
}

proof fn parts_give_the_share(coverage: F64, whole: F64, total: F64, inks: Int) {
  require is_in_parts(whole, total, inks), total >= 1.0
  require 0.0 <= coverage <= 1.0, parts_in(coverage) <= whole
  claim is_share_of(parts_in(coverage) / whole, coverage, total)
}

proof fn shares_add_up(shares: [F64], coverages: [F64], total: F64, inks: Int) {
  require 0 <= inks <= shares.size, shares.size == coverages.size <= 8, 1.0 <= total <= 9.0
  require are_coverages(coverages)
  require every ink, coverage in coverages { is_share_of(shares[ink], coverage, total) }
  claim are_in_step(running_total(shares, inks), running_total(coverages, inks), total, inks)

  if inks > 0 {
    last = inks - 1
    shares_add_up(shares, coverages, total, last)
    one_more_share(
      running_total(shares, last),
      running_total(coverages, last),
      total,
      last,
      shares[last],
      coverages[last],
    )
  }
}

// Whether the first few inks' shares add up to their part of the total.
spec fn are_in_step(scaled: F64, asked: F64, total: F64, inks: Int) -> Bool {
  0 <= inks <= 8
    and 0.0 <= scaled <= 1.01 * F64(inks)
    and 0.0 <= asked <= 1.01 * F64(inks)
    and (scaled * total - asked).abs() <= 1e-12 * F64(inks)
}

proof fn one_more_share(scaled: F64, asked: F64, total: F64, inks: Int, share: F64, coverage: F64) {
  require are_in_step(scaled, asked, total, inks), inks < 8, 1.0 <= total <= 9.0
  require 0.0 <= coverage <= 1.0, is_share_of(share, coverage, total)
  claim are_in_step(scaled + share, asked + coverage, total, inks + 1)
}

// So a set scales none of the colors that a mask accepts.
pub proof fn just_dark_colors_are_too_much(coverages: [F64]) {
  require are_coverages(coverages), coverages.size <= 8
  claim can_share(coverages) == not is_dark(coverages)

  the_total_only_rises(coverages, coverages.size)
}

proof fn the_total_only_rises(coverages: [F64], inks: Int) {
  require are_coverages(coverages), 0 <= inks <= coverages.size <= 8
  claim 0.0 <= running_total(coverages, inks) <= 1.01 * F64(inks)
  claim every fewer in 0..=inks {
    running_total(coverages, fewer) <= running_total(coverages, inks)
  }

  if inks > 0 {
    the_total_only_rises(coverages, inks - 1)
    prove running_total(coverages, inks - 1) <= running_total(coverages, inks)
  }
}
