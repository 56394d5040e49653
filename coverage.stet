// The rules on coverages, for masks and sets alike. A coverage is a fraction of the usable cells,
// and a color has one for each ink.

part proofs/coverage

import ./problem { Problem }
import ./tile { max_cells }

// A total counts as 1 if it's within this much of 1. Coverages such as 0.33, 0.56 and 0.11 add up
// to just over 1 in floating point.
pub const rounding_allowance = 1e-9

// Rounds to the nearest cell, and a half upward.
pub fn nearest_count(coverage: F64, size: Size) -> Size {
  require 0.0 <= coverage <= 1.0, size <= max_cells
  claim never panics
  claim result <= size and (F64(result) - coverage * F64(size)).abs() <= 0.50001

  (coverage * F64(size) + 0.5).to_int() else panic("the count is finite")
}

// What each ink would have if they shared the tile equally.
pub fn fair_part(inks: Size) -> F64 { 1.0 / F64(inks) }

pub fn checked_total(coverages: [F64]) -> F64 fails Problem {
  claim succeeds == are_coverages(coverages)
  claim if succeeds { identical(result, running_total(coverages, coverages.size)) }

  var total = 0.0
  for coverage in coverages {
    if not (0.0 <= coverage <= 1.0) { fail :bad_coverage(coverage) }
    total += coverage
  }

  total
}

// Whether each is from 0 to 1.
pub spec fn are_coverages(coverages: [F64]) -> Bool {
  every coverage in coverages { 0.0 <= coverage <= 1.0 }
}

// The coverages of the first few inks, added up in floating point.
pub spec fn running_total(coverages: [F64], inks: Int) -> F64 {
  require inks <= coverages.size

  if inks <= 0 { 0.0 } else { running_total(coverages, inks - 1) + coverages[inks - 1] }
}

// Whether each coverage is from 0 to 1, and their total never counts as over 1. These are the
// colors that a mask accepts.
pub spec fn can_share(coverages: [F64]) -> Bool {
  every ink, coverage in coverages {
    0.0 <= coverage <= 1.0 and running_total(coverages, ink + 1) <= 1.0 + rounding_allowance
  }
}

// Whether the total counts as 1 or more.
pub spec fn is_solid(coverages: [F64]) -> Bool {
  running_total(coverages, coverages.size) >= 1.0 - rounding_allowance
}

// Whether the total counts as over 1.
pub spec fn is_dark(coverages: [F64]) -> Bool {
  running_total(coverages, coverages.size) > 1.0 + rounding_allowance
}
