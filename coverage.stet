// Turns a coverage, which is a share of the usable cells, into a whole number of cells.

import ./tile { max_cells }

// Rounds to the nearest cell, and a half upward.
pub fn nearest_count(coverage: F64, size: Size) -> Size {
  require 0.0 <= coverage <= 1.0, size <= max_cells
  claim never panics
  claim result <= size and (F64(result) - coverage * F64(size)).abs() <= 0.50001

  (coverage * F64(size) + 0.5).to_int() else panic("the count is finite")
}

// Each rounding keeps the order. The prover needs a lemma to see that for the addition.
pub proof fn darker_has_no_fewer(lighter: F64, darker: F64, size: Size) {
  require 0.0 <= lighter <= darker <= 1.0, size <= max_cells
  claim nearest_count(lighter, size) <= nearest_count(darker, size)

  adding_half_keeps_order(lighter * F64(size), darker * F64(size))
}

proof fn adding_half_keeps_order(a: F64, b: F64) {
  require 0.0 <= a <= b <= 1e17
  claim 0.0 <= a + 0.5 <= b + 0.5 <= 1e18
}

pub proof fn nearly_all_is_all(coverage: F64, size: Size) {
  require 1.0 - 1e-11 <= coverage <= 1.0, size <= max_cells
  claim nearest_count(coverage, size) == size
}
