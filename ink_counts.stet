// Turns the coverages of a set's inks into counts.
//
// Each is rounded alone, so that it doesn't depend on the others. Only the heaviest inks make up
// for rounding that would overfill the tile, or leave holes in one that should be solid.

import ./allotment { can_fit }
import ./coverage { nearest_count }
import ./mask { can_share, rounding_allowance }
import ./problem { Problem }

pub fn counts_for(coverages: [F64], size: Size) -> List<Int> fails Problem {
  proved require 1 <= coverages.size <= 8 and size <= 1 << 32
  claim succeeds == can_share(coverages)
  claim if succeeds { result.size == coverages.size and can_fit(result, size) }

  var counts = List<Int>(), total = 0.0
  for coverage in coverages {
    if not (0.0 <= coverage <= 1.0) { fail :bad_coverage(coverage) }
    total += coverage
    if total > 1.0 + rounding_allowance { fail :too_much_ink(total) }
    counts.push(nearest_count(coverage, size))
  }

  while counts.sum() > size { counts[last_with_most(counts)] -= 1 }
  if total >= 1.0 - rounding_allowance {
    largest = coverages.find_max_by(coverage => coverage) else panic("there's an ink")
    counts[largest] += size - counts.sum()
  }

  counts
}

fn last_with_most(counts: [Int]) -> Size {
  proved require counts.size >= 1

  var last = 0
  for ink, count in counts {
    if count >= counts[last] { last = ink }
  }

  last
}
