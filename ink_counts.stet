// Turns the coverages of a set's inks into counts.
//
// Each is rounded alone, so that it doesn't depend on the others. Only the heaviest inks make up
// for rounding that would overfill the tile, or leave holes in one that should be solid. A dark
// color is reduced first.

import ./allotment { can_fit }
import ./coverage {
  a_fair_part_has_the_fair_share, are_coverages, can_share, checked_total, is_solid, nearest_count,
  rounding_allowance,
}
import ./dark { reduce }
import ./problem { Problem }
import ./tile { max_cells }

pub fn counts_for(coverages: [F64], size: Size) -> List<Int> fails Problem {
  proved require 1 <= coverages.size <= 8 and size <= max_cells
  claim never panics
  claim succeeds == are_coverages(coverages)
  claim if succeeds { result.size == coverages.size and can_fit(result, size) }
  claim if succeeds and is_solid(coverages) { result.sum() == size }

  // However dark the color, no ink is cut below the fair share.
  claim if succeeds {
    every ink, count in result {
      count >= min(nearest_count(coverages[ink], size), size / coverages.size)
    }
  }

  // Only the heaviest of a solid can gain.
  claim if succeeds and can_share(coverages) {
    every ink, count in result {
      count <= nearest_count(coverages[ink], size) or may_gain(coverages, ink)
    }
  }

  // No ink is cut at all if there's room for them.
  claim if succeeds and can_share(coverages) {
    rounded = coverages.map(coverage => Int(nearest_count(coverage, size)))
    rounded.sum() > size or every ink, count in result { count >= rounded[ink] }
  }

  total = checked_total(coverages)
  if total > 1.0 + rounding_allowance {
    proof a_fair_part_has_the_fair_share(coverages.size, size)
    reduced = reduce(coverages)
    prove every ink, coverage in coverages {
      nearest_count(reduced[ink], size) >= min(nearest_count(coverage, size), size / coverages.size)
    }

    return round_to_fit(reduced, size, should_fill: true)
  }

  round_to_fit(coverages, size, should_fill: total >= 1.0 - rounding_allowance)
}

fn round_to_fit(coverages: [F64], size: Size, should_fill: Bool) -> List<Int> {
  proved require 1 <= coverages.size <= 8 and size <= max_cells and are_coverages(coverages)
  claim result.size == coverages.size and every ink, count in result {
    count >= min(nearest_count(coverages[ink], size), size / coverages.size)
  }

  var counts = coverages.map(coverage => Int(nearest_count(coverage, size)))
  take_back(edit counts, size)
  if should_fill {
    largest = coverages.find_max_by(coverage => coverage) else panic("there's an ink")
    counts[largest] += size - counts.sum()
  }

  counts
}

// Each rounding adds half a cell at most, so this takes just a few turns on a tile of any size.
fn take_back(edit counts: [Int], size: Size) {
  proved require 1 <= counts.size <= 8 and size <= max_cells
  proved require every count in counts { 0 <= count <= size }
  claim never panics
  claim counts.sum() == min((old counts).sum(), size)
  claim if (old counts).sum() <= size { counts == old counts }
  claim every ink, count in old counts { min(count, size / counts.size) <= counts[ink] <= count }

  while counts.sum() > size {
    decreases counts.sum()

    most = last_with_most(counts)

    // The tile is overfull, so the ink that has most is over its fair share.
    proof sum_bounds(counts, count => count, 0, counts[most])
    prove counts[most] > size / counts.size
    counts[most] -= 1
  }
}

fn last_with_most(counts: [Int]) -> Size {
  proved require counts.size >= 1
  claim result < counts.size and every count in counts { count <= counts[result] }

  var last = 0
  for ink, count in counts {
    if count >= counts[last] { last = ink }
  }

  last
}

// Whether an ink may be given the cells that rounding leaves blank.
pub spec fn may_gain(coverages: [F64], ink: Size) -> Bool {
  require ink < coverages.size

  is_solid(coverages) and every other in coverages { other <= coverages[ink] }
}
