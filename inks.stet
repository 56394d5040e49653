// Shares a mask among inks. The first ink takes the lowest ranks, the second takes the next ones,
// and so on, so together they make the evenly scattered pattern for their total.

part of mask

// Gives each ink exactly its count of cells, and returns their patterns in the same order.
pub fn Mask.inks_with_counts(self, counts: [Int]) -> List<Pattern> fails Problem {
  claim succeeds == (counts.all(count => count >= 0) and counts.sum() <= @size())
  claim if succeeds { result.size == counts.size and are_disjoint(result) }
  claim if succeeds {
    every ink, pattern in result {
      pattern.count() == counts[ink]
        and @is_band(pattern, counts[..ink].sum(), counts[..ink + 1].sum())
    }
  }

  var patterns = List<Pattern>(), taken = 0
  for count in counts {
    if not (0 <= count <= @size() - taken) { fail :bad_count(count, @size() - taken) }
    patterns.push(@band(taken, taken + count))
    taken += count
  }

  patterns
}

// Gives each ink its coverage, to within one cell. The coverages may add up to at most 1.
pub fn Mask.inks(self, coverages: [F64]) -> List<Pattern> fails Problem {
  claim if succeeds { result.size == coverages.size and are_disjoint(result) }

  @inks_with_counts(@counts_for(coverages))
}

// Says which ink takes one cell, by its position in `coverages`, without making the patterns.
pub fn Mask.ink_at(self, x: Int, y: Int, coverages: [F64]) -> Size? fails Problem {
  counts = @counts_for(coverages)
  var ranks_before: Int = try @rank_at(x, y)
  for ink, count in counts {
    if ranks_before < count { return ink }
    ranks_before -= count
  }

  none
}

// Coverages such as 0.33, 0.56 and 0.11 add up to just over 1 in floating point.
const rounding_allowance = 1e-9

// It's the running total that's rounded. Rounding each ink alone could overfill the tile, or leave
// holes in one that should be solid.
fn Mask.counts_for(self, coverages: [F64]) -> List<Int> fails Problem {
  claim if succeeds { result.size == coverages.size }

  var counts = List<Int>(), total = 0.0, taken = 0
  for coverage in coverages {
    if not (0.0 <= coverage <= 1.0) { fail :bad_coverage(coverage) }
    total += coverage
    if total > 1.0 + rounding_allowance { fail :too_much_ink(total) }

    end = nearest_count(min(total, 1.0), @size())
    counts.push(end - taken)
    taken = end
  }

  counts
}

// Whether no cell is on in two of the patterns.
pub spec fn are_disjoint(patterns: [Pattern]) -> Bool {
  every later in 0..patterns.size {
    every earlier in 0..later {
      every index, is_on in patterns[earlier].on {
        not (is_on and patterns[later].on.get(index) == true)
      }
    }
  }
}
