// Shares a mask among inks. The first ink takes the lowest ranks, the second takes the next ones,
// and so on, so together they make the evenly scattered pattern for their total.

part of mask

// Gives each ink exactly its count of cells, and returns their patterns in the same order.
pub fn Mask.inks_with_counts(self, counts: [Int]) -> List<Pattern> fails Problem {
  claim succeeds == (counts.all(count => count >= 0) and counts.sum() <= @size())
  claim if succeeds { result.size == counts.size and are_disjoint(result) }
  claim if succeeds {
    every ink, pattern in result {
      pattern.count() == counts[ink]
        and @is_band(pattern, counts[..ink].sum(), counts[..ink + 1].sum())
    }
  }

  var patterns = List<Pattern>(), taken = 0
  for count in counts {
    if not (0 <= count <= @size() - taken) { fail :bad_count(count, @size() - taken) }
    patterns.push(@band(taken, taken + count))
    taken += count
  }

  patterns
}

// Gives each ink its coverage, to within one cell. The coverages may add up to at most 1.
pub fn Mask.inks(self, coverages: [F64]) -> List<Pattern> fails Problem {
  claim succeeds == can_share(coverages)
  claim if succeeds { result.size == coverages.size and are_disjoint(result) }
  claim if succeeds {
    every ink, pattern in result { is_near_share(pattern.count(), coverages[ink], @size()) }
  }

  claim if succeeds {
    every ink, pattern in result {
      @is_band(pattern, cells_for(coverages, ink, @size()), cells_for(coverages, ink + 1, @size()))
    }
  }

  @inks_with_counts(@counts_for(coverages))
}

// Says which ink takes one cell, by its position in `coverages`, without making the patterns.
pub fn Mask.ink_at(self, x: Int, y: Int, coverages: [F64]) -> Size? fails Problem {
  claim succeeds == can_share(coverages)
  claim if succeeds {
    if result is some(ink) { ink < coverages.size }
  }

  claim if succeeds {
    (result is not none)
      == (@rank_at(x, y) is some(rank) and rank < cells_for(coverages, coverages.size, @size()))
  }

  claim if succeeds {
    every ink, pattern in @inks(coverages) { pattern.is_on(x, y) == (result == ink) }
  }

  counts = @counts_for(coverages)
  var ranks_before: Int = try @rank_at(x, y)
  for ink, count in counts {
    if ranks_before < count { return ink }
    ranks_before -= count
  }

  none
}

// It's the running total that's rounded. Rounding each ink alone could overfill the tile, or leave
// holes in one that should be solid.
fn Mask.counts_for(self, coverages: [F64]) -> List<Int> fails Problem {
  claim succeeds == can_share(coverages)
  claim if succeeds { result.size == coverages.size and result.sum() <= @size() }
  claim if succeeds {
    every ink, count in result { count >= 0 and is_near_share(count, coverages[ink], @size()) }
  }

  claim if succeeds {
    every inks in 0..=result.size { result[..inks].sum() == cells_for(coverages, inks, @size()) }
  }

  var counts = List<Int>(), total = 0.0, taken = 0
  for ink, coverage in coverages {
    invariant counts.size == ink and 0.0 <= total <= 1.0 + rounding_allowance
    invariant identical(total, running_total(coverages, ink))
    invariant taken == counts.sum() and taken == nearest_count(min(total, 1.0), @size())
    invariant every i in 0..ink {
      0.0 <= coverages[i] <= 1.0 and running_total(coverages, i + 1) <= 1.0 + rounding_allowance
    }

    if not (0.0 <= coverage <= 1.0) { fail :bad_coverage(coverage) }
    spec before = total
    total += coverage
    if total > 1.0 + rounding_allowance { fail :too_much_ink(total) }

    end = nearest_count(min(total, 1.0), @size())
    proof one_more_ink(before, coverage, @size())
    counts.push(end - taken)
    taken = end
  }

  counts
}

// Rounding both ends of an ink's run of ranks moves each by half a cell at most.
proof fn one_more_ink(total: F64, coverage: F64, size: Size) {
  require 0.0 <= total <= 1.0 + rounding_allowance,
    0.0 <= coverage <= 1.0,
    total + coverage <= 1.0 + rounding_allowance
  require size <= max_cells

  spec before = nearest_count(min(total, 1.0), size)
  spec after = nearest_count(min(total + coverage, 1.0), size)
  claim before <= after
  claim is_near_share(after - before, coverage, size)

  prove total <= total + coverage
  darker_has_no_fewer(min(total, 1.0), min(total + coverage, 1.0), size)
}

// How many cells the first few inks have between them.
pub spec fn cells_for(coverages: [F64], inks: Int, size: Size) -> Int {
  require inks <= coverages.size, size <= max_cells

  total = running_total(coverages, inks)
  if total >= 0.0 { nearest_count(min(total, 1.0), size) } else { 0 }
}

// Whether a count is within one cell of a coverage. The last term is for coverages that add up to
// just over 1, which can't all have their share.
pub spec fn is_near_share(count: Int, coverage: F64, size: Size) -> Bool {
  0 <= count <= size
    and (F64(count) - coverage * F64(size)).abs() <= 1.0001 + rounding_allowance * F64(size)
}

// Whether no cell is on in two of the patterns.
pub spec fn are_disjoint(patterns: [Pattern]) -> Bool {
  every later in 0..patterns.size {
    every earlier in 0..later {
      every index, is_on in patterns[earlier].on {
        not (is_on and patterns[later].on.get(index) == true)
      }
    }
  }
}
