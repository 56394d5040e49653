// Several inks on one tile, each of which has its own evenly scattered cells.

import ./allotment { Allotment, InkCount, can_fit }
import ./coverage { are_coverages }
import ./ink_counts
import ./mask { Mask, are_disjoint }
import ./pattern { Pattern }
import ./problem { Problem }
import ./tile { Tile }

// The mask's ranks are dealt to the inks in turn, so the first ink has 0, `ink_count` and so on.
pub type InkSet { internal readonly mask: Mask, pub readonly ink_count: InkCount }

internal fn InkSet.of(take mask: Mask, ink_count: InkCount) -> InkSet { InkSet { mask, ink_count } }

pub fn InkSet.tile(self) -> read Tile { @mask.tile }

// The number of usable cells.
pub fn InkSet.size(self) -> Size { @mask.size() }

// Up to this count, an ink's cells depend on its own count alone. Beyond it, the ink keeps those
// cells, and borrows ones that no other ink is using.
pub fn InkSet.fair_share(self) -> Size { @size() / @ink_count }

// Gives each ink exactly its count of cells, and returns their patterns in the same order.
pub fn InkSet.inks_with_counts(self, counts: [Int]) -> List<Pattern> fails Problem {
  claim succeeds == @can_give(counts)
  claim if succeeds { result.size == counts.size and are_disjoint(result) }
  claim if succeeds {
    every ink, pattern in result { pattern.tile == @tile() and pattern.count() == counts[ink] }
  }

  inks = Allotment(counts, @ink_count, @size()).ink_of_each_rank()
  List.filled_by(counts.size, ink => @mask.select(inks.map(owner => owner == ink)))
}

// The cells that have any of the inks.
pub fn InkSet.together_with_counts(self, counts: [Int]) -> Pattern fails Problem {
  claim succeeds == @can_give(counts)

  inks = Allotment(counts, @ink_count, @size()).ink_of_each_rank()
  @mask.select(inks.map(owner => owner is not none))
}

// Says which ink takes one cell, by its position in `counts`, without making the patterns.
pub fn InkSet.ink_at_with_counts(self, x: Int, y: Int, counts: [Int]) -> Size? fails Problem {
  claim succeeds == @can_give(counts)
  claim if succeeds {
    if result is some(ink) { ink < counts.size }
  }

  claim if succeeds {
    @together_with_counts(counts).is_on(x, y) == (result is not none)
  }

  claim if succeeds {
    every ink, pattern in @inks_with_counts(counts) { pattern.is_on(x, y) == (result == ink) }
  }

  allotment = Allotment(counts, @ink_count, @size())
  allotment.ink_with(try @mask.rank_at(x, y))
}

// The count that each coverage gives its ink. Coverages that total over 1 are first reduced until
// they total 1, here and in each call below. That takes none below 1 over the number of inks.
pub fn InkSet.counts_for(self, coverages: [F64]) -> List<Int> fails Problem {
  claim succeeds == @can_cover(coverages)
  claim if succeeds { @can_give(result) }

  if coverages.size != @ink_count { fail :not_one_for_each_ink(coverages.size, @ink_count) }
  ink_counts.counts_for(coverages, @size())
}

pub fn InkSet.inks(self, coverages: [F64]) -> List<Pattern> fails Problem {
  claim succeeds == @can_cover(coverages)

  @inks_with_counts(@counts_for(coverages))
}

pub fn InkSet.together(self, coverages: [F64]) -> Pattern fails Problem {
  claim succeeds == @can_cover(coverages)

  @together_with_counts(@counts_for(coverages))
}

// To halftone a picture, call this for each pixel with that pixel's coverages.
pub fn InkSet.ink_at(self, x: Int, y: Int, coverages: [F64]) -> Size? fails Problem {
  claim succeeds == @can_cover(coverages)

  @ink_at_with_counts(x, y, @counts_for(coverages))
}

// Whether there's a count for each ink, none is negative, and there are enough cells for them all.
pub spec fn InkSet.can_give(self, counts: [Int]) -> Bool {
  counts.size == @ink_count and can_fit(counts, @size())
}

// Whether there's a coverage for each ink, and each is from 0 to 1.
pub spec fn InkSet.can_cover(self, coverages: [F64]) -> Bool {
  coverages.size == @ink_count and are_coverages(coverages)
}
