import ./plain { Layout }
import ./tests/samples { includes }

fn in_reading_order(tile: Tile, inks: InkCount) -> InkSet {
  InkSet.of(Mask.in_reading_order(tile), inks)
}

// Each pick adds a cell to one ink, until there are `most` in all. The inks get unequal amounts.
fn counts_from(picks: [u8], first: u8, inks: InkCount, most: Size) -> List<Int> {
  var counts = List.filled(inks, 0)
  for pick in picks.first_items(most) {
    counts[(min(pick % 16, pick / 16) + Int(first)) % inks] += 1
  }

  counts
}

test "each ink gets its count, and each pixel has the one ink whose pattern has it" (
  layout: Layout,
  inks: InkCount,
  picks: List<u8>,
  first: u8,
) {
  set = in_reading_order(layout.tile(), inks)
  counts = counts_from(picks, first, inks, set.size())
  patterns = set.inks_with_counts(counts)
  together = set.together_with_counts(counts)
  expect patterns.map(pattern => Int(pattern.count())) == counts
  for y in 0..=layout.height {
    for x in -1..layout.width {
      expect patterns.count(pattern => pattern.is_on(x, y)) == Int(together.is_on(x, y))
      expect not (together.is_on(x, y) and set.tile().is_reserved(x, y))
      expect set.ink_at_with_counts(x, y, counts) == patterns.find_where(ink => ink.is_on(x, y))
    }
  }
}

test "an ink keeps the cells that it has alone, up to its fair share" (
  layout: Layout,
  inks: InkCount,
  picks: List<u8>,
  first: u8,
) {
  set = in_reading_order(layout.tile(), inks)
  counts = counts_from(picks, first, inks, set.size())
  for ink, pattern in set.inks_with_counts(counts) {
    var alone = List.filled(inks, 0)
    alone[ink] = min(counts[ink], set.fair_share())
    expect includes(pattern, set.inks_with_counts(alone)[ink])
  }
}

test "in any color, an ink keeps the cells that its coverage has alone, up to its fair share" (
  layout: Layout,
  inks: InkCount,
  levels: [u8; 8],
) {
  set = in_reading_order(layout.tile(), inks)
  color = levels[..inks].map(level => F64(level % 21) / 20.0)
  for ink, pattern in set.inks(color) {
    var alone = List.filled(inks, 0.0), own = List.filled(inks, 0)
    alone[ink] = color[ink]
    own[ink] = min(set.counts_for(alone)[ink], set.fair_share())
    expect includes(pattern, set.inks_with_counts(own)[ink])
    if Int(levels[ink] % 21) * set.size() <= 20 * set.fair_share() {
      expect pattern.count() == own[ink]
    }
  }
}

test "raising a count keeps the ink's cells, until the tile is full" (
  layout: Layout,
  inks: InkCount,
  picks: List<u8>,
  first: u8,
  raised: u8,
) {
  set = in_reading_order(layout.tile(), inks)
  ink = raised % inks
  var counts = counts_from(picks, first, inks, set.size())
  while counts.sum() < set.size() {
    before = set.inks_with_counts(counts)
    counts[ink] += 1
    expect includes(set.inks_with_counts(counts)[ink], before[ink])
  }
}

test "bad counts are refused, even at a reserved cell" {
  set = in_reading_order(Layout { width: 3, height: 2, picks: [0] }.tile(), 2)
  counts: List<Int> = each([1], [1, 1, 1], [1, -1], [3, 3])
  expect set.inks_with_counts(counts) fails
  expect set.together_with_counts(counts) fails
  expect set.ink_at_with_counts(0, 0, counts) fails
}

test "coverages give what their counts do" {
  set = in_reading_order(Tile(5, 2), 4)
  (coverages, counts) = ([0.5, 0.0, 0.14, 0.25], [5, 0, 1, 3])
  expect set.counts_for(coverages) == counts
  expect set.inks(coverages) == set.inks_with_counts(counts)
  expect set.together(coverages) == set.together_with_counts(counts)
  (x, y) = (each(0..5), each(0..2))
  expect set.ink_at(x, y, coverages) == set.ink_at_with_counts(x, y, counts)
}

test "bad coverages are refused, even at a reserved cell" {
  set = in_reading_order(Layout { width: 3, height: 2, picks: [0] }.tile(), 2)
  coverages: List<F64> = each([0.1], [0.1, 0.1, 0.1], [0.1, -0.1], [0.6, 1.1])
  expect set.inks(coverages) fails
  expect set.together(coverages) fails
  expect set.ink_at(0, 0, coverages) fails
}
