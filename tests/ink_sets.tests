// Ink sets as a user calls them.

import voidcluster { InkSet, Pattern, Tile }
import ./samples { includes, seeded, seeded_set, usable_where }

fn four_inks(width: Int, height: Int) -> InkSet { seeded_set(Tile(width, height), 4, 1.5, 1) }

fn counts_of(patterns: [Pattern]) -> List<Size> { patterns.map(pattern => pattern.count()) }

test "light inks after a heavy one are even, and so are equal inks together" {
  set = four_inks(64, 64)
  expect set.fair_share() == 1024
  inks = set.inks([0.2, 0.01, 0.01, 0.01])
  expect counts_of(inks) == [819, 41, 41, 41]
  expect inks[1..].all(ink => ink.clumping() < 0.25)

  equal = [0.02, 0.02, 0.02, 0.02]
  expect counts_of(set.inks(equal)) == [82, 82, 82, 82]
  expect set.together(equal).count() == 328 and set.together(equal).clumping() < 0.2
}

test "the second ink stays put while the first grows to fill the tile" {
  set = four_inks(64, 64)
  steps = [0.0, 0.3, 0.35, 0.95].map(first => set.inks([first, 0.05, 0.0, 0.0]))
  expect steps.map(inks => inks[0].count()) == [0, 1229, 1434, 3891]
  expect steps[0][1].count() == 205
  for step in 1..steps.size {
    expect includes(steps[step][0], steps[step - 1][0])
    expect steps[step][1].cells() == steps[0][1].cells()
  }

  expect set.together([0.95, 0.05, 0.0, 0.0]).count() == 4096
}

test "pixels wrap and agree with the patterns, while two inks borrow" {
  set = four_inks(64, 64)
  (coverages, counts) = ([0.4, 0.35, 0.05, 0.2], [1638, 1434, 205, 819])
  inks = set.inks(coverages)
  expect counts_of(inks) == [1638, 1434, 205, 819]
  for y in 0..64 {
    for x in 0..64 {
      expect inks.count(ink => ink.is_on(x, y)) == 1
      expect set.ink_at(x, y, coverages) == inks.find_where(ink => ink.is_on(x, y))
      expect set.ink_at_with_counts(x, y, counts) == set.ink_at(x, y, coverages)
    }
  }

  expect set.ink_at(-1, 64, coverages) == set.ink_at(63, 0, coverages)
  expect includes(inks[0], set.inks_with_counts([1024, 0, 0, 0])[0])
}

test "bad coverages are refused with a reason, for patterns and for a pixel" {
  set = four_inks(64, 64)
  (coverages, reason): (List<F64>, Text) = each(
    ([0.1, 0.1, 0.1], "a set of 4 inks needs one amount for each, and was given 3"),
    ([0.9, 0.9, 0.9], "a set of 4 inks needs one amount for each, and was given 3"),
    ([1.2, 0.0, 0.0, 0.0], "a coverage must be from 0 to 1, and not 1.2"),
    ([0.9, 0.6, -0.1, 0.0], "a coverage must be from 0 to 1, and not -0.1"),
    ([0.9, 0.6, 0.0, 0.0 / 0.0], "a coverage must be from 0 to 1, and not NaN"),
    ([0.1, 0.0 / 0.0, 0.0, 0.0], "a coverage must be from 0 to 1, and not NaN"),
  )

  expect ("{set.inks(coverages).size}" catch e { "{e}" }) == reason
  expect ("{set.together(coverages).count()}" catch e { "{e}" }) == reason
  expect ("{set.ink_at(0, 0, coverages) else -1}" catch e { "{e}" }) == reason
}

test "bad counts are refused with a reason, for patterns and for a pixel" {
  set = four_inks(64, 64)
  (counts, reason): (List<Int>, Text) = each(
    ([5, 5, 5, 5, 5], "a set of 4 inks needs one amount for each, and was given 5"),
    ([5, -1, 0, 0], "-1 cells were asked for, and there are 4091 to give"),
    ([4096, 0, 0, 1], "1 cells were asked for, and there are 0 to give"),
  )

  expect ("{set.inks_with_counts(counts).size}" catch e { "{e}" }) == reason
  expect ("{set.together_with_counts(counts).count()}" catch e { "{e}" }) == reason
  expect ("{set.ink_at_with_counts(0, 0, counts) else -1}" catch e { "{e}" }) == reason
}

test "a bad number of inks is refused with a reason" {
  inks = each(1, 9)
  reason = "{seeded_set(Tile(64, 64), inks, 1.5, 1).size()}" catch e { "{e}" }
  expect reason == "a set must have from 2 to 8 inks, and not {inks}"
}

fn rounded(width: Int, height: Int, coverages: [F64]) -> List<Size> {
  counts_of(four_inks(width, height).inks(coverages))
}

test rounded {
  5, 2, [0.25, 0.25, 0.25, 0.25] => [3, 3, 2, 2]
  3, 3, [0.25, 0.25, 0.25, 0.25] => [3, 2, 2, 2]
  3, 3, [0.15, 0.15, 0.35, 0.35] => [1, 1, 4, 3]
  3, 3, [0.15, 0.15, 0.35, 0.34] => [1, 1, 3, 3]
  5, 2, [1.0, 1.0, 1.0, 1.0]     => [3, 3, 2, 2]
  64, 64, [0.9, 0.6, 0.0, 0.0]   => [2458, 1638, 0, 0]
  64, 64, [0.6, 0.5, 0.0, 0.0]   => [2234, 1862, 0, 0]
  64, 64, [1.0, 1.0, 1.0, 1.0]   => [1024, 1024, 1024, 1024]
  64, 64, [0.0, 1.0, 1.0, 1.0]   => [0, 1366, 1365, 1365]
  30, 30, [0.6, 1.0, 0.0, 0.0]   => [338, 562, 0, 0]
  64, 64, [0.9, 0.8, 0.05, 0.0]  => [2060, 1831, 205, 0]
  64, 64, [1.0, 1.0, 0.3, 0.0]   => [1536, 1536, 1024, 0]
  64, 64, [1.0, 0.7, 0.3, 0.02]  => [1759, 1231, 1024, 82]
  64, 64, [1.0, 0.6, 0.3, 0.1]   => [1638, 1024, 1024, 410]
  64, 64, [0.6, 0.4, 0.4, 1.0]   => [1024, 1024, 1024, 1024]
  5, 2, [1.0, 1.0, 0.1, 0.0]     => [5, 4, 1, 0]
}

test "an ink may borrow every usable cell, and no reserved one" {
  set = seeded_set(usable_where(8, 8, (_, y) => y > 0), 3, 1.5, 1)
  expect set.fair_share() == 18
  for pattern in [set.inks_with_counts([0, 56, 0])[1], set.together_with_counts([18, 18, 20])] {
    expect pattern.count() == 56 and pattern.cells().all(cell => cell.y > 0)
  }

  expect set.inks_with_counts([18, 18, 21]) fails :bad_count(21, 20)
}

test "a tile may have fewer usable cells than inks, or none" {
  tiny = four_inks(3, 1)
  expect tiny.fair_share() == 0
  expect counts_of(tiny.inks_with_counts([0, 2, 0, 1])) == [0, 2, 0, 1]
  expect tiny.together_with_counts([0, 2, 0, 1]).count() == 3

  empty = seeded_set(usable_where(4, 4, (_, _) => false), 2, 1.5, 1)
  expect counts_of(empty.inks([0.5, 0.5])) == [0, 0]
  expect counts_of(empty.inks([1.0, 1.0])) == [0, 0]
}

test "a set prints a deep blue in its proportions, and a mask refuses it" {
  set = four_inks(64, 64)
  reduced = set.inks([0.6, 0.4, 0.0, 0.0])
  expect set.inks([0.9, 0.6, 0.0, 0.0]).map(ink => ink.cells()) == reduced.map(ink => ink.cells())
  expect seeded(Tile(64, 64), 1.5, 1).inks([0.9, 0.6]) fails :too_much_ink(_)
}

test "each pixel of a dark color has the one ink whose pattern has it" {
  set = four_inks(64, 64)
  (coverages, counts): (List<F64>, List<Size>) = each(
    ([0.8, 0.7, 0.6, 0.0], [1561, 1365, 1170, 0]),
    ([0.9, 0.8, 0.05, 0.0], [2060, 1831, 205, 0]),
  )

  inks = set.inks(coverages)
  expect counts_of(inks) == counts
  expect set.counts_for(coverages) == counts.map(count => Int(count))
  expect set.together(coverages).count() == 4096
  for y in 0..64 {
    for x in 0..64 {
      expect inks.count(ink => ink.is_on(x, y)) == 1
      expect set.ink_at(x, y, coverages) == inks.find_where(ink => ink.is_on(x, y))
    }
  }
}

test "a dark color leaves just the reserved cells blank" {
  set = seeded_set(usable_where(8, 8, (_, y) => y > 0), 3, 1.5, 1)
  expect counts_of(set.inks([0.6, 0.0, 0.9])) == [22, 0, 34]
  together = set.together([0.6, 0.0, 0.9])
  expect together.count() == 56 and together.cells().all(cell => cell.y > 0)
}

test "a dark color leaves a light ink its cells, and a heavier one those of its fair share" {
  set = four_inks(64, 64)
  expect set.inks([0.9, 0.8, 0.05, 0.0])[2].cells() == set.inks([0.4, 0.4, 0.05, 0.0])[2].cells()
  expect set.inks([1.0, 1.0, 0.3, 0.0])[2].cells() == set.inks([0.0, 0.0, 0.25, 0.0])[2].cells()
}

fn dark_counts(width: Int, height: Int, color: [F64]) -> List<Size> {
  counts_of(seeded_set(Tile(width, height), color.size, 1.5, 1).inks(color))
}

test dark_counts {
  64, 64, [1.0, 0.3]            => [2867, 1229]
  64, 64, [1.0, 0.6]            => [2048, 2048]
  64, 64, [1.0, 0.5, 0.2]       => [1912, 1365, 819]
  64, 64, [0.25, 1.0, 1.0, 0.0] => [1024, 1536, 1536, 0]
  7, 5, [1.0; 8]                => [7, 4, 4, 4, 4, 4, 4, 4]
}

test "an ink of just a fair part has the same cells in a dark color as it has alone" {
  set = four_inks(64, 64)
  expect set.inks([0.25, 1.0, 1.0, 0.0])[0].cells() == set.inks([0.25, 0.0, 0.0, 0.0])[0].cells()
}
