// How evenly a set's inks are scattered. Thin parts are in thin_evenness.tests.

import voidcluster { InkCount, InkSet, Pattern, Tile }
import ./ruler { Hundredths, MediumSide, distance, in_cells }
import ./samples { seeded_set, usable_where }

// That's 0.4 of their spacing. In 10,000 sets of 5 to 8 inks, the closest were 10 cells apart.
test "an ink's first two dots are far apart" (inks: InkCount, radius: Hundredths, seed: u32) {
  set = seeded_set(Tile(32, 32), inks, in_cells(radius), seed)
  for ink in set.inks_with_counts(List.filled(inks, 2)) {
    expect distance(set.tile(), ink.cells()[0], ink.cells()[1]) > 9.0
  }
}

fn equal(set: InkSet, coverage: F64) -> List<F64> { List.filled(set.ink_count, coverage) }

fn alone(set: InkSet, ink: Int, coverage: F64) -> Pattern {
  set.together(List.filled_by(set.ink_count, other => if other == ink { coverage } else { 0.0 }))
}

// 10% is within every fair share, so it's proved that what the other inks ask for doesn't matter.
fn expect_even(set: InkSet, lone_ink: Int) {
  for coverage in [0.005, 0.007, 0.01, 0.015, 0.02, 0.05, 0.1] {
    expect set.inks(equal(set, coverage)).all(ink => ink.clumping() < 0.25)
    if coverage <= 0.02 { expect set.together(equal(set, coverage)).clumping() < 0.2 }
  }

  for tenths in 1..=9 {
    expect alone(set, lone_ink, F64(tenths) / 10.0).clumping() < 0.7
  }
}

type LargeSide = Int where 64 <= it <= 80

test "inks are even when they're light, when they're together and when they're alone" (
  width: LargeSide,
  height: LargeSide,
  inks: InkCount,
  radius: Hundredths,
  seed: u32,
) {
  set_time_limit(120s)
  expect_even(seeded_set(Tile(width, height), inks, in_cells(radius), seed), seed % inks)
}

test "inks are even on a large tile and on a long one" {
  set_time_limit(120s)
  (width, height, inks, radius) = each((256, 256, 4, 150), (64, 500, 8, 100), (500, 64, 2, 200))
  expect_even(seeded_set(Tile(width, height), inks, in_cells(radius), 1), inks - 1)
}

// Random dots score 1 on average.
fn expect_scattered(set: InkSet) {
  for count in [6, 12, set.fair_share() / 2, set.fair_share()] {
    expect set.inks_with_counts(List.filled(set.ink_count, count)).all(ink => ink.clumping() < 0.6)
  }

  expect alone(set, 0, 0.5).clumping() < 0.7
}

test "inks are well scattered on a small tile" (
  width: MediumSide,
  height: MediumSide,
  inks: InkCount,
  radius: Hundredths,
  seed: u32,
) {
  set_time_limit(120s)
  expect_scattered(seeded_set(Tile(width, height), inks, in_cells(radius), seed))
}

test "inks are well scattered on a narrow tile, and on one with reserved cells" {
  tile = each(
    Tile(400, 1),
    Tile(4, 100),
    usable_where(48, 48, (x, y) => x >= 20 or y >= 20),
    usable_where(48, 48, (x, y) => x % 2 == 0 and y % 2 == 0),
    usable_where(48, 48, (x, y) => x < 16 or y % 8 == 0),
  )

  expect_scattered(seeded_set(tile, each(2, 4), 1.5, each(0..3)))
}

test "with seed 0 and radius 1.5, no ink is just whole rows or columns, from 3 by 3 to 8 by 8" {
  (width, height) = (each(3..=8), each(3..=8))
  set = seeded_set(Tile(width, height), each(2, 3, 4, 8), 1.5, 0)
  for ink in 0..set.ink_count {
    for count in 1..set.size() {
      dots = alone(set, ink, F64(count) / F64(set.size())).cells()
      expect dots.any(dot => dots.count(other => other.y == dot.y) < width)
      expect dots.any(dot => dots.count(other => other.x == dot.x) < height)
    }
  }
}

// README.md gives this limit.
test "with another seed, an ink on a 3 by 5 tile is one whole row" {
  dots = seeded_set(Tile(3, 5), 8, 1.0, 11).together_with_counts([0, 0, 0, 3, 0, 0, 0, 0])
  expect dots.cells().map(cell => cell.y) == [4, 4, 4]
}
