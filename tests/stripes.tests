// Looks for solid rows and columns, which become unbroken lines once the tile repeats, and for
// shorter runs of dots.

import voidcluster { Mask, Pattern, Tile }
import ./ruler { Hundredths, in_cells }
import ./samples { seeded }

// A line is solid if it's all on or all off.
fn solid_rows(pattern: Pattern) -> Int {
  dots = List.filled_by(pattern.tile.height, y => pattern.cells().count(cell => cell.y == y))
  dots.count(count => count == 0 or count == pattern.tile.width)
}

fn solid_columns(pattern: Pattern) -> Int {
  dots = List.filled_by(pattern.tile.width, x => pattern.cells().count(cell => cell.x == x))
  dots.count(count => count == 0 or count == pattern.tile.height)
}

fn solid_lines(pattern: Pattern) -> Int { solid_rows(pattern) + solid_columns(pattern) }

test "half of a 4 by 4 tile has no solid line" {
  expect solid_lines(seeded(Tile(4, 4), 1.5, each(0..100)).pattern_with_count(8)) == 0
}

test "half of a 2 by 2 tile is a diagonal" {
  pattern = seeded(Tile(2, 2), each(1.5, 2.0), each(0..100)).pattern_with_count(2)
  expect pattern.is_on(0, 0) == pattern.is_on(1, 1)
}

test "half of an 8 by 3 or an 8 by 8 tile has at most 2 solid lines" {
  (height, seed, count) = each((3, 0, 12), (8, 48, 32))
  expect solid_lines(seeded(Tile(8, height), 1.5, seed).pattern_with_count(count)) <= 2
}

test "half of a 10 by 4 tile has no solid row" {
  expect solid_rows(seeded(Tile(10, 4), 1.0, 6).pattern_with_count(20)) == 0
}

test "half of a 16 by 2 tile has at most 8 solid columns" {
  expect solid_columns(seeded(Tile(16, 2), 2.0, 0).pattern_with_count(16)) <= 8
}

// How many cells would have to change to make every line solid, given the dots in each.
fn strays(lines: [Int], length: Int) -> Int { lines.sum(dots => min(dots, length - dots)) }

// Lists the levels that are whole rows or whole columns, or are close to that.
fn striped_levels(mask: Mask) -> List<Int> {
  var rows = List.filled(mask.tile.height, 0), columns = List.filled(mask.tile.width, 0)
  var levels = List<Int>()
  for level in 1..mask.size() {
    cell = mask.cell_with_rank(level - 1) else panic("a rank is missing")
    rows[cell.y] += 1
    columns[cell.x] += 1
    changes = min(strays(rows, columns.size), strays(columns, rows.size))

    // At best, every dot would have to change, or every hole if they're fewer. Moving two dots
    // changes 4 cells, and with only 6 dots, as in half of a 4 by 3 tile, that can't be bettered.
    minority = min(level, mask.size() - level)
    if 3 * changes < minority or (minority > 6 and changes <= 4) { levels.push(level) }
  }

  levels
}

type ShortOrMediumSide = Int where 2 <= it <= 40

test "no level is close to stripes, on tiles up to 40 by 40 and at any radius from 1 to 2" (
  width: ShortOrMediumSide,
  height: ShortOrMediumSide,
  radius: Hundredths,
  seed: u32,
) {
  expect striped_levels(seeded(Tile(width, height), in_cells(radius), seed)) == []
}

test "no level is close to stripes, on each tile up to 10 by 10" {
  (width, height, radius) = (each(2..=10), each(2..=10), each(1.0, 1.25, 1.5, 2.0))
  for seed in 0..4 {
    expect striped_levels(seeded(Tile(width, height), radius, seed)) == []
  }
}

test "no level is close to stripes, on a long and narrow tile" {
  (long, narrow, radius) = (each(16, 32, 100), each(2, 3, 4), each(1.0, 1.5, 2.0))
  (width, height) = each((long, narrow), (narrow, long))
  expect striped_levels(seeded(Tile(width, height), radius, 0)) == []
}

// For each dot at this coverage, or each hole if they're fewer, the length of the run that starts
// there. A run may cross a seam, and stops counting once it has gone around the tile.
fn runs(mask: Mask, coverage: F64, across: Int, down: Int) -> List<Int> {
  pattern = mask.pattern(coverage)
  whole_line = across * mask.tile.width + down * mask.tile.height
  var lengths = List<Int>()
  for y in 0..mask.tile.height {
    for x in 0..mask.tile.width {
      var length = 0
      while length < whole_line
          and pattern.is_on(x + length * across, y + length * down) == (coverage <= 0.5) {
        length += 1
      }

      if length > 0 { lengths.push(length) }
    }
  }

  lengths
}

// Random dots make runs of every length. Stripes would make more of them.
test "a large tile has fewer short stripes than random dots do" (radius: Hundredths, seed: u32) {
  mask = seeded(Tile(64, 64), in_cells(radius), seed)
  for coverage in [0.25, 0.375, 0.5, 0.625, 0.75] {
    in_rows = runs(mask, coverage, 1, 0)
    in_columns = runs(mask, coverage, 0, 1)
    minority = min(coverage, 1.0 - coverage)
    for (length, share) in [(2, 0.95), (4, 0.8), (6, 0.8)] {
      by_chance = F64(mask.size()) * minority.powi(length)
      if by_chance < 10.0 { continue }
      found = (in_rows + in_columns).count(run => run >= length)
      expect F64(found) < share * 2.0 * by_chance
    }

    // Nor do the runs give the tile a grain, by lying more one way than the other.
    grain = in_rows.count(run => run >= 2) - in_columns.count(run => run >= 2)
    expect F64(grain.abs()) < 0.05 * F64(mask.size())
  }
}

type ShortSide = Int where 2 <= it <= 31

test "a small tile has no stripe over 6 cells long" (
  short: ShortSide,
  other: ShortOrMediumSide,
  is_tall: Bool,
  radius: Hundredths,
  seed: u32,
) {
  (width, height) = if is_tall { (short, other) } else { (other, short) }
  mask = seeded(Tile(width, height), in_cells(radius), seed)

  // Runs of dots only grow as the level rises to half, and runs of holes as it falls. So the dots
  // at half, and the holes just above it, have the longest runs of any level.
  for coverage in [0.5, 0.500001] {
    expect (runs(mask, coverage, 1, 0) + runs(mask, coverage, 0, 1)).all(run => run <= 6)
  }
}
