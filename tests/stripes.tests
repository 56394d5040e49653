// Looks for solid rows and columns, which become unbroken lines once the tile repeats.

import random
import voidcluster { Mask, Pattern, Tile }

fn seeded(width: Int, height: Int, radius: F64, seed: Int) -> Mask {
  var rng = random.new(seed)
  voidcluster.generate(Tile(width, height), radius, edit rng)
}

// A line is solid if it's all on or all off.
fn solid_rows(pattern: Pattern) -> Int {
  dots = List.filled_by(pattern.tile.height, y => pattern.cells().count(cell => cell.y == y))
  dots.count(count => count == 0 or count == pattern.tile.width)
}

fn solid_columns(pattern: Pattern) -> Int {
  dots = List.filled_by(pattern.tile.width, x => pattern.cells().count(cell => cell.x == x))
  dots.count(count => count == 0 or count == pattern.tile.height)
}

fn solid_lines(pattern: Pattern) -> Int { solid_rows(pattern) + solid_columns(pattern) }

test "half of a 4 by 4 tile has no solid line" {
  expect solid_lines(seeded(4, 4, 1.5, each(0..100)).pattern_with_count(8)) == 0
}

test "half of a 2 by 2 tile is a diagonal" {
  pattern = seeded(2, 2, each(1.5, 2.0), each(0..100)).pattern_with_count(2)
  expect pattern.is_on(0, 0) == pattern.is_on(1, 1)
}

test "half of an 8 by 3 or an 8 by 8 tile has at most 2 solid lines" {
  (height, seed, count) = each((3, 0, 12), (8, 48, 32))
  expect solid_lines(seeded(8, height, 1.5, seed).pattern_with_count(count)) <= 2
}

test "half of a 10 by 4 tile has no solid row" {
  expect solid_rows(seeded(10, 4, 1.0, 6).pattern_with_count(20)) == 0
}

test "half of a 16 by 2 tile has at most 8 solid columns" {
  expect solid_columns(seeded(16, 2, 2.0, 0).pattern_with_count(16)) <= 8
}

// How many cells would have to change to make every line solid, given the dots in each.
fn strays(lines: [Int], length: Int) -> Int { lines.sum(dots => min(dots, length - dots)) }

// Lists the levels that are whole rows or whole columns, or are close to that.
fn striped_levels(mask: Mask) -> List<Int> {
  var rows = List.filled(mask.tile.height, 0), columns = List.filled(mask.tile.width, 0)
  var levels = List<Int>()
  for level in 1..mask.size() {
    cell = mask.cell_with_rank(level - 1) else panic("a rank is missing")
    rows[cell.y] += 1
    columns[cell.x] += 1
    changes = min(strays(rows, columns.size), strays(columns, rows.size))

    // At best, every dot would have to change, or every hole if they're fewer. Moving two dots
    // changes 4 cells, and with only 6 dots, as in half of a 4 by 3 tile, that can't be bettered.
    minority = min(level, mask.size() - level)
    if 3 * changes < minority or (minority > 6 and changes <= 4) { levels.push(level) }
  }

  levels
}

type Side = Int where 2 <= it <= 40
type Hundredths = Int where 100 <= it <= 200

test "no level is close to stripes, on any tile and at any radius from 1 to 2" (
  width: Side,
  height: Side,
  radius: Hundredths,
  seed: u32,
) {
  expect striped_levels(seeded(width, height, F64(radius) / 100.0, seed)) == []
}

test "no level is close to stripes, on each tile up to 10 by 10" {
  (width, height, radius) = (each(2..=10), each(2..=10), each(1.0, 1.25, 1.5, 2.0))
  for seed in 0..4 {
    expect striped_levels(seeded(width, height, radius, seed)) == []
  }
}

test "no level is close to stripes, on a long and narrow tile" {
  (long, narrow, radius) = (each(16, 32, 100), each(2, 3, 4), each(1.0, 1.5, 2.0))
  (width, height) = each((long, narrow), (narrow, long))
  expect striped_levels(seeded(width, height, radius, 0)) == []
}
