// Looks for solid rows and columns, which become unbroken lines once the tile repeats.

import random
import voidcluster { Mask, Pattern, Tile }

fn seeded(width: Int, height: Int, radius: F64, seed: Int) -> Mask {
  var rng = random.new(seed)
  voidcluster.generate(Tile(width, height), radius, edit rng)
}

// A line is solid if it's all on or all off.
fn solid_rows(pattern: Pattern) -> Int {
  dots = List.filled_by(pattern.tile.height, y => pattern.cells().count(cell => cell.y == y))
  dots.count(count => count == 0 or count == pattern.tile.width)
}

fn solid_columns(pattern: Pattern) -> Int {
  dots = List.filled_by(pattern.tile.width, x => pattern.cells().count(cell => cell.x == x))
  dots.count(count => count == 0 or count == pattern.tile.height)
}

fn solid_lines(pattern: Pattern) -> Int { solid_rows(pattern) + solid_columns(pattern) }

test "half of a 4 by 4 tile has no solid line" {
  expect solid_lines(seeded(4, 4, 1.5, each(0..100)).pattern_with_count(8)) == 0
}

test "half of a 2 by 2 tile is a diagonal" {
  pattern = seeded(2, 2, each(1.5, 2.0), each(0..100)).pattern_with_count(2)
  expect pattern.is_on(0, 0) == pattern.is_on(1, 1)
}

test "half of an 8 by 3 or an 8 by 8 tile has at most 2 solid lines" {
  (height, seed, count) = each((3, 0, 12), (8, 48, 32))
  expect solid_lines(seeded(8, height, 1.5, seed).pattern_with_count(count)) <= 2
}

test "half of a 10 by 4 tile has no solid row" {
  expect solid_rows(seeded(10, 4, 1.0, 6).pattern_with_count(20)) == 0
}

test "half of a 16 by 2 tile has at most 8 solid columns" {
  expect solid_columns(seeded(16, 2, 2.0, 0).pattern_with_count(16)) <= 8
}
