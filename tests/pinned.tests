// Pins the masks and sets that some seeds give. A user may store a seed in place of either, so a
// change that fails here changes their pictures. If that's meant, say so in the commit and in
// README.md.

import crc
import random
import voidcluster { Cell, Mask, Pattern, Tile }
import ./ruler { cells_of_ink }
import ./samples { seeded, seeded_set, usable_where }

// Each cell's rank in reading order, with -1 for a reserved cell.
fn ranks(mask: Mask) -> List<Int> {
  width = mask.tile.width
  List.filled_by(width * mask.tile.height, i => mask.rank_at(i % width, i / width) else -1)
}

fn checksum(mask: Mask) -> u32 { crc.crc32(0, "{ranks(mask)}") }

fn open_checksum(width: Int, height: Int, radius: F64, seed: Int) -> u32 {
  checksum(seeded(Tile(width, height), radius, seed))
}

test "a small mask keeps its ranks" {
  mask = seeded(Tile(6, 4, [Cell { x: 1, y: 0 }, Cell { x: 4, y: 2 }]), 1.5, 42)
  expect ranks(mask).chunks(6).map(row => "{row}") == [
    "[7, -1, 15, 9, 5, 16]",
    "[20, 13, 0, 19, 11, 2]",
    "[8, 4, 17, 6, -1, 14]",
    "[18, 10, 3, 21, 12, 1]",
  ]
}

// These are on both sides of each limit for the fine blur, and have radii outside 1 to 2 as well.
test open_checksum {
  3, 3, 1.5, 0    => 1868981680
  16, 16, 1.5, 1  => 3702097424
  50, 1, 1.5, 2   => 1300380168
  2, 50, 1.5, 3   => 3753424159
  40, 31, 1.5, 4  => 569812074
  32, 32, 1.0, 5  => 137619506
  32, 32, 2.0, 5  => 134321351
  33, 47, 0.3, 6  => 4258636632
  36, 32, 8.0, 7  => 2415657173
  64, 64, 1.5, 42 => 3183891032
}

test "an open tile keeps its first and last ranks" {
  mask = seeded(Tile(64, 64), 1.5, 1)
  expect [mask.rank_at(15, 42), mask.rank_at(36, 62), mask.rank_at(42, 37)] == [0, 1, 4095]
}

test "a large mask with a reserved area keeps its ranks" {
  block = List.filled_by(120, i => Cell { x: (42 + i % 12) % 48, y: 5 + i / 12 })
  expect checksum(seeded(Tile(48, 40, block), 1.5, 7)) == 4198459438
}

test "a mask whose usable cells are thinly spread keeps its ranks" {
  tile = usable_where(48, 40, (x, y) => x % 4 == 0 and y % 2 == 0)
  expect checksum(seeded(tile, 1.5, 7)) == 1024335765
}

test "a mask with both a solid part and a thin one keeps its ranks" {
  tile = usable_where(48, 40, (x, y) => x < 16 or y % 8 == 0)
  expect checksum(seeded(tile, 1.5, 7)) == 1036621503
}

// Otherwise a second mask from the same generator would change, though the first stayed the same.
test "making a mask leaves the generator where it did before" {
  var rng = random.new(42)
  _ = voidcluster.generate(Tile(12, 10), 1.5, edit rng)
  expect rng.below(1_000_000_000) == 789121925
}

// The first `solid` columns are usable, and so is every eighth row.
fn set_checksum(width: Int, height: Int, solid: Int, inks: Int, radius: F64) -> u32 {
  tile = usable_where(width, height, (x, y) => x < solid or y % 8 == 0)
  set = seeded_set(tile, inks, radius, 1)
  crc.crc32(0, "{List.filled_by(inks, ink => cells_of_ink(set, ink))}")
}

test set_checksum {
  7, 5, 7, 3, 1.5    => 1044766151
  40, 31, 40, 2, 2.0 => 3300849049
  64, 64, 64, 4, 1.5 => 2568141408
  33, 47, 33, 8, 1.0 => 100986317
  48, 40, 16, 3, 1.5 => 646893260

  // Here the solid part runs out of free cells, so its last turns are taken in the thin rows.
  48, 40, 6, 8, 1.5  => 513341998
}

fn sum_of(pattern: Pattern) -> Int { pattern.cells().sum(cell => 64 * cell.y + cell.x) }

fn expect_sums(tile: Tile, usable: Int, of_mask: [Int], of_set: [Int]) {
  mask = seeded(tile, 1.5, 1)
  expect mask.size() == usable
  expect [0.03, 0.5, 0.9].map(coverage => sum_of(mask.pattern(coverage))) == of_mask
  expect seeded_set(tile, 3, 1.5, 1).inks([0.02, 0.2, 0.5]).map(ink => sum_of(ink)) == of_set
}

test "a solid part beside lines through a grid keeps its mask and its set" {
  tile = usable_where(64, 64, (x, y) => x <= 20 or y % 8 == 2 or (x % 4 == 0 and y % 4 == 0))
  expect_sums(tile, 1848, [109172, 1857789, 3337218], [72358, 740457, 1855034])
}

test "a solid part beside squares keeps its mask and its set" {
  tile = usable_where(64, 64, (x, y) => x <= 39 or (47 <= x <= 55 and y % 16 < 9))
  expect_sums(tile, 2884, [173846, 2900402, 5229289], [120845, 1162283, 2903730])
}

test "a tile with a random fifth reserved keeps its mask and its set" {
  var rng = random.new(1)
  picks = List.filled_by(64 * 64, _ => rng.below(5))
  tile = usable_where(64, 64, (x, y) => picks[y * 64 + x] != 0)
  expect_sums(tile, 3278, [194432, 3337613, 6005294], [133522, 1334570, 3349979])
}

test "a tile of thick lines keeps its mask and its set" {
  tile = usable_where(64, 64, (_, y) => y % 16 < 5)
  expect_sums(tile, 1280, [63727, 1078381, 1954953], [46198, 427786, 1087044])
}
