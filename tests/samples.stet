// Tiles, masks and sets for tests and scripts. It isn't a .tests file, since scripts can't import
// one.

import random
import voidcluster { Cell, InkSet, Mask, Pattern, Tile }

// How far apart a grid's cells are.
pub type Pitch = Int where 1 <= it <= 8

pub fn seeded(tile: Tile, radius: F64, seed: Int) -> Mask {
  var rng = random.new(seed)
  voidcluster.generate(tile, radius, edit rng)
}

pub fn seeded_set(tile: Tile, inks: Int, radius: F64, seed: Int) -> InkSet {
  var rng = random.new(seed)
  voidcluster.generate_ink_set(tile, inks, radius, edit rng)
}

// They're in reading order.
pub fn all_cells(width: Int, height: Int) -> List<Cell> {
  List.filled_by(width * height, i => Cell { x: i % width, y: i / width })
}

// Asks about each cell once, in reading order.
pub fn usable_where(width: Int, height: Int, is_usable: fn(Int, Int) -> Bool) -> Tile {
  Tile(width, height, all_cells(width, height).filter(cell => not is_usable(cell.x, cell.y)))
}

pub fn usable_cells(tile: Tile) -> List<Cell> {
  all_cells(tile.width, tile.height).filter(cell => not tile.is_reserved(cell.x, cell.y))
}

// A random fifth is reserved, apart from a small solid part and a hairline in row 100.
pub fn hairline_in_a_scatter() -> Tile {
  var rng = random.new(1)
  picks = List.filled_by(256 * 256, _ => rng.below(5) != 0)
  usable_where(256, 256, (x, y) => {
    (x < 8 and y < 8) or if x < 100 and 99 <= y <= 101 { y == 100 } else { picks[y * 256 + x] }
  })
}

// The first 200 columns are solid.
pub fn dashed_squares(side: Int, pitch: Int) -> Tile {
  usable_where(256, 256, (x, y) => x < 200 or (220 <= x < 220 + side and y % pitch < side))
}

pub fn includes(larger: Pattern, smaller: Pattern) -> Bool {
  smaller.cells().all(cell => larger.is_on(cell.x, cell.y))
}
