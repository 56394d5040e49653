// Generated tiles, and slow versions of the package's measurements for tests to compare with.

import ./kinds { Kinds }
import ./parts { divide }
import ./thin { find_groups }
import ./tile { Cell, Tile }

pub type TinySide = Int where 1 <= it <= 9

// A small tile. Each pick reserves one cell.
pub data Layout { width: TinySide, height: TinySide, picks: List<u8> }

pub fn Layout.cells(self, picks: [u8]) -> List<Cell> {
  picks.map(pick => Cell { x: Int(pick) % @width, y: Int(pick) / @width % @height })
}

pub fn Layout.tile(self) -> Tile {
  Tile(@width, @height, @cells(@picks)) catch e { panic("{e}") }
}

// The same, with 5 wholly usable columns to its right.
pub fn Layout.beside_solid(self) -> Tile {
  Tile(@width + 5, @height, @cells(@picks)) catch e { panic("{e}") }
}

pub fn usable_indexes(tile: Tile) -> List<Size> {
  List.filled_by(tile.usable.size, i => Size(i)).filter(i => tile.usable[i])
}

// The blur's weight between the cells that have two indexes.
fn weight_between(tile: Tile, radius: F64, a: Int, b: Int) -> Int {
  across = axis_weight(a % tile.width - b % tile.width, tile.width, radius)
  down = axis_weight(a / tile.width - b / tile.width, tile.height, radius)
  across * down
}

fn axis_weight(offset: Int, size: Int, radius: F64) -> Int {
  share = over_all_repeats(offset, size, radius) / over_all_repeats(0, size, radius)
  (4096.0 * share).round().to_int() else panic("not finite")
}

// Adds up a Gaussian at every whole number of tiles from an offset, out to eight radii or more.
fn over_all_repeats(offset: Int, size: Int, radius: F64) -> F64 {
  repeats = 1 + ((8.0 * radius / F64(size)).to_int() else panic("not finite"))
  var sum = 0.0
  for repeat in -repeats..=repeats {
    sum += (-F64((offset + repeat * size).pow(2)) / (2.0 * radius * radius)).exp()
  }

  sum
}

// The sum of the weights from one cell to the marked ones.
pub fn weight_to_all(tile: Tile, radius: F64, index: Int, marked: [Bool]) -> Int {
  var sum = 0
  for other, is_marked in marked {
    if is_marked { sum += weight_between(tile, radius, index, other) }
  }

  sum
}

// The cells of the box that has this one in its middle. It stops short of meeting itself.
pub fn box_around(tile: Tile, index: Int, side: Int) -> List<Size> {
  (width, height) = (min(side, tile.width), min(side, tile.height))
  cell = tile.cell_at(index)
  List.filled_by(width * height, i => {
    tile.index_of(cell.x - width / 2 + i % width, cell.y - height / 2 + i / width)
  })
}

pub fn usable_around(tile: Tile, index: Int, side: Int) -> Int {
  box_around(tile, index, side).count(other => tile.usable[other])
}

pub fn kinds_of(tile: Tile) -> Kinds { Kinds(tile, find_groups(tile)) }

// The parts of the groups that reach no farther than this.
pub fn parts_of(
  kinds: Kinds,
  cells_per_dot: Size,
  reach: F64 = F64.infinity(),
) -> List<List<Size>> {
  groups = kinds.groups.filter(group => F64(group.reach) <= reach)
  groups.flat_map(group => divide(group.cells, kinds, cells_per_dot).map(part => copy part))
}
