// Generated tiles, and slow versions of the package's measurements for tests to compare with.

import ./tile { Cell, Tile }

pub type Side = Int where 1 <= it <= 9

// A small tile. Each pick reserves one cell.
pub data Layout { width: Side, height: Side, picks: List<u8> }

pub fn Layout.cells(self, picks: [u8]) -> List<Cell> {
  picks.map(pick => Cell { x: Int(pick) % @width, y: Int(pick) / @width % @height })
}

pub fn Layout.tile(self) -> Tile {
  Tile(@width, @height, @cells(@picks)) catch e { panic("{e}") }
}

// The blur's weight between the cells that have two indexes.
pub fn weight_between(tile: Tile, radius: F64, a: Int, b: Int) -> Int {
  across = wrapped_distance(a % tile.width, b % tile.width, tile.width)
  down = wrapped_distance(a / tile.width, b / tile.width, tile.height)
  gaussian(across, radius) * gaussian(down, radius)
}

pub fn wrapped_distance(a: Int, b: Int, size: Int) -> Int {
  min((a - b).abs(), size - (a - b).abs())
}

fn gaussian(distance: Int, radius: F64) -> Int {
  height = (-F64(distance * distance) / (2.0 * radius * radius)).exp()
  (4096.0 * height).round().to_int() else panic("not finite")
}

// The sum of the weights from one cell to the marked ones.
pub fn weight_to_all(tile: Tile, radius: F64, index: Int, marked: [Bool]) -> Int {
  var sum = 0
  for other, is_marked in marked {
    if is_marked { sum += weight_between(tile, radius, index, other) }
  }

  sum
}
