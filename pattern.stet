// A choice of which of a tile's cells are on.

import ./clumping
import ./tile { Cell, Tile }

pub type Pattern { pub readonly tile: Tile, internal readonly on: List<Bool> }
  claim @on.size == @tile.usable.size

  // A reserved cell is never on.
  claim every index, is_on in @on {
    if is_on { @tile.usable[index] }
  }

// Switches on the cells that have these indexes.
internal fn Pattern.of(take tile: Tile, indexes: [Size]) -> Pattern {
  proved require every index in indexes { index < tile.usable.size and tile.usable[index] }
  proved require every i in 0..indexes.size {
    every j in 0..i { indexes[i] != indexes[j] }
  }

  claim result.tile == old tile
  claim every index, is_on in result.on { is_on == indexes.has(index) }
  claim result.count() == indexes.size

  var on = List.filled(tile.usable.size, false)
  for index in indexes { on[index] = true }

  Pattern { tile, on }
}

pub fn Pattern.is_on(self, x: Int, y: Int) -> Bool {
  claim if result { not @tile.is_reserved(x, y) }

  @on[@tile.index_of(x, y)]
}

// Counts the cells that are on in one tile.
pub fn Pattern.count(self) -> Size { @on.count(is_on => is_on) }

// Lists the cells that are on in one tile, in reading order.
pub fn Pattern.cells(self) -> List<Cell> {
  claim result.size == @count()
  claim every cell in result { @is_on(cell.x, cell.y) }
  claim every cell in result { 0 <= cell.x < @tile.width and 0 <= cell.y < @tile.height }

  // So no cell is listed twice, and none is left out.
  claim every i in 1..result.size {
    @tile.index_of(result[i - 1].x, result[i - 1].y) < @tile.index_of(result[i].x, result[i].y)
  }

  var cells = List<Cell>()
  for index, is_on in @on {
    if is_on { cells.push(@tile.cell_at(index)) }
  }

  cells
}

// Scores how clumped the pattern is. It's near 0 for evenly spaced dots, 1 on average for dots that
// are placed at random, and more for those that gather. An empty or a full pattern scores 0.
pub fn Pattern.clumping(self) -> F64 { clumping.score(@tile, @on) }
