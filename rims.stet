// Finds where a dot may go in place of a cell on the rim of a reserved area.
//
// Once dots are farther apart than a reserved area is wide, the middle of a gap between them often
// falls inside it. The best usable cell is then on its rim, so added dots would line that.

import ./tile { Tile }

pub table Direction | across: Int | down: Int {
  sideways          | 1           | 0
  upright           | 0           | 1
}

// The cell itself, and if it has a reserved one on just one side, the usable ones in a row on its
// other side. There are at most `depth` of those.
pub fn inward_from(tile: Tile, index: Size, direction: Direction, depth: Size) -> List<Size> {
  proved require index < tile.usable.size
  claim never panics
  claim every other in result { other < tile.usable.size }

  cell = tile.cell_at(index)
  is_after_rim = tile.is_reserved(cell.x - direction.across, cell.y - direction.down)
  is_before_rim = tile.is_reserved(cell.x + direction.across, cell.y + direction.down)
  var cells: List<Size> = [index]
  if is_after_rim == is_before_rim { return cells }

  for steps in 1..=depth {
    offset = if is_after_rim { steps } else { -steps }
    other = tile.index_of(cell.x + offset * direction.across, cell.y + offset * direction.down)
    if not tile.usable[other] { break }
    cells.push(other)
  }

  cells
}
