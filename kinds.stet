// Tells thin cells apart by how many usable cells are around them.
//
// Even along the paths, a cell among close neighbors can find a larger gap than one whose neighbors
// are all at a distance. So if a grid and the lines through it had one quota, the lines would get
// the grid's dots.

import ./boxes { box_area, count_around, most_around }
import ./tile { Tile }

// Boxes are about as full if their odds of a cell being usable are within one step of this ratio.
// That tells 1, 2 and 3 usable cells apart, and 1, 2 and 3 reserved ones.
const odds_per_step = 1.35

// How many usable cells share an edge with a cell, and how full its box and a wider one are, in
// steps. A thick part only goes by the second of those.
pub type Kind = (Size, F64, F64)

// The kind of each of these cells, which are thin in a box that reaches this far to each side.
pub fn kinds_of(tile: Tile, cells: [Size], reach: Size) -> List<Kind> {
  proved require 1 <= reach <= 1 << 32 and every cell in cells { cell < tile.usable.size }
  claim never panics
  claim terminates
  claim result.size == cells.size

  side = 2 * reach + 1
  (counts, area) = (count_around(tile, tile.usable, side), box_area(tile, side))
  if reach == 1 {
    (wider, wider_area) = (count_around(tile, tile.usable, 5), box_area(tile, 5))
    return cells.map(cell => {
      (touching(tile, cell), steps(counts[cell], area), steps(wider[cell], wider_area))
    })
  }

  // A thick part goes by the fullest box that a cell is inside. Its cells' own boxes would split it
  // into bands, and a quota for each band would put dots too close together.
  fullest = most_around(tile, counts, reach - 1)
  cells.map(cell => (0, steps(fullest[cell], area), 0.0))
}

// This tells a cell that's in a line from one that's beside it.
fn touching(tile: Tile, index: Size) -> Size {
  proved require index < tile.usable.size

  cell = tile.cell_at(index)
  [(1, 0), (-1, 0), (0, 1), (0, -1)].count(((x, y)) => not tile.is_reserved(cell.x + x, cell.y + y))
}

fn steps(usable: F64, area: F64) -> F64 {
  ((usable / (area - usable)).ln() / odds_per_step.ln()).round()
}
