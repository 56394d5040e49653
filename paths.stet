// Paths that wind through all of a tile's usable cells.
//
// A step along a path skips any reserved cells. So a blur along it reaches as many usable cells on
// a hairline as in a solid area, and favors neither. Cells that are close on a path are close on
// the tile, but those on either side of a fold aren't close on the path. So several paths are added
// up, which fold in different places.

import random
import ./tile { Tile, max_cells }

// With 4, a thin part's clumping score is up to a third higher.
pub const path_count = 8

// Each path is a loop. It's stored as each cell's position on it, which is 0 for a reserved cell.
pub type Paths {
  pub readonly cells: Size,
  pub readonly length: Size,
  pub readonly positions: List<[u32; path_count]>,
}
  claim 1 <= @length <= max_cells and @positions.size == @cells
  claim every cell in @positions {
    every position in cell { position < @length }
  }

// Each path is a Hilbert curve, which starts at a random cell and wraps around the tile's edges.
pub fn Paths.new(tile: Tile, usable: [Size], edit rng: random.Rng) -> Paths {
  proved require 1 <= usable.size <= tile.usable.size
  proved require every index in usable { index < tile.usable.size }
  claim never panics
  claim result.cells == tile.usable.size

  levels = (max(tile.width, tile.height) - 1).bit_width()
  var positions = List.filled(tile.usable.size, [u32(0); path_count])
  for path in 0..path_count {
    (right, down) = (rng.below(tile.width), rng.below(tile.height))
    var stops = usable.map(index => {
      cell = tile.cell_at(index)
      (x, y) = ((cell.x + right) % tile.width, (cell.y + down) % tile.height)

      // Every other curve is turned on its side.
      (if path % 2 == 0 { along_curve(x, y, levels) } else { along_curve(y, x, levels) }, index)
    })

    // A distance that wraps only moves the place where the loop starts.
    stops.sort_by_int(((distance, _)) => Int.wrap(distance))
    for position, (_, index) in stops { positions[index][path] = u32(position) }
  }

  Paths { cells: tile.usable.size, length: usable.size, positions }
}

// How far along the Hilbert curve a cell is, in a square whose side is 2 to the power of `levels`.
fn along_curve(column: Size, row: Size, levels: Int) -> u64 {
  proved require 0 <= levels <= 32
  claim never panics

  var x = u64(column), y = u64(row), distance: u64 = 0
  for level in reverse 0..levels {
    (is_right, is_low) = (((x >> level) & 1) == 1, ((y >> level) & 1) == 1)
    distance = (distance <<% 2) | quarter(is_right, is_low)

    // The curve's first and last quarters are reflected, so that all four join up.
    if not is_low {
      swap(edit x, edit y)
      if is_right {
        x = ~x
        y = ~y
      }
    }
  }

  distance
}

table quarter(is_right: Bool, is_low: Bool) -> u64 {
  false | false => 0
  false | true  => 1
  true  | true  => 2
  true  | false => 3
}
