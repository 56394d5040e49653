// How far apart some dots would be, if they were spread evenly over a tile's usable cells.
//
// Each dot has a share of those cells, and the spacing is the side of a box that holds that share.
// Where reserved cells lie between the usable ones, that box is larger than the share.

import ./tile { Tile }

// A box only has to hold this much of a share. So the rim of a large reserved area seldom makes a
// difference, and a layout that reserves up to a quarter of the tile never does.
const enough = 0.75

// The boxes' sides are 1, 2, 4 and so on, until one is the whole tile. They're left out where they
// could make no difference.
pub type Spacing { pub readonly usable: Size, shorter_side: Size, boxes: List<Holding> }
  claim @shorter_side >= 1

// A box's area, and the mean number of usable cells in such a box when it's around one of them.
data Holding { area: F64, usable: F64 }

pub fn Spacing.new(tile: Tile) -> Spacing {
  claim never panics
  claim terminates
  claim result.usable == tile.usable.count(is_usable => is_usable)

  usable = tile.usable.count(is_usable => is_usable)
  var boxes = List<Holding>(), side = 1
  if 0.0 < F64(usable) < enough * F64(tile.usable.size) {
    while side < 2 * max(tile.width, tile.height) {
      decreases 4 * max(tile.width, tile.height) - side

      width = min(side, tile.width)
      height = min(side, tile.height)
      area = F64(width) * F64(height)
      boxes.push(Holding { area, usable: sum_of_squares(tile, width, height) / area / F64(usable) })
      side *= 2
    }
  }

  Spacing { usable, shorter_side: min(tile.width, tile.height), boxes }
}

// The distance between neighbors, if there are this many dots.
pub fn Spacing.of(self, dots: Size) -> F64 {
  require dots > 0
  claim result >= if dots <= @usable { 1.0 } else { 0.0 }
  claim never panics

  share = F64(@usable) / F64(dots)
  prove if dots <= @usable { share >= 1.0 }
  measured = @area_that_holds(enough * share)
  area = if measured > share { measured } else { share }
  side_of(area, @shorter_side)
}

// In a narrow tile, dots that are farther apart than its width fall in single file.
fn side_of(area: F64, shorter_side: Size) -> F64 {
  proved require area >= 0.0 and shorter_side >= 1
  claim result >= 0.0
  claim if area >= 1.0 { result >= 1.0 }

  max(area.sqrt(), area / F64(shorter_side))
}

// Interpolates between the first box that holds this many usable cells and the one before it.
fn Spacing.area_that_holds(self, usable: F64) -> F64 {
  var smaller = Holding { area: 0.0, usable: 0.0 }
  for box in @boxes {
    if box.usable >= usable {
      part_way = (usable - smaller.usable) / (box.usable - smaller.usable)
      return smaller.area + part_way * (box.area - smaller.area)
    }

    smaller = box
  }

  // No box was measured, so the usable cells are as good as solid.
  usable
}

// Slides a box over every position, and adds up the squares of its counts of usable cells. That's
// the sum, over each usable cell and each box around it, of that box's count.
fn sum_of_squares(tile: Tile, width: Size, height: Size) -> F64 {
  proved require 1 <= width <= tile.width and 1 <= height <= tile.height
  claim never panics

  // Each column's count, in the rows from `top` that the box covers.
  var columns = List.filled(tile.width, 0.0), squares = 0.0
  for y in 0..height { add_row(edit columns, tile, y, 1.0) }
  for top in 0..tile.height {
    var count = columns[..width].sum()
    for left, column in columns {
      squares += count * count
      count += columns[(left + width) % columns.size] - column
    }

    add_row(edit columns, tile, top, -1.0)
    add_row(edit columns, tile, (top + height) % tile.height, 1.0)
  }

  squares
}

fn add_row(edit columns: [F64], tile: Tile, y: Size, amount: F64) {
  proved require columns.size == tile.width and y < tile.height
  claim never panics

  for x, is_usable in tile.usable[y * tile.width..(y + 1) * tile.width] {
    if is_usable { columns[x] += amount }
  }
}
