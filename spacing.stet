// How far apart some dots would be, if they were spread evenly over a tile's usable cells.
//
// Each dot has a share of those cells, and the spacing is the side of a box that holds that share.
// Where reserved cells lie between the usable ones, that box is larger than the share.

import ./boxes { box_area, count_around }
import ./tile { Tile }

// A box only has to hold this much of a share. So the rim of a large reserved area seldom makes a
// difference, and a layout that reserves up to a quarter of the tile never does.
const enough = 0.75

// The boxes' sides are 1, 2, 4 and so on, until one is the whole tile. They're left out where they
// could make no difference.
pub type Spacing { pub readonly usable: Size, shorter_side: Size, boxes: List<Holding> }
  claim @shorter_side >= 1

// A box's area, and the mean number of usable cells in such a box when it's around one of them.
data Holding { area: F64, usable: F64 }

pub fn Spacing.new(tile: Tile) -> Spacing {
  claim never panics
  claim terminates
  claim result.usable == tile.usable.count(is_usable => is_usable)

  usable = tile.usable.count(is_usable => is_usable)
  var boxes = List<Holding>(), side = 1
  if 0.0 < F64(usable) < enough * F64(tile.usable.size) {
    while side < 2 * max(tile.width, tile.height) {
      decreases 4 * max(tile.width, tile.height) - side

      boxes.push(holding(tile, side, usable))
      side *= 2
    }
  }

  Spacing { usable, shorter_side: min(tile.width, tile.height), boxes }
}

// The distance between neighbors, if there are this many dots.
pub fn Spacing.of(self, dots: Size) -> F64 {
  require dots > 0
  claim result >= if dots <= @usable { 1.0 } else { 0.0 }
  claim never panics

  share = F64(@usable) / F64(dots)
  prove if dots <= @usable { share >= 1.0 }
  measured = @area_that_holds(enough * share)
  area = if measured > share { measured } else { share }
  side_of(area, @shorter_side)
}

// In a narrow tile, dots that are farther apart than its width fall in single file.
fn side_of(area: F64, shorter_side: Size) -> F64 {
  proved require area >= 0.0 and shorter_side >= 1
  claim result >= 0.0
  claim if area >= 1.0 { result >= 1.0 }

  max(area.sqrt(), area / F64(shorter_side))
}

// Interpolates between the first box that holds this many usable cells and the one before it.
fn Spacing.area_that_holds(self, usable: F64) -> F64 {
  var smaller = Holding { area: 0.0, usable: 0.0 }
  for box in @boxes {
    if box.usable >= usable {
      part_way = (usable - smaller.usable) / (box.usable - smaller.usable)
      return smaller.area + part_way * (box.area - smaller.area)
    }

    smaller = box
  }

  // No box was measured, so the usable cells are as good as solid.
  usable
}

// The squares of the boxes' counts add up to the sum, over each usable cell and each box around it,
// of that box's count.
fn holding(tile: Tile, side: Size, usable: Size) -> Holding {
  proved require side >= 1
  claim never panics

  area = box_area(tile, side)
  squares = count_around(tile, tile.usable, side).sum(count => count * count)
  Holding { area, usable: squares / area / F64(usable) }
}
