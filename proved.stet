// The package's promises about several calls, in terms of what a user can see.

import ./coverage { darker_has_no_fewer }
import ./mask { Mask }
import ./tile { Cell, Tile }

pub proof fn just_the_given_cells_are_reserved(
  width: Int,
  height: Int,
  reserved: [Cell],
  cell: Cell,
) {
  require 0 <= cell.x < width, 0 <= cell.y < height
  claim if Tile.new(width, height, reserved) returns tile {
    tile.is_reserved(cell.x, cell.y) == reserved.has(cell)
  }
}

pub proof fn no_rank_is_shared(mask: Mask, x: Int, y: Int, other_x: Int, other_y: Int) {
  require 0 <= x < mask.tile.width, 0 <= y < mask.tile.height
  require 0 <= other_x < mask.tile.width, 0 <= other_y < mask.tile.height
  require mask.rank_at(x, y) is not none, mask.rank_at(x, y) == mask.rank_at(other_x, other_y)
  claim x == other_x and y == other_y
}

pub proof fn more_cells_include_fewer(mask: Mask, fewer: Int, more: Int, x: Int, y: Int) {
  require 0 <= fewer <= more <= mask.size()
  claim if mask.pattern_with_count(fewer).is_on(x, y) { mask.pattern_with_count(more).is_on(x, y) }
}

pub proof fn darker_includes_lighter(mask: Mask, lighter: F64, darker: F64, x: Int, y: Int) {
  require 0.0 <= lighter <= darker <= 1.0
  claim if mask.pattern(lighter).is_on(x, y) { mask.pattern(darker).is_on(x, y) }

  darker_has_no_fewer(lighter, darker, mask.size())
}

pub proof fn inks_never_meet(mask: Mask, coverages: [F64], a: Size, b: Size, x: Int, y: Int) {
  require a < b < coverages.size
  claim if mask.inks(coverages) returns inks { not (inks[a].is_on(x, y) and inks[b].is_on(x, y)) }
}
