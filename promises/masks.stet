// What's promised of a mask, and then of the inks that share one.

part of proved

pub proof fn just_the_given_cells_are_reserved(
  width: Int,
  height: Int,
  reserved: [Cell],
  cell: Cell,
) {
  require 0 <= cell.x < width, 0 <= cell.y < height
  claim if Tile.new(width, height, reserved) returns tile {
    tile.is_reserved(cell.x, cell.y) == reserved.has(cell)
  }
}

pub proof fn no_rank_is_shared(mask: Mask, x: Int, y: Int, other_x: Int, other_y: Int) {
  require 0 <= x < mask.tile.width, 0 <= y < mask.tile.height
  require 0 <= other_x < mask.tile.width, 0 <= other_y < mask.tile.height
  require mask.rank_at(x, y) is not none, mask.rank_at(x, y) == mask.rank_at(other_x, other_y)
  claim x == other_x and y == other_y
}

pub proof fn more_cells_include_fewer(mask: Mask, fewer: Int, more: Int, x: Int, y: Int) {
  require 0 <= fewer <= more <= mask.size()
  claim if mask.pattern_with_count(fewer).is_on(x, y) { mask.pattern_with_count(more).is_on(x, y) }
}

pub proof fn darker_includes_lighter(mask: Mask, lighter: F64, darker: F64, x: Int, y: Int) {
  require 0.0 <= lighter <= darker <= 1.0
  claim if mask.pattern(lighter).is_on(x, y) { mask.pattern(darker).is_on(x, y) }

  darker_has_no_fewer(lighter, darker, mask.size())
}

// A pixel that's a whole number of tiles from a cell is looked up as that cell.
pub proof fn the_mask_repeats(
  mask: Mask,
  pattern: Pattern,
  cell: Cell,
  across: Int,
  down: Int,
  pixel: Cell,
) {
  require 0 <= cell.x < mask.tile.width, 0 <= cell.y < mask.tile.height, pattern.tile == mask.tile
  require pixel.x == cell.x + across * mask.tile.width, pixel.y == cell.y + down * mask.tile.height
  claim mask.tile.is_reserved(pixel.x, pixel.y) == mask.tile.is_reserved(cell.x, cell.y)
  claim mask.rank_at(pixel.x, pixel.y) == mask.rank_at(cell.x, cell.y)
  claim pattern.is_on(pixel.x, pixel.y) == pattern.is_on(cell.x, cell.y)

  the_tile_repeats(mask.tile, cell, across, down, pixel)
}

pub proof fn inks_never_meet(mask: Mask, coverages: [F64], a: Size, b: Size, x: Int, y: Int) {
  require a < b < coverages.size
  claim if mask.inks(coverages) returns inks { not (inks[a].is_on(x, y) and inks[b].is_on(x, y)) }
}

// The inks' cells together are the pattern for their total, so they're as evenly scattered.
pub proof fn inks_make_the_pattern_for_their_total(mask: Mask, coverages: [F64], x: Int, y: Int) {
  spec total = running_total(coverages, coverages.size)

  require can_share(coverages), 0.0 <= total <= 1.0

  claim (mask.ink_at(x, y, coverages) is not none) == mask.is_on(x, y, total)
}

// The total may fall a little short of 1, as ten coverages of 0.1 do in floating point.
pub proof fn full_inks_leave_no_blank(mask: Mask, coverages: [F64], x: Int, y: Int) {
  require can_share(coverages), running_total(coverages, coverages.size) >= 1.0 - 1e-11
  claim (mask.ink_at(x, y, coverages) is none) == mask.tile.is_reserved(x, y)

  nearly_all_is_all(min(running_total(coverages, coverages.size), 1.0), mask.size())
}

// Being within one cell of its share would still let an unused ink speckle the picture.
pub proof fn an_unused_ink_takes_no_pixel(mask: Mask, coverages: [F64], ink: Size, x: Int, y: Int) {
  require can_share(coverages), ink < coverages.size, coverages[ink] == 0.0
  claim not mask.inks(coverages)[ink].is_on(x, y)
  claim mask.ink_at(x, y, coverages) != ink

  prove cells_for(coverages, ink + 1, mask.size()) == cells_for(coverages, ink, mask.size())
}
