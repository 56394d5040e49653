// The package's promises about several calls, in terms of what a user can see.

import ./allotment {
  Allotment, full_counts_give_every_rank, own_ranks_come_first, raising_keeps_ranks,
}
import ./coverage {
  are_coverages, can_share, darker_has_no_fewer, equal_coverages_round_alike, fair_part, is_dark,
  is_solid, just_dark_colors_are_too_much, light_inks_fit, nearest_count, nearly_all_is_all,
  rounding_allowance, running_total,
}
import ./dark { reduce }
import ./ink_counts { may_gain }
import ./ink_set { InkSet }
import ./mask { Mask, cells_for }
import ./pattern { Pattern }
import ./tile { Cell, Tile, max_cells }

// The claims share this constant with the code, so this is what holds them to the promised number.
pub proof fn the_allowance_is_a_billionth() { claim rounding_allowance == 1e-9 }

pub proof fn just_the_given_cells_are_reserved(
  width: Int,
  height: Int,
  reserved: [Cell],
  cell: Cell,
) {
  require 0 <= cell.x < width, 0 <= cell.y < height
  claim if Tile.new(width, height, reserved) returns tile {
    tile.is_reserved(cell.x, cell.y) == reserved.has(cell)
  }
}

pub proof fn no_rank_is_shared(mask: Mask, x: Int, y: Int, other_x: Int, other_y: Int) {
  require 0 <= x < mask.tile.width, 0 <= y < mask.tile.height
  require 0 <= other_x < mask.tile.width, 0 <= other_y < mask.tile.height
  require mask.rank_at(x, y) is not none, mask.rank_at(x, y) == mask.rank_at(other_x, other_y)
  claim x == other_x and y == other_y
}

pub proof fn more_cells_include_fewer(mask: Mask, fewer: Int, more: Int, x: Int, y: Int) {
  require 0 <= fewer <= more <= mask.size()
  claim if mask.pattern_with_count(fewer).is_on(x, y) { mask.pattern_with_count(more).is_on(x, y) }
}

pub proof fn darker_includes_lighter(mask: Mask, lighter: F64, darker: F64, x: Int, y: Int) {
  require 0.0 <= lighter <= darker <= 1.0
  claim if mask.pattern(lighter).is_on(x, y) { mask.pattern(darker).is_on(x, y) }

  darker_has_no_fewer(lighter, darker, mask.size())
}

pub proof fn inks_never_meet(mask: Mask, coverages: [F64], a: Size, b: Size, x: Int, y: Int) {
  require a < b < coverages.size
  claim if mask.inks(coverages) returns inks { not (inks[a].is_on(x, y) and inks[b].is_on(x, y)) }
}

// The inks' cells together are the pattern for their total, so they're as evenly scattered.
pub proof fn inks_make_the_pattern_for_their_total(mask: Mask, coverages: [F64], x: Int, y: Int) {
  spec total = running_total(coverages, coverages.size)

  require can_share(coverages), 0.0 <= total <= 1.0

  claim (mask.ink_at(x, y, coverages) is not none) == mask.is_on(x, y, total)
}

// The total may fall a little short of 1, as ten coverages of 0.1 do in floating point.
pub proof fn full_inks_leave_no_blank(mask: Mask, coverages: [F64], x: Int, y: Int) {
  require can_share(coverages), running_total(coverages, coverages.size) >= 1.0 - 1e-11
  claim (mask.ink_at(x, y, coverages) is none) == mask.tile.is_reserved(x, y)

  nearly_all_is_all(min(running_total(coverages, coverages.size), 1.0), mask.size())
}

// Being within one cell of its share would still let an unused ink speckle the picture.
pub proof fn an_unused_ink_takes_no_pixel(mask: Mask, coverages: [F64], ink: Size, x: Int, y: Int) {
  require can_share(coverages), ink < coverages.size, coverages[ink] == 0.0
  claim not mask.inks(coverages)[ink].is_on(x, y)
  claim mask.ink_at(x, y, coverages) != ink

  prove cells_for(coverages, ink + 1, mask.size()) == cells_for(coverages, ink, mask.size())
}

// A pixel that's a whole number of tiles from a cell is that cell.
pub proof fn the_tile_repeats(tile: Tile, cell: Cell, across: Int, down: Int, pixel: Cell) {
  require 0 <= cell.x < tile.width, 0 <= cell.y < tile.height
  require pixel.x == cell.x + across * tile.width, pixel.y == cell.y + down * tile.height
  claim tile.index_of(pixel.x, pixel.y) == cell.y * tile.width + cell.x

  prove pixel.x.floor_mod(tile.width) == cell.x
  prove pixel.y.floor_mod(tile.height) == cell.y
}

// The same, of the lookups that a user calls.
pub proof fn the_mask_repeats(
  mask: Mask,
  pattern: Pattern,
  cell: Cell,
  across: Int,
  down: Int,
  pixel: Cell,
) {
  require 0 <= cell.x < mask.tile.width, 0 <= cell.y < mask.tile.height, pattern.tile == mask.tile
  require pixel.x == cell.x + across * mask.tile.width, pixel.y == cell.y + down * mask.tile.height
  claim mask.tile.is_reserved(pixel.x, pixel.y) == mask.tile.is_reserved(cell.x, cell.y)
  claim mask.rank_at(pixel.x, pixel.y) == mask.rank_at(cell.x, cell.y)
  claim pattern.is_on(pixel.x, pixel.y) == pattern.is_on(cell.x, cell.y)

  the_tile_repeats(mask.tile, cell, across, down, pixel)
}

pub proof fn a_sets_inks_never_meet(set: InkSet, counts: [Int], a: Size, b: Size, x: Int, y: Int) {
  require set.can_give(counts), a < b < counts.size

  spec inks = set.inks_with_counts(counts)
  claim not (inks[a].is_on(x, y) and inks[b].is_on(x, y))
  claim if set.tile().is_reserved(x, y) { not inks[a].is_on(x, y) and not inks[b].is_on(x, y) }
}

pub proof fn a_pixel_agrees(set: InkSet, counts: [Int], ink: Size, x: Int, y: Int) {
  require set.can_give(counts), ink < set.ink_count
  claim set.inks_with_counts(counts)[ink].is_on(x, y)
    == (set.ink_at_with_counts(x, y, counts) == ink)
}

pub proof fn an_ink_within_its_share_stays_put(
  set: InkSet,
  counts: [Int],
  others: [Int],
  ink: Size,
  x: Int,
  y: Int,
) {
  require set.can_give(counts), set.can_give(others), ink < set.ink_count
  require counts[ink] == others[ink] <= set.fair_share()
  claim set.inks_with_counts(counts)[ink].is_on(x, y)
    == set.inks_with_counts(others)[ink].is_on(x, y)

  a_larger_count_includes_one_within_the_share(set, counts, others, ink, x, y)
  a_larger_count_includes_one_within_the_share(set, others, counts, ink, x, y)
}

// So an ink that borrows keeps the cells of its fair share, whatever the others ask for.
pub proof fn a_larger_count_includes_one_within_the_share(
  set: InkSet,
  fewer: [Int],
  more: [Int],
  ink: Size,
  x: Int,
  y: Int,
) {
  require set.can_give(fewer), set.can_give(more), ink < set.ink_count
  require fewer[ink] <= min(more[ink], set.fair_share())
  claim if set.inks_with_counts(fewer)[ink].is_on(x, y) {
    set.inks_with_counts(more)[ink].is_on(x, y)
  }

  a_pixel_agrees(set, fewer, ink, x, y)
  a_pixel_agrees(set, more, ink, x, y)
  if set.mask.rank_at(x, y) is some(rank) {
    own_ranks_come_first(Allotment(fewer, set.ink_count, set.size()), ink, rank)
    own_ranks_come_first(Allotment(more, set.ink_count, set.size()), ink, rank)
  }
}

pub proof fn raising_a_count_takes_no_cell(
  set: InkSet,
  before: [Int],
  after: [Int],
  ink: Size,
  x: Int,
  y: Int,
) {
  require set.can_give(before), set.can_give(after), ink < set.ink_count, before[ink] <= after[ink]
  require every other in 0..set.ink_count { other == ink or before[other] == after[other] }
  claim if set.inks_with_counts(before)[ink].is_on(x, y) {
    set.inks_with_counts(after)[ink].is_on(x, y)
  }

  a_pixel_agrees(set, before, ink, x, y)
  a_pixel_agrees(set, after, ink, x, y)
  if set.mask.rank_at(x, y) is some(rank) {
    raising_keeps_ranks(
      Allotment(before, set.ink_count, set.size()),
      Allotment(after, set.ink_count, set.size()),
      ink,
      rank,
    )
  }
}

// Only the heaviest ink of a solid can be given more than its own coverage asks for.
pub proof fn a_light_coverage_is_rounded_alone(set: InkSet, coverages: [F64], ink: Size) {
  require set.can_cover(coverages), can_share(coverages), ink < set.ink_count

  spec rounded = nearest_count(coverages[ink], set.size())

  require rounded <= set.fair_share(), not may_gain(coverages, ink)

  claim set.counts_for(coverages)[ink] == rounded
}

// The coverage is the one that the user gives, however dark either color is.
pub proof fn a_light_coverage_stays_put(
  set: InkSet,
  color: [F64],
  other: [F64],
  ink: Size,
  x: Int,
  y: Int,
) {
  require set.can_cover(color), set.can_cover(other), ink < set.ink_count, color[ink] == other[ink]
  require nearest_count(color[ink], set.size()) <= set.fair_share()

  // An ink that asks for a whole fair part may be given the cells that rounding leaves blank.
  require color[ink] < 1.0 / F64(set.ink_count) - rounding_allowance

  claim set.inks(color)[ink].is_on(x, y) == set.inks(other)[ink].is_on(x, y)

  a_set_is_asked_alike_by_coverage(set, color, x, y)
  a_set_is_asked_alike_by_coverage(set, other, x, y)
  equal_coverages_round_alike(color[ink], other[ink], set.size())
  no_color_changes_a_light_count(set, color, ink)
  no_color_changes_a_light_count(set, other, ink)
  if set.counts_for(color) returns counts and set.counts_for(other) returns others {
    an_ink_within_its_share_stays_put(set, counts, others, ink, x, y)
  }
}

// In any color, an ink has the cells of its own coverage, as far as its fair share.
pub proof fn no_color_takes_an_inks_own_cells(
  set: InkSet,
  color: [F64],
  fewer: [Int],
  ink: Size,
  x: Int,
  y: Int,
) {
  require set.can_cover(color), set.can_give(fewer), ink < set.ink_count
  require fewer[ink] <= min(nearest_count(color[ink], set.size()), set.fair_share())
  claim if set.inks_with_counts(fewer)[ink].is_on(x, y) { set.inks(color)[ink].is_on(x, y) }

  if set.counts_for(color) returns counts {
    a_larger_count_includes_one_within_the_share(set, fewer, counts, ink, x, y)
  }
}

pub proof fn a_set_is_asked_alike_by_coverage(set: InkSet, coverages: [F64], x: Int, y: Int) {
  require set.can_cover(coverages)

  spec counts = set.counts_for(coverages)
  claim set.inks(coverages) == set.inks_with_counts(counts)
  claim set.together(coverages) == set.together_with_counts(counts)
  claim set.ink_at(x, y, coverages) == set.ink_at_with_counts(x, y, counts)
  claim if is_solid(coverages) { counts.sum() == set.size() }
}

// The reduced coverages aren't reduced again, so all that's claimed of rounding holds for them.
pub proof fn a_dark_color_prints_as_its_reduced_one(set: InkSet, coverages: [F64]) {
  require set.can_cover(coverages), is_dark(coverages)

  spec reduced = reduce(coverages)
  claim set.can_cover(reduced) and can_share(reduced) and is_solid(reduced)
  claim set.counts_for(coverages) == set.counts_for(reduced)

  just_dark_colors_are_too_much(reduced)
}

pub proof fn a_solid_color_leaves_no_blank(set: InkSet, coverages: [F64], x: Int, y: Int) {
  require set.can_cover(coverages), is_solid(coverages)
  claim (set.ink_at(x, y, coverages) is none) == set.tile().is_reserved(x, y)
  claim set.together(coverages).is_on(x, y) != set.tile().is_reserved(x, y)

  a_set_is_asked_alike_by_coverage(set, coverages, x, y)
  if set.counts_for(coverages) returns counts { full_counts_leave_no_blank(set, counts, x, y) }
}

proof fn full_counts_leave_no_blank(set: InkSet, counts: [Int], x: Int, y: Int) {
  require set.can_give(counts), counts.sum() == set.size()
  claim (set.ink_at_with_counts(x, y, counts) is none) == set.tile().is_reserved(x, y)

  if set.mask.rank_at(x, y) is some(rank) {
    full_counts_give_every_rank(Allotment(counts, set.ink_count, set.size()), rank)
  }
}

// Neither reducing nor filling the tile may speckle a color with an ink that isn't in it.
pub proof fn a_sets_unused_ink_gets_nothing(set: InkSet, coverages: [F64], ink: Size) {
  require set.can_cover(coverages), ink < set.ink_count, coverages[ink] == 0.0
  claim set.counts_for(coverages)[ink] == 0

  no_color_changes_a_light_count(set, coverages, ink)
}

pub proof fn no_color_changes_a_light_count(set: InkSet, coverages: [F64], ink: Size) {
  require set.can_cover(coverages), ink < set.ink_count

  spec rounded = nearest_count(coverages[ink], set.size())

  require rounded <= set.fair_share(),
    coverages[ink] < 1.0 / F64(set.ink_count) - rounding_allowance

  claim set.counts_for(coverages)[ink] == rounded

  // Either way, what's rounded is a color that a mask would accept, with this ink unchanged.
  if is_dark(coverages) {
    a_dark_color_prints_as_its_reduced_one(set, coverages)
    spec reduced = reduce(coverages)
    prove coverages[ink] <= fair_part(coverages.size)
    prove reduced[ink] == coverages[ink]
    equal_coverages_round_alike(reduced[ink], coverages[ink], set.size())
    a_light_ink_never_gains(reduced, ink)
    a_light_coverage_is_rounded_alone(set, reduced, ink)
  } else {
    just_dark_colors_are_too_much(coverages)
    a_light_ink_never_gains(coverages, ink)
    a_light_coverage_is_rounded_alone(set, coverages, ink)
  }
}

proof fn a_light_ink_never_gains(coverages: [F64], ink: Size) {
  require 2 <= coverages.size <= 8, are_coverages(coverages), ink < coverages.size
  require coverages[ink] < 1.0 / F64(coverages.size) - rounding_allowance
  claim not may_gain(coverages, ink) by {
    if may_gain(coverages, ink) { light_inks_fit(coverages, coverages[ink], coverages.size) }
  }
}

pub proof fn the_set_repeats(
  set: InkSet,
  counts: [Int],
  cell: Cell,
  across: Int,
  down: Int,
  pixel: Cell,
) {
  spec tile = set.tile()

  require 0 <= cell.x < tile.width, 0 <= cell.y < tile.height, set.can_give(counts)
  require pixel.x == cell.x + across * tile.width, pixel.y == cell.y + down * tile.height

  claim set.ink_at_with_counts(pixel.x, pixel.y, counts)
    == set.ink_at_with_counts(cell.x, cell.y, counts)

  the_tile_repeats(tile, cell, across, down, pixel)
}
