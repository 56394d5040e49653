// Steps in the proofs of the promises.

part of proved

// A pixel that's a whole number of tiles from a cell is that cell.
proof fn the_tile_repeats(tile: Tile, cell: Cell, across: Int, down: Int, pixel: Cell) {
  require 0 <= cell.x < tile.width, 0 <= cell.y < tile.height
  require pixel.x == cell.x + across * tile.width, pixel.y == cell.y + down * tile.height
  claim tile.index_of(pixel.x, pixel.y) == cell.y * tile.width + cell.x

  prove pixel.x.floor_mod(tile.width) == cell.x
  prove pixel.y.floor_mod(tile.height) == cell.y
}

proof fn an_ink_has_the_cells_of_its_ranks(set: InkSet, counts: [Int], ink: Size, x: Int, y: Int) {
  require set.can_give(counts), ink < set.ink_count

  spec allotment = Allotment(counts, set.ink_count, set.size())
  spec has_rank = set.mask.rank_at(x, y) is some(rank) and allotment.gives(ink, rank)
  claim set.inks_with_counts(counts)[ink].is_on(x, y) == has_rank

  prove (set.ink_at_with_counts(x, y, counts) == ink) == has_rank
}

proof fn full_counts_leave_no_blank(set: InkSet, counts: [Int], x: Int, y: Int) {
  require set.can_give(counts), counts.sum() == set.size()
  claim (set.ink_at_with_counts(x, y, counts) is none) == set.tile().is_reserved(x, y)

  if set.mask.rank_at(x, y) is some(rank) {
    full_counts_give_every_rank(Allotment(counts, set.ink_count, set.size()), rank)
  }
}

// This is the main step of `a_light_coverage_stays_put`, and the two below are its own steps.
proof fn no_color_changes_a_light_count(set: InkSet, coverages: [F64], ink: Size) {
  require set.can_cover(coverages), ink < set.ink_count

  spec rounded = nearest_count(coverages[ink], set.size())

  require rounded <= set.fair_share(),
    coverages[ink] < 1.0 / F64(set.ink_count) - rounding_allowance

  claim set.counts_for(coverages)[ink] == rounded

  // Either way, what's rounded is a color that a mask would accept, with this ink unchanged.
  if is_dark(coverages) {
    a_dark_color_prints_as_its_reduced_one(set, coverages)
    spec reduced = reduce(coverages)
    prove coverages[ink] <= fair_part(coverages.size)
    prove reduced[ink] == coverages[ink]
    equal_coverages_round_alike(reduced[ink], coverages[ink], set.size())
    a_light_ink_never_gains(reduced, ink)
    an_ink_that_cannot_gain_keeps_its_count(set, reduced, ink)
  } else {
    just_dark_colors_are_too_much(coverages)
    a_light_ink_never_gains(coverages, ink)
    an_ink_that_cannot_gain_keeps_its_count(set, coverages, ink)
  }
}

// Only the heaviest ink of a solid can be given more than its own coverage asks for.
proof fn an_ink_that_cannot_gain_keeps_its_count(set: InkSet, coverages: [F64], ink: Size) {
  require set.can_cover(coverages), can_share(coverages), ink < set.ink_count

  spec rounded = nearest_count(coverages[ink], set.size())

  require rounded <= set.fair_share(), not may_gain(coverages, ink)

  claim set.counts_for(coverages)[ink] == rounded
}

proof fn a_light_ink_never_gains(coverages: [F64], ink: Size) {
  require 2 <= coverages.size <= 8, are_coverages(coverages), ink < coverages.size
  require coverages[ink] < 1.0 / F64(coverages.size) - rounding_allowance
  claim not may_gain(coverages, ink) by {
    if may_gain(coverages, ink) { light_inks_fit(coverages, coverages[ink], coverages.size) }
  }
}
