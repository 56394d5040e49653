// What's promised of an ink set that's asked by coverages.

part of proved

pub proof fn a_set_is_asked_alike_by_coverage(set: InkSet, coverages: [F64], x: Int, y: Int) {
  require set.can_cover(coverages)

  spec counts = set.counts_for(coverages)
  claim set.inks(coverages) == set.inks_with_counts(counts)
  claim set.together(coverages) == set.together_with_counts(counts)
  claim set.ink_at(x, y, coverages) == set.ink_at_with_counts(x, y, counts)
  claim if is_solid(coverages) { counts.sum() == set.size() }
}

pub proof fn a_solid_color_leaves_no_blank(set: InkSet, coverages: [F64], x: Int, y: Int) {
  require set.can_cover(coverages), is_solid(coverages)
  claim (set.ink_at(x, y, coverages) is none) == set.tile().is_reserved(x, y)
  claim set.together(coverages).is_on(x, y) != set.tile().is_reserved(x, y)

  a_set_is_asked_alike_by_coverage(set, coverages, x, y)
  if set.counts_for(coverages) returns counts { full_counts_leave_no_blank(set, counts, x, y) }
}

// Neither reducing nor filling the tile may speckle a color with an ink that isn't in it.
pub proof fn a_sets_unused_ink_gets_nothing(set: InkSet, coverages: [F64], ink: Size) {
  require set.can_cover(coverages), ink < set.ink_count, coverages[ink] == 0.0
  claim set.counts_for(coverages)[ink] == 0

  no_color_changes_a_light_count(set, coverages, ink)
}

// In any color, an ink has the cells of its own coverage, as far as its fair share.
pub proof fn no_color_takes_an_inks_own_cells(
  set: InkSet,
  color: [F64],
  fewer: [Int],
  ink: Size,
  x: Int,
  y: Int,
) {
  require set.can_cover(color), set.can_give(fewer), ink < set.ink_count
  require fewer[ink] <= min(nearest_count(color[ink], set.size()), set.fair_share())
  claim if set.inks_with_counts(fewer)[ink].is_on(x, y) { set.inks(color)[ink].is_on(x, y) }

  if set.counts_for(color) returns counts {
    a_larger_count_includes_one_within_the_share(set, fewer, counts, ink, x, y)
  }
}

// A light ink has its coverage's nearest count, and the same cells, in any two colors. The coverage
// is the one that the user gives, however dark either color is.
pub proof fn a_light_coverage_stays_put(
  set: InkSet,
  color: [F64],
  other: [F64],
  ink: Size,
  x: Int,
  y: Int,
) {
  require set.can_cover(color), set.can_cover(other), ink < set.ink_count, color[ink] == other[ink]
  require nearest_count(color[ink], set.size()) <= set.fair_share()

  // An ink that asks for a whole fair part may be given the cells that rounding leaves blank.
  require color[ink] < 1.0 / F64(set.ink_count) - rounding_allowance

  claim set.counts_for(color)[ink] == nearest_count(color[ink], set.size())
  claim set.inks(color)[ink].is_on(x, y) == set.inks(other)[ink].is_on(x, y)

  a_set_is_asked_alike_by_coverage(set, color, x, y)
  a_set_is_asked_alike_by_coverage(set, other, x, y)
  equal_coverages_round_alike(color[ink], other[ink], set.size())

  // Both colors give the ink the same count, and so the same cells.
  no_color_changes_a_light_count(set, color, ink)
  no_color_changes_a_light_count(set, other, ink)
  if set.counts_for(color) returns counts and set.counts_for(other) returns others {
    an_ink_within_its_share_stays_put(set, counts, others, ink, x, y)
  }
}

// The reduced coverages aren't reduced again, so all that's claimed of rounding holds for them.
pub proof fn a_dark_color_prints_as_its_reduced_one(set: InkSet, coverages: [F64]) {
  require set.can_cover(coverages), is_dark(coverages)

  spec reduced = reduce(coverages)
  claim set.can_cover(reduced) and can_share(reduced) and is_solid(reduced)
  claim set.counts_for(coverages) == set.counts_for(reduced)

  just_dark_colors_are_too_much(reduced)
}
