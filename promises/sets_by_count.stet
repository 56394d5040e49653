// What's promised of an ink set that's asked by counts. That its pixels agree with its patterns is
// a claim of `InkSet.ink_at_with_counts`.

part of proved

pub proof fn a_sets_inks_never_meet(set: InkSet, counts: [Int], a: Size, b: Size, x: Int, y: Int) {
  require set.can_give(counts), a < b < counts.size

  spec inks = set.inks_with_counts(counts)
  claim not (inks[a].is_on(x, y) and inks[b].is_on(x, y))
  claim if set.tile().is_reserved(x, y) { not inks[a].is_on(x, y) and not inks[b].is_on(x, y) }
}

pub proof fn an_ink_within_its_share_stays_put(
  set: InkSet,
  counts: [Int],
  others: [Int],
  ink: Size,
  x: Int,
  y: Int,
) {
  require set.can_give(counts), set.can_give(others), ink < set.ink_count
  require counts[ink] == others[ink] <= set.fair_share()
  claim set.inks_with_counts(counts)[ink].is_on(x, y)
    == set.inks_with_counts(others)[ink].is_on(x, y)

  a_larger_count_includes_one_within_the_share(set, counts, others, ink, x, y)
  a_larger_count_includes_one_within_the_share(set, others, counts, ink, x, y)
}

// So an ink that borrows keeps the cells of its fair share, whatever the others ask for.
pub proof fn a_larger_count_includes_one_within_the_share(
  set: InkSet,
  fewer: [Int],
  more: [Int],
  ink: Size,
  x: Int,
  y: Int,
) {
  require set.can_give(fewer), set.can_give(more), ink < set.ink_count
  require fewer[ink] <= min(more[ink], set.fair_share())
  claim if set.inks_with_counts(fewer)[ink].is_on(x, y) {
    set.inks_with_counts(more)[ink].is_on(x, y)
  }

  an_ink_has_the_cells_of_its_ranks(set, fewer, ink, x, y)
  an_ink_has_the_cells_of_its_ranks(set, more, ink, x, y)

  // With either count, the ink takes its own ranks first, and in the same order.
  if set.mask.rank_at(x, y) is some(rank) {
    own_ranks_come_first(Allotment(fewer, set.ink_count, set.size()), ink, rank)
    own_ranks_come_first(Allotment(more, set.ink_count, set.size()), ink, rank)
  }
}

pub proof fn raising_a_count_takes_no_cell(
  set: InkSet,
  before: [Int],
  after: [Int],
  ink: Size,
  x: Int,
  y: Int,
) {
  require set.can_give(before), set.can_give(after), ink < set.ink_count, before[ink] <= after[ink]
  require every other in 0..set.ink_count { other == ink or before[other] == after[other] }
  claim if set.inks_with_counts(before)[ink].is_on(x, y) {
    set.inks_with_counts(after)[ink].is_on(x, y)
  }

  an_ink_has_the_cells_of_its_ranks(set, before, ink, x, y)
  an_ink_has_the_cells_of_its_ranks(set, after, ink, x, y)
  if set.mask.rank_at(x, y) is some(rank) {
    raising_keeps_ranks(
      Allotment(before, set.ink_count, set.size()),
      Allotment(after, set.ink_count, set.size()),
      ink,
      rank,
    )
  }
}

pub proof fn the_set_repeats(
  set: InkSet,
  counts: [Int],
  cell: Cell,
  across: Int,
  down: Int,
  pixel: Cell,
) {
  spec tile = set.tile()

  require 0 <= cell.x < tile.width, 0 <= cell.y < tile.height, set.can_give(counts)
  require pixel.x == cell.x + across * tile.width, pixel.y == cell.y + down * tile.height

  claim set.ink_at_with_counts(pixel.x, pixel.y, counts)
    == set.ink_at_with_counts(cell.x, cell.y, counts)

  the_tile_repeats(tile, cell, across, down, pixel)
}
