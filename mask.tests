// A 3 by 2 tile whose top middle cell is reserved.
fn small_mask() -> Mask { Mask.in_reading_order(Tile(3, 2, [Cell { x: 1, y: 0 }])) }

test "a new mask ranks the usable cells in reading order" {
  mask = small_mask()
  expect mask.size() == 5
  expect mask.ranks == [0, none, 1, 2, 3, 4]
  expect mask.rank_at(2, 0) == 1 and mask.rank_at(-1, 2) == 1 and mask.rank_at(1, 0) is none
  expect mask.cell_with_rank(2) == Cell { x: 0, y: 1 }
  expect mask.cell_with_rank(5) is none and mask.cell_with_rank(-1) is none
}

test "placing a cell exchanges two ranks" {
  var mask = small_mask()
  mask.place(5, 1)
  expect mask.ranks == [0, none, 4, 2, 3, 1] and mask.order == [0, 5, 3, 4, 2]
  mask.place(5, 1)
  expect mask.ranks == [0, none, 4, 2, 3, 1] and mask.order == [0, 5, 3, 4, 2]
}

test "a count switches on the lowest ranks" {
  var mask = small_mask()
  mask.place(5, 0)
  pattern = mask.pattern_with_count(2)
  expect pattern.cells() == [Cell { x: 2, y: 0 }, Cell { x: 2, y: 1 }] and pattern.count() == 2
  expect pattern.is_on(-1, 7) and not pattern.is_on(0, 0)
  expect mask.pattern_with_count(0).cells().is_empty()
  expect mask.pattern_with_count(6) fails :bad_count(6, 5)
  expect mask.pattern_with_count(-1) fails :bad_count(-1, 5)
}

test "a coverage is a share of the usable cells, rounded to the nearest" {
  (coverage, count) = each((0.0, 0), (0.09, 0), (0.11, 1), (0.5, 3), (0.89, 4), (0.91, 5), (1.0, 5))
  mask = small_mask()
  expect mask.count_for(coverage) == count
  expect mask.pattern(coverage).on == mask.pattern_with_count(count).on
  expect mask.is_on(0, 1, coverage) == (count > 2)
  expect not mask.is_on(1, 0, coverage)
}

test "a coverage outside 0 to 1 is refused, even at a reserved cell" {
  coverage = each(-0.001, 1.001, F64.infinity(), 0.0 / 0.0)
  expect small_mask().pattern(coverage) fails :bad_coverage(_)
  expect small_mask().is_on(1, 0, coverage) fails :bad_coverage(_)
}
