// A 3 by 2 tile whose top middle cell is reserved.
fn small_mask() -> Mask { Mask.in_reading_order(Tile(3, 2, [Cell { x: 1, y: 0 }])) }

test "a new mask ranks the usable cells in reading order" {
  mask = small_mask()
  expect mask.size() == 5
  expect mask.ranks == [0, none, 1, 2, 3, 4]
  expect mask.rank_at(2, 0) == 1 and mask.rank_at(-1, 2) == 1 and mask.rank_at(1, 0) is none
  expect mask.cell_with_rank(2) == Cell { x: 0, y: 1 }
  expect mask.cell_with_rank(5) is none and mask.cell_with_rank(-1) is none
}

test "placing a cell exchanges two ranks" {
  var mask = small_mask()
  mask.place(5, 1)
  expect mask.ranks == [0, none, 4, 2, 3, 1] and mask.order == [0, 5, 3, 4, 2]
  mask.place(5, 1)
  expect mask.ranks == [0, none, 4, 2, 3, 1] and mask.order == [0, 5, 3, 4, 2]
}
