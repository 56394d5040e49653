test "a tile needs at least one cell, and at most 2^32" {
  expect Tile(1, 1) succeeds
  expect Tile(0, 4) fails :bad_size(0, 4)
  expect Tile(4, -1) fails :bad_size(4, -1)
  expect Tile(65_537, 65_536) fails :too_many_cells(65_537, 65_536)
  expect Tile(Int.max_value(), Int.max_value()) fails :too_many_cells(_, _)
}

test "a reserved cell has to be inside the tile" {
  (x, y) = each((3, 0), (0, 2), (-1, 1), (1, -1))
  expect Tile(3, 2, [Cell { x, y }]) fails :reserved_outside(_, _)
}

test "reserved cells repeat with the tile" {
  tile = Tile(3, 2, [Cell { x: 2, y: 1 }, Cell { x: 2, y: 1 }])
  expect tile.usable == [true, true, true, true, true, false]
  expect tile.is_reserved(2, 1) and tile.is_reserved(5, 3) and tile.is_reserved(-1, -1)
  expect not tile.is_reserved(1, 2)
  expect not tile.is_reserved(Int.min_value(), Int.max_value())
}
