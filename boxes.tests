import ./plain { Layout, usable_around }

test "each count is that of the usable cells in the box around its cell" (layout: Layout) {
  tile = layout.tile()
  side = each(1, 2, 3, 4, 5, 9, 17)
  expected = List.filled_by(tile.usable.size, i => F64(usable_around(tile, i, side)))
  expect count_around(tile, tile.usable, side) == expected
}
