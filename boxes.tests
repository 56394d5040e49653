import ./plain { Layout, box_around, usable_around }

test "each count is that of the usable cells in the box around its cell" (layout: Layout) {
  tile = layout.tile()
  side = each(1, 2, 3, 4, 5, 9, 17)
  expected = List.filled_by(tile.usable.size, i => F64(usable_around(tile, i, side)))
  expect count_around(tile, tile.usable, side) == expected
}

test "each cell gets the largest count that's within reach of it" (layout: Layout) {
  tile = layout.tile()
  reach = each(0, 1, 2, 3, 7)
  counts = count_around(tile, tile.usable, 2)
  for index, most in most_around(tile, counts, reach) {
    expect box_around(tile, index, 2 * reach + 1).map(other => counts[other]).max() == most
  }
}
