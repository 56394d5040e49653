import ./plain { Layout, weight_to_all }

test "a dot in a corner blurs across both edges" {
  var marked = List.filled(9 * 8, false)
  marked[0] = true
  sums = Blur(Tile(9, 8), 1.0).apply(marked)
  expect sums[..9] == [4096, 2484, 554, 46, 1, 1, 46, 554, 2484].map(weight => weight * 4096)
  expect [sums[9], sums[18], sums[63]] == [2484 * 4096, 554 * 4096, 2484 * 4096]
  expect sums[71] == 2484 * 2484
}

test "a blur is the sum of the weights to each marked cell" (layout: Layout) {
  tile = layout.tile()
  radius = each(0.4, 0.7, 1.5, 6.0)
  expected = List.filled_by(tile.usable.size, i => weight_to_all(tile, radius, i, tile.usable))
  expect Blur(tile, radius).apply(tile.usable) == expected
}

test "the narrowest blur reaches one cell, and the widest reaches each cell once" {
  expect Axis(6, F64.from_bits(1)).weights == [4096]
  expect Axis(6, F64.max_value()).weights == List.filled(6, 4096)
}

test "a blur that's wide for its tile adds up over the tile's repeats" {
  // A dot is 2 cells from the first cell in both directions, so its weight is about twice 554.
  expect Axis(4, 1.0).weights == [2528, 4096, 2528, 1108]
}

// `weight_at` checks this at run time, since it can't be proved.
test "every weight is from 0 to the peak, for any radius and any size of tile" (
  size: u32,
  pick: u32,
  bits: u64,
  thousandths: u16,
) {
  // Rounding matters most where the radius is near the size, and the blur is almost flat.
  cells = Int(size) + 1
  for radius in [F64.from_bits(bits).abs(), F64(cells * (thousandths % 1100)) / 1000.0] {
    if not (radius > 0.0) { continue }
    expect weight_at(0, cells, radius) == 4096
    expect 0 <= weight_at(pick % (cells / 2 + 1), cells, radius) <= 4096
  }
}
