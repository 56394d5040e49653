import ./plain { Layout, usable_indexes }

test "the curve visits each cell of its square once, a step at a time" {
  levels = each(0..=5)
  side = 1 << levels
  cells = List
    .filled_by(side * side, i => (i % side, i / side))
    .sorted_by(((x, y)) => along_curve(x, y, levels))
  for i, (x, y) in cells {
    expect along_curve(x, y, levels) == u64(i)
    if i > 0 {
      expect (x - cells[i - 1].0).abs() + (y - cells[i - 1].1).abs() == 1
    }
  }
}

test "the curve reaches the far end of the longest tile" {
  expect along_curve(max_cells - 1, 0, 32) == u64.max_value()
}

test "each path visits each usable cell once" (layout: Layout, seed: u8) {
  tile = layout.tile()
  usable = usable_indexes(tile)
  if usable.is_empty() { return }
  var rng = random.new(seed)
  paths = Paths(tile, usable, edit rng)
  for path in 0..path_count {
    positions = usable.map(index => Int(paths.positions[index][path]))
    expect positions.sorted() == List.filled_by(usable.size, i => i)
  }
}
