import ./plain { Layout, weight_to_all }

fn usable_cells(tile: Tile) -> List<Size> {
  List.filled_by(tile.usable.size, i => Size(i)).filter(i => tile.usable[i])
}

test "the curve visits each cell of its square once, a step at a time" {
  levels = each(0..=5)
  side = 1 << levels
  cells = List
    .filled_by(side * side, i => (i % side, i / side))
    .sorted_by(((x, y)) => along_curve(x, y, levels))
  for i, (x, y) in cells {
    expect along_curve(x, y, levels) == u64(i)
    if i > 0 {
      expect (x - cells[i - 1].0).abs() + (y - cells[i - 1].1).abs() == 1
    }
  }
}

test "the curve reaches the far end of the longest tile" {
  expect along_curve((1 << 32) - 1, 0, 32) == u64.max_value()
}

test "each path visits each usable cell once" (layout: Layout, seed: u8) {
  tile = layout.tile()
  usable = usable_cells(tile)
  if usable.is_empty() { return }
  var rng = random.new(seed)
  paths = Paths(tile, usable, edit rng)
  for path in 0..path_count {
    positions = usable.map(index => Int(paths.positions[index][path]))
    expect positions.sorted() == List.filled_by(usable.size, i => i)
  }
}

test "crowding is the sum of a blur along each path" (layout: Layout, picks: List<u8>, seed: u8) {
  tile = layout.tile()
  usable = usable_cells(tile)
  if usable.is_empty() { return }
  var rng = random.new(seed)
  paths = Paths(tile, usable, edit rng)
  dots = each(1, 4, 30)
  gone = picks.map(pick => usable[Int(pick) % usable.size])
  var crowd = PathCrowd(paths, usable, dots)
  for index in gone { crowd.mark(index, false) }

  // A path is like a tile that's one cell high, whose weights down are all 4096.
  (row, radius) = (Tile(usable.size, 1), 0.5 * F64(usable.size) / F64(dots))
  for index in usable.first_items(3) {
    var expected = 0
    for path in 0..path_count {
      in_order = usable.sorted_by(other => paths.positions[other][path])
      marks = in_order.map(other => not gone.has(other))
      expected += weight_to_all(row, radius, paths.positions[index][path], marks) / 4096
    }

    expect crowd.crowding(index) == expected
  }
}
