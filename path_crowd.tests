import random
import ./plain { Layout, usable_indexes }

// The weight between two positions on a loop.
fn weight(a: Int, b: Int, size: Int, reach: F64) -> F64 {
  steps = min((a - b).abs(), size - (a - b).abs())
  if F64(steps) >= reach or 2 * steps == size { return 0.0 }
  (255.0 * (1.0 - (F64(steps) / reach).powi(2)).powi(3)).round()
}

test "crowding is a blur along each path, and a narrow one across the tile" (
  layout: Layout,
  picks: List<u8>,
  seed: u8,
) {
  tile = layout.tile()
  usable = usable_indexes(tile)
  if usable.is_empty() { return }
  var rng = random.new(seed)
  paths = Paths(tile, usable, edit rng)
  (dots, spacing) = each((1, 9.0), (4, 3.0), (30, 1.4))
  gone = picks.map(pick => usable[Int(pick) % usable.size])
  var crowd = PathCrowd(tile, paths, usable, dots, spacing)
  for index in gone { crowd.mark(index, false) }

  steps = 1.5 * F64(usable.size) / F64(dots)
  for index in usable {
    var expected = 0.0
    for other in usable.filter(cell => not gone.has(cell)) {
      (a, b) = (tile.cell_at(index), tile.cell_at(other))
      across = weight(a.x, b.x, tile.width, 0.9 * spacing)
      expected += across * weight(a.y, b.y, tile.height, 0.9 * spacing)
      for path, position in paths.positions[index] {
        expected += 16.0 * weight(position, paths.positions[other][path], usable.size, steps)
      }
    }

    expect F64(crowd.crowding(index)) == expected
  }
}
