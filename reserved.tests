import random
import ./plain { Layout, weight_to_all }
import ./tests/samples { usable_where }

test "on a small tile, each sum is exactly its weights to the reserved cells" (layout: Layout) {
  tile = layout.tile()
  radius = each(0.4, 1.5, 6.0)
  reserved = tile.reserved()
  expected = List.filled_by(reserved.size, i => weight_to_all(tile, radius, i, reserved))
  expect Blur(tile, radius).of_reserved(tile) == expected
}

// Reserves each of the first cells in reading order by chance, and none after them.
fn partly_reserved(width: Int, height: Int, first: Int, chance: F64, seed: Int) -> Tile {
  var rng = random.new(seed)
  usable_where(width, height, (x, y) => y * width + x >= first or not rng.chance(chance))
}

test "the sums are exact for a side of up to 256, or a radius of up to 30" {
  (width, height, radius) = each((256, 3, 100.0), (3, 256, 100.0), (900, 2, 30.0), (2, 900, 30.0))
  tile = partly_reserved(width, height, 600, each(0.2, 0.9), 1)
  blur = Blur(tile, radius)
  expect blur.of_reserved(tile) == blur.apply(tile.reserved())
}

type LongSide = Int where 257 <= it <= 1200

test "in blocks, each sum is within 1% of the whole blur of the exact one" (
  long: LongSide,
  is_tall: Bool,
  first: u8,
  chance: u8,
  seed: u32,
) {
  (width, height) = if is_tall { (3, long) } else { (long, 3) }
  tile = partly_reserved(width, height, 3 * long * first / 255, F64(chance) / 255.0, seed)
  blur = Blur(tile, each(31.0, 70.0, 400.0))
  exact = blur.apply(tile.reserved())
  for i, sum in blur.of_reserved(tile) {
    expect 100 * (sum - exact[i]).abs() <= blur.total_weight()
  }
}
