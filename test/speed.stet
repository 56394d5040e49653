// Checks that no layout of reserved cells makes a mask or its scores much slower than the open
// tile's. It compares two times, so it doesn't depend on the machine's speed.

import random
import voidcluster { Tile }
import ../tests/samples { seeded, usable_where }

// They take up to about 6 times as long. Time that grew faster than the tile would be far over
// this.
const most_slowdown = 8.0

type Layout =
  | nights
  | edge
  | few_at_random
  | most_at_random
  | all_but_a_line
  | solid_and_sparse
  | solid_and_dense

// `along` is a cell's position on the tile's longer side, and `aside` on its shorter one.
fn is_reserved(layout: Layout, along: Int, aside: Int, edit rng: random.Rng) -> Bool {
  match layout {
    :nights => along % 1440 < 720
    :edge => aside == 0 and along > 0
    :few_at_random => rng.chance(0.1)
    :most_at_random => rng.chance(0.99)
    :all_but_a_line => aside > 0
    :solid_and_sparse => along % 400 >= 130 and (along % 4 != 0 or aside % 16 != 0)
    :solid_and_dense => along >= 8 and (along + aside) % 3 == 0
  }
}

fn laid_out(width: Int, height: Int, layout: Layout) -> Tile {
  var rng = random.new(1)
  usable_where(width, height, (x, y) => {
    (along, aside) = if width >= height { (x, y) } else { (y, x) }
    not is_reserved(layout, along, aside, edit rng)
  })
}

// The sparsest patterns have the widest blurs, so they're the slowest to score.
fn seconds_for(tile: Tile) -> F64 {
  start = Clock.monotonic()
  mask = seeded(tile, 1.5, 1)
  for count in 1..=min(4, mask.size()) {
    if not mask.pattern_with_count(count).clumping().is_finite() { panic("a score isn't finite") }
  }

  (Clock.monotonic() - start).float_seconds()
}

// A shared machine may run at half its speed for a few seconds. That only ever adds time, so if the
// tile seems too slow, both are timed again, and the quickest run of each counts.
fn slowdown_of(tile: Tile, first_open: F64) -> F64 {
  var open = first_open, reserved = seconds_for(tile)
  for _ in 0..3 {
    if reserved / open <= most_slowdown { break }
    open = min(open, seconds_for(Tile(tile.width, tile.height)))
    reserved = min(reserved, seconds_for(tile))
  }

  reserved / open
}

fn main() -> u8 {
  var code: u8 = 0
  for (width, height) in [(60 * 1440, 1), (1, 50_000), (4, 25_000), (25_000, 4), (400, 400)] {
    open = seconds_for(Tile(width, height))
    for layout in Layout.all {
      // These would take the script over a minute. A long tile's nights and edge make thin cells
      // too.
      if layout is :solid_and_sparse | :solid_and_dense and width != height { continue }

      slowdown = slowdown_of(laid_out(width, height, layout), open)
      if slowdown > most_slowdown {
        Console.print("{width} by {height}, {layout.name}: {slowdown.to_fixed(1)} times as long")
        code = 1
      }
    }
  }

  code
}
