// Checks how long it takes to make an ink set, and to halftone a picture with one.

import voidcluster { Tile }
import ../tests/samples { seeded, seeded_set, usable_where }

// The time to make a set, over the time to make a mask for each of its inks.
fn slowdown(tile: Tile, inks: Int) -> F64 {
  start = Clock.monotonic()
  _ = seeded(tile, 1.5, 1)
  between = Clock.monotonic()
  _ = seeded_set(tile, inks, 1.5, 1)
  (Clock.monotonic() - between).float_seconds() / (between - start).float_seconds() / F64(inks)
}

fn check_making() {
  tiles = [
    ("an open tile", Tile(256, 256)),
    ("one row", Tile(30_000, 1)),
    ("four columns", Tile(4, 10_000)),
    ("a thin grid", usable_where(256, 256, (x, y) => x % 4 == 0 and y % 4 == 0)),
    ("a solid part and lines", usable_where(256, 256, (x, y) => x < 85 or y % 16 == 0)),
    ("a solid part and a mesh", usable_where(256, 256, (x, y) => x < 8 or (x + y) % 3 != 0)),
  ]

  for (name, tile) in tiles {
    for inks in [2, 8] {
      times = slowdown(tile, inks)
      Console.print("{name}, {inks} inks: {times.to_fixed(1)} times as long as the masks")
      if times > 3.0 { panic("making a set is too slow") }
    }
  }
}

fn check_halftoning() {
  start = Clock.monotonic()
  set = seeded_set(Tile(256, 256), 4, 1.5, 1)
  third = set.inks([0.0, 0.0, 0.05, 0.0])[2]
  for y in 0..1000 {
    for x in 0..1000 {
      ink = set.ink_at(x, y, [F64(x) / 2500.0, F64(y) / 2500.0, 0.05, 0.1])
      if (ink == 2) != third.is_on(x, y) { panic("the third ink moved at ({x}, {y})") }
    }
  }

  seconds = (Clock.monotonic() - start).float_seconds()
  Console.print("a million pixels: {seconds.to_fixed(1)} s")
  if seconds >= 10.0 { panic("halftoning is too slow") }
}

fn check_dark_halftoning() {
  start = Clock.monotonic()
  set = seeded_set(Tile(256, 256), 4, 1.5, 1)
  for y in 0..1000 {
    for x in 0..1000 {
      ink = set.ink_at(x, y, [F64(x) / 999.0, F64(y) / 999.0, 0.0, 1.0])
      if ink is none or ink == 2 { panic("({x}, {y}) is blank, or has the unused ink") }
    }
  }

  seconds = (Clock.monotonic() - start).float_seconds()
  Console.print("a million dark pixels: {seconds.to_fixed(1)} s")
  if seconds >= 10.0 { panic("halftoning dark colors is too slow") }
}

fn main() {
  check_making()
  check_halftoning()
  check_dark_halftoning()
}
