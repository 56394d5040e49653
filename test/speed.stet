// Checks that reserved cells don't make a mask much slower than the open tile's. It compares two
// times, so it doesn't depend on the machine's speed.

import random
import voidcluster { Cell, Tile }

// They take up to about twice as long. Time that grew faster than the tile would be far over this.
const most_slowdown = 8.0

fn seconds_for(tile: Tile) -> F64 {
  start = Clock.monotonic()
  var rng = random.new(1)
  _ = voidcluster.generate(tile, 1.5, edit rng)
  (Clock.monotonic() - start).float_seconds()
}

fn main() -> u8 {
  // Two months of minutes, whose nights are reserved.
  minutes = List.filled_by(60 * 1440, x => Cell { x, y: 0 })
  nights = minutes.filter(minute => minute.x % 1440 < 720)
  slowdown = seconds_for(Tile(minutes.size, 1, nights)) / seconds_for(Tile(minutes.size, 1))
  Console.print("nights: {slowdown.to_fixed(1)} times as long")
  if slowdown <= most_slowdown { 0 } else { 1 }
}
