// How evenly a set's inks are scattered. Thin parts are in shapes.tests.

import voidcluster { InkCount, Tile }
import ./ruler { Hundredths, distance, seeded_set }

test "an ink's first two dots are far apart" (inks: InkCount, radius: Hundredths, seed: u32) {
  set = seeded_set(Tile(32, 32), inks, radius, seed)
  for ink in set.inks_with_counts(List.filled(inks, 2)) {
    expect distance(set.tile(), ink.cells()[0], ink.cells()[1]) > 12.0
  }
}
