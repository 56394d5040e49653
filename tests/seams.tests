// Looks through a small window at the repeating tile, so that a seam where tiles meet, or a clump
// at a middle tone, shows as too many dots or too few.

import voidcluster { Mask, Tile }
import ./ruler { Hundredths, MediumSide, in_cells }
import ./samples { seeded }

const window = 6

// How many more dots than its share the window around a cell's top left corner has, at each of the
// coverages 1/16, 2/16 and so on up to 15/16.
fn excesses(mask: Mask, x: Int, y: Int) -> List<F64> {
  var added = [0; 16]
  for near_y in y - window / 2..y + window / 2 {
    for near_x in x - window / 2..x + window / 2 {
      rank = mask.rank_at(near_x, near_y) else panic("no cell is reserved")
      added[rank * 16 / mask.size()] += 1
    }
  }

  List.filled_by(15, i => F64(added[..i + 1].sum()) - F64(window * window * (i + 1)) / 16.0)
}

// The mean square of a window's excesses, over what it would be for random dots.
fn unevenness(mask: Mask, x: Int, y: Int) -> F64 {
  var total = 0.0
  for i, excess in excesses(mask, x, y) {
    coverage = F64(i + 1) / 16.0
    total += excess * excess / (F64(window * window) * coverage * (1.0 - coverage))
  }

  total / 15.0
}

// The mean unevenness of the windows along the line between two columns, or between two rows.
fn unevenness_left_of(mask: Mask, x: Int) -> F64 {
  List.filled_by(mask.tile.height, y => unevenness(mask, x, y)).sum() / F64(mask.tile.height)
}

fn unevenness_above(mask: Mask, y: Int) -> F64 {
  List.filled_by(mask.tile.width, x => unevenness(mask, x, y)).sum() / F64(mask.tile.width)
}

test "no window has a clump or a gap at any tone, inside the tile or where tiles meet" (
  width: MediumSide,
  height: MediumSide,
  radius: Hundredths,
  seed: u32,
) {
  // Random dots would often be 9 or more from their share.
  mask = seeded(Tile(width, height), in_cells(radius), seed)
  for y in 0..height {
    for x in 0..width {
      expect excesses(mask, x, y).all(excess => excess.abs() < 7.5)
    }
  }
}

test "the seams where tiles meet are as even as lines through the middle" (
  radius: Hundredths,
  seed: u32,
) {
  // One seam is too short to judge, so this adds up those of several masks.
  (width, height) = each((32, 33), (21, 24))
  var side_seam = 0.0, top_seam = 0.0, middle = 0.0
  for later in 0..6 {
    mask = seeded(Tile(width, height), in_cells(radius), Int(seed) + later)
    side_seam += unevenness_left_of(mask, 0)
    top_seam += unevenness_above(mask, 0)
    for line in 5..16 by 2 {
      middle += (unevenness_left_of(mask, line) + unevenness_above(mask, line)) / 12.0
    }
  }

  expect 0.7 < side_seam / middle < 1.35 and 0.7 < top_seam / middle < 1.35
}
