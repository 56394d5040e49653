// What making a mask (ranking.stet) and making a set (dealing.stet) have in common: how a tile's
// cells are measured at each level, and how often that's done afresh.

import random
import ./blur { Blur, add_scaled, max_blurred, weight_at }
import ./bounds { max_background, max_from_reserved, max_share, max_sum }
import ./crowd { are_for }
import ./kinds { Kinds }
import ./mask { Mask }
import ./parts { Part, are_parts_of, held_parts }
import ./paths { Paths }
import ./spacing { Spacing }
import ./thin { find_groups }
import ./tile { Tile, max_cells }

// The narrowest blur, as a share of the distance between dots. Sparse dots would be out of reach of
// a fixed blur, and so be placed no better than at random.
pub const radius_per_spacing = 0.4

// The usual blur turns both fine stripes and a checkerboard into a flat gray, so it can't prefer
// either. On a large tile that only leaves short runs of dots, but on one with a side under
// `large_side` they can reach all the way around. There a fine blur is added, which keeps dots from
// touching. With less strength, some tiles that are 4 cells high are two dots away from stripes.
const large_side = 32
const fine_radius = 0.6
const fine_strength = 3

// What stays the same while one mask or set is made. Each cell's jitter adds far less to its
// crowding than a near neighbor does. Without it, ties would be settled in reading order, which
// draws stripes.
pub type Scatter {
  pub readonly radius: F64,
  pub readonly spacing: Spacing,
  pub readonly jitter: List<u8>,
  pub readonly thin_cells: ThinCells?,
}
  claim @radius > 0.0
  claim if @thin_cells is some(found) {
    found.kinds.cells() == @jitter.size and found.paths.cells == @jitter.size
  }

// What a tile only needs if some of its cells are thin.
pub data ThinCells { kinds: Kinds, paths: Paths }

pub fn Scatter.new(mask: Mask, radius: F64, edit rng: random.Rng) -> Scatter {
  require radius > 0.0
  claim never panics
  claim result.jitter.size == mask.tile.usable.size
  claim result.spacing.usable == mask.tile.usable.count(is_usable => is_usable)

  jitter = rng.bytes(mask.tile.usable.size)
  groups = find_groups(mask.tile)
  thin_cells: ThinCells? = if groups.is_empty() {
    none
  } else {
    ThinCells { kinds: Kinds(mask.tile, groups), paths: Paths(mask.tile, mask.order, edit rng) }
  }

  Scatter { radius, spacing: Spacing(mask.tile), jitter, thin_cells }
}

// The parts that are held where there are this many dots, or holes if they're fewer.
pub fn Scatter.parts_among(self, dots: Size) -> List<Part> {
  require dots > 0
  claim are_parts_of(result, @jitter.size)

  found = @thin_cells else return []
  held_parts(found.kinds, @spacing.of(dots), @spacing.usable / dots)
}

// How many cells may change before they're all measured afresh, where there are this many dots, or
// holes, of `size` in all. The first limit keeps the blur in step with the spacing, and the second
// keeps the background in step with the coverage.
pub fn stage_length(dots: Size, size: Size) -> Size {
  min(max(1, dots).ceil_div(4), size.ceil_div(32))
}

// The share of the usable cells that are members, once half of those that are leaving have gone.
pub fn share_halfway(members: Size, leaving: Size, usable: Size) -> F64 {
  require leaving <= members <= usable, 1 <= usable <= max_cells
  claim 0.0 <= result <= max_share

  (F64(members) - F64(leaving) / 2.0) / F64(usable)
}

// A tile that's one cell wide or high can't avoid lines, so a fine blur wouldn't help it.
pub fn blurs_for(tile: Tile, radius: F64) -> List<Blur> {
  require radius > 0.0
  claim never panics except [weight_at]
  claim are_for(result, tile.usable.size)

  var blurs: List<Blur> = [Blur(tile, radius)]
  if 1 < min(tile.width, tile.height) < large_side {
    blurs.push(Blur(tile, fine_radius, fine_strength))
  }

  blurs
}

// A reserved cell counts as this share of a member, as an average cell does. If it counted as
// nothing, the cells around it would seem to be in a gap, and dots would line its edge.
pub fn Scatter.background(self, tile: Tile, blurs: [Blur], share: F64) -> List<Int> {
  proved require are_for(blurs, tile.usable.size) and 0.0 <= share <= max_share
  proved require @jitter.size == tile.usable.size
  claim never panics
  claim result.size == tile.usable.size and every amount in result { 0 <= amount <= max_background }

  var background = List.filled(tile.usable.size, 0)
  for done, blur in blurs {
    invariant every crowding in background { 0 <= crowding <= done * max_blurred }

    add_scaled(edit background, blur.of_reserved(tile), 1)
  }

  for index, edit crowding in background { crowding = share_of(crowding, share) + @jitter[index] }
  background
}

fn share_of(crowding: Int, share: F64) -> Int {
  proved require 0 <= crowding <= max_sum and 0.0 <= share <= max_share
  claim never panics
  claim 0 <= result <= max_from_reserved

  (F64(crowding) * share).to_int() else panic("crowding is finite")
}
