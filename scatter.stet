// Ulichney's void-and-cluster method, which chooses the order of a mask's ranks.

part dealing

import random
import ./allotment { InkCount }
import ./blur { Blur, add_scaled, weight_at }
import ./crowd { Crowd, are_for, blur_all, is_background, max_sum }
import ./gaps { Gaps, max_crowding }
import ./kinds { Kinds }
import ./mask { Mask }
import ./parts { Part, are_parts_of, held_parts, mark_cells }
import ./path_crowd { PathCrowd }
import ./paths { Paths }
import ./quotas { Quotas }
import ./rations { Rations }
import ./spacing { Spacing }
import ./stage { Stage }
import ./thin { find_groups }
import ./tile { Tile }
import ./turn { Turn }

// The narrowest blur, as a share of the distance between dots. Sparse dots would be out of reach of
// a fixed blur, and so be placed no better than at random.
const radius_per_spacing = 0.4

// The usual blur turns both fine stripes and a checkerboard into a flat gray, so it can't prefer
// either. On a large tile that only leaves short runs of dots, but on one with a side under
// `large_side` they can reach all the way around. There a fine blur is added, which keeps dots from
// touching. With less strength, some tiles that are 4 cells high are two dots away from stripes.
const large_side = 32
const fine_radius = 0.6
const fine_strength = 3

// How often half of the first dots are taken away and put back, where there are quotas.
const rework_rounds = 2

// What stays the same during one run of the method. Each cell's jitter adds far less to its
// crowding than a near neighbor does. Without it, ties would be settled in reading order, which
// draws stripes.
type Scatter { radius: F64, spacing: Spacing, jitter: List<u8>, thin_cells: ThinCells? }
  claim @radius > 0.0
  claim if @thin_cells is some(found) {
    found.kinds.cells() == @jitter.size and found.paths.cells == @jitter.size
  }

// What a tile only needs if some of its cells are thin.
data ThinCells { kinds: Kinds, paths: Paths }

pub fn rank_cells(tile: Tile, radius: F64, edit rng: random.Rng) -> Mask {
  require radius > 0.0
  claim never panics except [weight_at]
  claim result.tile == tile
  claim terminates

  var mask = Mask.in_reading_order(tile)
  scatter = Scatter(mask, radius, edit rng)

  // A tenth of the cells are switched on at random, and then evened out. The ranks below that level
  // come from taking dots away, and those above it from adding more.
  start = mask.size() / 10
  for rank in 0..start {
    mask.place(mask.order[rng.between(rank, mask.size() - 1)], rank)
  }

  if scatter.parts_among(minority(mask, start)).is_empty() {
    scatter.even_out(edit mask, start)
  } else {
    scatter.rework(edit mask, start)
  }

  scatter.remove_clusters(edit mask, start, down_to: 0)
  scatter.fill_gaps(edit mask, start, up_to: mask.size())
  mask
}

fn Scatter.new(mask: Mask, radius: F64, edit rng: random.Rng) -> Scatter {
  require radius > 0.0
  claim never panics
  claim result.jitter.size == mask.tile.usable.size
  claim result.spacing.usable == mask.tile.usable.count(is_usable => is_usable)

  jitter = rng.bytes(mask.tile.usable.size)
  groups = find_groups(mask.tile)
  thin_cells: ThinCells? = if groups.is_empty() {
    none
  } else {
    ThinCells { kinds: Kinds(mask.tile, groups), paths: Paths(mask.tile, mask.order, edit rng) }
  }

  Scatter { radius, spacing: Spacing(mask.tile), jitter, thin_cells }
}

// The parts that are held where there are this many dots, or holes if they're fewer.
fn Scatter.parts_among(self, dots: Size) -> List<Part> {
  require dots > 0
  claim are_parts_of(result, @jitter.size)

  found = @thin_cells else return []
  held_parts(found.kinds, @spacing.of(dots), @spacing.usable / dots)
}

// Moves the dot in the tightest cluster to the largest gap, until it leaves no smaller a gap
// behind. This ends, since each move lowers the energy of the cells that are off. It's for a level
// at which no part is held.
fn Scatter.even_out(self, edit mask: Mask, level: Size) {
  proved require level <= mask.size()
  proved require @jitter.size == mask.tile.usable.size
  claim never panics except [weight_at]
  claim mask.tile == old mask.tile and mask.size() == (old mask).size()

  if level == 0 { return }
  var on = @crowd(mask, 0, level, leaving: 0, held: [])
  var off = @crowd(mask, level, mask.size(), leaving: 0, held: [])
  loop {
    invariant mask.tile == old mask.tile and mask.size() == (old mask).size()
    invariant mask.marks_band(on.members, 0, level)
    invariant mask.marks_band(off.members, level, mask.size())
    decreases off.energy()

    prove on.has(mask.order[0])
    cluster = on.tightest()
    on.remove(cluster)
    off.add(cluster)
    gap = off.tightest()
    if not off.is_tighter(gap, cluster) { return }

    off.remove(gap)
    on.add(gap)
    mask.place(gap, mask.ranks[cluster] else panic("a dot is on a usable cell"))
  }
}

// Evens out a level that has quotas. `even_out` would move all of their cells' dots to the solid
// parts.
fn Scatter.rework(self, edit mask: Mask, level: Size) {
  proved require level <= mask.size()
  proved require @jitter.size == mask.tile.usable.size
  claim never panics except [weight_at]
  claim mask.tile == old mask.tile and mask.size() == (old mask).size()

  for _ in 0..rework_rounds {
    @remove_clusters(edit mask, level, down_to: level / 2)
    @fill_gaps(edit mask, level / 2, up_to: level)
  }
}

// Ranks the cells that are on at this level, from the highest rank down.
fn Scatter.remove_clusters(self, edit mask: Mask, level: Size, down_to: Size) {
  proved require level <= mask.size()
  proved require @jitter.size == mask.tile.usable.size
  claim never panics except [weight_at]
  claim mask.tile == old mask.tile and mask.size() == (old mask).size()

  var dots = level
  while dots > down_to {
    decreases dots

    leaving = min(stage_length(mask, dots), dots - down_to)
    var on = @stage(mask, 0, dots, leaving)
    spec at_first = dots
    for done in 0..leaving {
      invariant dots == at_first - done and mask.marks_band(on.crowd.members, 0, dots)

      prove on.crowd.has(mask.order[0])
      dots -= 1
      mask.place(on.remove_next(), dots)
    }
  }
}

// Ranks the cells that are off at this level, from the lowest rank up.
fn Scatter.fill_gaps(self, edit mask: Mask, level: Size, up_to: Size) {
  proved require up_to <= mask.size()
  proved require @jitter.size == mask.tile.usable.size
  claim never panics except [weight_at]
  claim mask.tile == old mask.tile and mask.size() == (old mask).size()

  var dots = level
  while dots < up_to {
    decreases up_to - dots

    leaving = min(stage_length(mask, dots), up_to - dots)
    var off = @stage(mask, dots, mask.size(), leaving)
    spec at_first = dots
    for done in 0..leaving {
      invariant dots == at_first + done and mask.marks_band(off.crowd.members, dots, mask.size())

      prove off.crowd.has(mask.order[dots])
      mask.place(off.remove_next(), dots)
      dots += 1
    }
  }
}

// How many ranks are given out from this level before the crowd is measured afresh. The first limit
// keeps the blur in step with the spacing, and the second keeps the background in step with the
// coverage.
fn stage_length(mask: Mask, level: Size) -> Size {
  min(minority(mask, level).ceil_div(4), mask.size().ceil_div(32))
}

// The number of dots at this level, or of holes if they're fewer. It's at least 1.
fn minority(mask: Mask, level: Size) -> Size { max(1, min(level, mask.size() - level)) }

// A stage in which `leaving` of the cells whose ranks are in from..to will go.
fn Scatter.stage(self, mask: Mask, from: Size, to: Size, leaving: Size) -> Stage {
  from self
  proved require from + leaving <= to <= mask.size() and leaving >= 1
  proved require @jitter.size == mask.tile.usable.size
  claim never panics except [weight_at]
  claim mask.marks_band(result.crowd.members, from, to)

  dots = minority(mask, to - from)
  held = @parts_among(dots)
  crowd = @crowd(mask, from, to, leaving, held)
  if @thin_cells is some(found) and not held.is_empty() {
    along_paths =
      PathCrowd(mask.tile, found.paths, mask.order[from..to], dots, @spacing.of(to - from))
    quotas = Quotas(held, crowd, along_paths, @jitter)
    return Stage(crowd, quotas)
  }

  Stage(crowd, none)
}

// The cells whose ranks are in from..to, measured for a stage in which `leaving` of them will go.
fn Scatter.crowd(self, mask: Mask, from: Size, to: Size, leaving: Size, held: [Part]) -> Crowd {
  proved require from + leaving <= to <= mask.size() and mask.size() >= 1
  proved require @jitter.size == mask.tile.usable.size and are_parts_of(held, @jitter.size)
  claim never panics except [weight_at]
  claim mask.marks_band(result.members, from, to)

  dots = minority(mask, to - from)
  blurs = blurs_for(mask.tile, max(@radius, radius_per_spacing * @spacing.of(dots)))
  var background = @background(mask.tile, blurs, share_halfway(to - from, leaving, mask.size()))
  put_last(edit background, held)
  Crowd(blurs, mask.band(from, to).on, background)
}

// The share of the usable cells that are members, once half of those that are leaving have gone.
fn share_halfway(members: Size, leaving: Size, usable: Size) -> F64 {
  require leaving <= members <= usable, 1 <= usable <= 1 << 32
  claim 0.0 <= result <= 1.001

  (F64(members) - F64(leaving) / 2.0) / F64(usable)
}

// A tile that's one cell wide or high can't avoid lines, so a fine blur wouldn't help it.
fn blurs_for(tile: Tile, radius: F64) -> List<Blur> {
  require radius > 0.0
  claim never panics except [weight_at]
  claim are_for(result, tile.usable.size)

  var blurs: List<Blur> = [Blur(tile, radius)]
  if 1 < min(tile.width, tile.height) < large_side {
    blurs.push(Blur(tile, fine_radius, fine_strength))
  }

  blurs
}

// A reserved cell counts as this share of a member, as an average cell does. If it counted as
// nothing, the cells around it would seem to be in a gap, and dots would line its edge.
fn Scatter.background(self, tile: Tile, blurs: [Blur], share: F64) -> List<Int> {
  proved require are_for(blurs, tile.usable.size) and 0.0 <= share <= 1.001
  proved require @jitter.size == tile.usable.size
  claim never panics
  claim result.size == tile.usable.size and every amount in result { 0 <= amount < 7 << 56 }

  var background = List.filled(tile.usable.size, 0)
  for done, blur in blurs {
    invariant every crowding in background { 0 <= crowding <= done * (3 << 56) }

    add_scaled(edit background, blur.of_reserved(tile), 1)
  }

  for index, edit crowding in background { crowding = share_of(crowding, share) + @jitter[index] }
  background
}

fn share_of(crowding: Int, share: F64) -> Int {
  proved require 0 <= crowding <= max_sum and 0.0 <= share <= 1.001
  claim never panics
  claim 0 <= result <= 13 << 55

  (F64(crowding) * share).to_int() else panic("crowding is finite")
}

// These groups' members still crowd their neighbors, but they're chosen by their quotas. So every
// other cell is made more crowded than any of them can be.
fn put_last(edit background: [Int], held: [Part]) {
  proved require are_parts_of(held, background.size)
  proved require every amount in background { 0 <= amount < 7 << 56 }
  claim never panics
  claim is_background(background, (old background).size)

  if held.is_empty() { return }
  is_held = mark_cells(held, background.size)
  for cell, edit amount in background {
    if not is_held[cell] { amount += (7 << 56) + max_sum }
  }
}
