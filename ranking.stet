// Ulichney's void-and-cluster method, which chooses the order of a mask's ranks.

import random
import ./blur { weight_at }
import ./bounds { max_background }
import ./crowd { Crowd }
import ./mask { Mask }
import ./parts { Part, are_parts_of, set_aside }
import ./path_crowd { PathCrowd }
import ./quotas { Quotas }
import ./scatter { Scatter, blurs_for, radius_per_spacing, share_halfway, stage_length }
import ./stage { Stage }
import ./tile { Tile }

// How often half of the first dots are taken away and put back, where there are quotas.
const rework_rounds = 2

pub fn rank_cells(tile: Tile, radius: F64, edit rng: random.Rng) -> Mask {
  require radius > 0.0
  claim never panics except [weight_at]
  claim result.tile == tile
  claim terminates

  var mask = Mask.in_reading_order(tile)
  scatter = Scatter(mask, radius, edit rng)

  // A tenth of the cells are switched on at random, and then evened out. The ranks below that level
  // come from taking dots away, and those above it from adding more.
  start = mask.size() / 10
  for rank in 0..start {
    mask.place(mask.order[rng.between(rank, mask.size() - 1)], rank)
  }

  if scatter.parts_among(minority(mask, start)).is_empty() {
    even_out(scatter, edit mask, start)
  } else {
    rework(scatter, edit mask, start)
  }

  remove_clusters(scatter, edit mask, start, down_to: 0)
  fill_gaps(scatter, edit mask, start, up_to: mask.size())
  mask
}

// Moves the dot in the tightest cluster to the largest gap, until it leaves no smaller a gap
// behind. This ends, since each move lowers the energy of the cells that are off. It's for a level
// at which no part is held.
fn even_out(scatter: Scatter, edit mask: Mask, level: Size) {
  proved require level <= mask.size()
  proved require scatter.jitter.size == mask.tile.usable.size
  claim never panics except [weight_at]
  claim mask.tile == old mask.tile and mask.size() == (old mask).size()

  if level == 0 { return }
  var on = measure_crowd(scatter, mask, 0, level, leaving: 0, held: [])
  var off = measure_crowd(scatter, mask, level, mask.size(), leaving: 0, held: [])
  loop {
    invariant mask.marks_band(on.members, 0, level)
    invariant mask.marks_band(off.members, level, mask.size())
    decreases off.energy()

    cluster = on.tightest()
    on.remove(cluster)
    off.add(cluster)
    gap = off.tightest()
    if not off.is_tighter(gap, cluster) { return }

    off.remove(gap)
    on.add(gap)
    mask.place(gap, mask.ranks[cluster] else panic("a dot is on a usable cell"))
  }
}

// Evens out a level that has quotas. `even_out` would move all of their cells' dots to the solid
// parts.
fn rework(scatter: Scatter, edit mask: Mask, level: Size) {
  proved require level <= mask.size()
  proved require scatter.jitter.size == mask.tile.usable.size
  claim never panics except [weight_at]
  claim mask.tile == old mask.tile and mask.size() == (old mask).size()

  for _ in 0..rework_rounds {
    remove_clusters(scatter, edit mask, level, down_to: level / 2)
    fill_gaps(scatter, edit mask, level / 2, up_to: level)
  }
}

// Ranks the cells that are on at this level, from the highest rank down.
fn remove_clusters(scatter: Scatter, edit mask: Mask, level: Size, down_to: Size) {
  proved require level <= mask.size()
  proved require scatter.jitter.size == mask.tile.usable.size
  claim never panics except [weight_at]
  claim mask.tile == old mask.tile and mask.size() == (old mask).size()

  var dots = level
  while dots > down_to {
    decreases dots

    leaving = min(stage_length(minority(mask, dots), mask.size()), dots - down_to)
    var on = start_stage(scatter, mask, 0, dots, leaving)
    spec at_first = dots
    for done in 0..leaving {
      invariant dots == at_first - done and mask.marks_band(on.crowd.members, 0, dots)

      prove on.crowd.has(mask.order[0])
      dots -= 1
      mask.place(on.remove_next(), dots)
    }
  }
}

// Ranks the cells that are off at this level, from the lowest rank up.
fn fill_gaps(scatter: Scatter, edit mask: Mask, level: Size, up_to: Size) {
  proved require up_to <= mask.size()
  proved require scatter.jitter.size == mask.tile.usable.size
  claim never panics except [weight_at]
  claim mask.tile == old mask.tile and mask.size() == (old mask).size()

  var dots = level
  while dots < up_to {
    decreases up_to - dots

    leaving = min(stage_length(minority(mask, dots), mask.size()), up_to - dots)
    var off = start_stage(scatter, mask, dots, mask.size(), leaving)
    spec at_first = dots
    for done in 0..leaving {
      invariant dots == at_first + done and mask.marks_band(off.crowd.members, dots, mask.size())

      prove off.crowd.has(mask.order[dots])
      mask.place(off.remove_next(), dots)
      dots += 1
    }
  }
}

// The number of dots at this level, or of holes if they're fewer. It's at least 1.
fn minority(mask: Mask, level: Size) -> Size { max(1, min(level, mask.size() - level)) }

// A stage in which `leaving` of the cells whose ranks are in from..to will go.
fn start_stage(scatter: Scatter, mask: Mask, from: Size, to: Size, leaving: Size) -> Stage {
  from scatter
  proved require from + leaving <= to <= mask.size() and leaving >= 1
  proved require scatter.jitter.size == mask.tile.usable.size
  claim never panics except [weight_at]
  claim mask.marks_band(result.crowd.members, from, to)

  dots = minority(mask, to - from)
  held = scatter.parts_among(dots)
  crowd = measure_crowd(scatter, mask, from, to, leaving, held)
  if scatter.thin_cells is some(found) and not held.is_empty() {
    along_paths =
      PathCrowd(mask.tile, found.paths, mask.order[from..to], dots, scatter.spacing.of(to - from))
    quotas = Quotas(held, crowd, along_paths, scatter.jitter)
    return Stage(crowd, quotas)
  }

  Stage(crowd, none)
}

// The cells whose ranks are in from..to, measured for a stage in which `leaving` of them will go.
fn measure_crowd(
  scatter: Scatter,
  mask: Mask,
  from: Size,
  to: Size,
  leaving: Size,
  held: [Part],
) -> Crowd {
  proved require from + leaving <= to <= mask.size() and mask.size() >= 1
  proved require scatter.jitter.size == mask.tile.usable.size
    and are_parts_of(held, scatter.jitter.size)
  claim never panics except [weight_at]
  claim mask.marks_band(result.members, from, to)

  dots = minority(mask, to - from)
  blurs = blurs_for(mask.tile, max(scatter.radius, radius_per_spacing * scatter.spacing.of(dots)))
  var background =
    scatter.background(mask.tile, blurs, share_halfway(to - from, leaving, mask.size()))
  set_aside(held, edit background, max_background)
  Crowd(blurs, mask.band(from, to).on, background)
}
