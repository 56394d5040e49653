// Chooses the order of an ink set's ranks.
//
// The inks grow together from nothing, in rounds. Each has a turn in a round, in which it fills the
// largest gaps between its own dots that no other ink has taken.

import random
import ./allotment { InkCount }
import ./blur { Blur, weight_at }
import ./bounds { max_crowding, max_room, max_round_background }
import ./crowd { are_for, blur_all }
import ./gaps { Gaps }
import ./mask { Mask }
import ./parts { Part, are_parts_of, set_aside }
import ./path_crowd { PathCrowd }
import ./rations { Rations }
import ./scatter { Scatter, blurs_for, radius_per_spacing, share_halfway, stage_length }
import ./tile { Tile }
import ./turn { Turn }

// The narrowest blur of an ink's own dots, as a share of the distance between them.
const own_radius_per_spacing = 0.5

// With no dots to start from, only the jitter tells one seed from another. If it were as faint as a
// mask's, each seed would give the same pattern in another place.
const jitter_strength = 256

// Narrows the blur across the tile that parts close dots in a thin part. At a mask's width, adding
// dots where it's lowest would line the edges of a thick line.
const narrowing = 0.6

// How far a dot may be moved in from a rim, as a share of the distance between an ink's dots.
const depth_per_spacing = 0.25

// The dot that an ink gets after `dots` others has the rank `dots * inks + ink`.
pub fn deal_cells(tile: Tile, inks: InkCount, radius: F64, edit rng: random.Rng) -> Mask {
  require radius > 0.0
  claim never panics except [weight_at]
  claim result.tile == tile
  claim terminates

  var mask = Mask.in_reading_order(tile), is_free = copy tile.usable
  scatter = Scatter(mask, radius, edit rng)
  share = mask.size() / inks
  var dots = 0, first = 0
  while dots < share {
    invariant mask.tile == tile and mask.size() == scatter.spacing.usable
    invariant 0 <= dots and 0 <= first < inks and are_left(mask, is_free, dots * inks)
    decreases share - dots

    adding = min(stage_length(dots, share), share - dots)
    round = start_round(scatter, mask, inks, dots, adding)
    for later in 0..inks {
      invariant mask.tile == tile and mask.size() == scatter.spacing.usable
      invariant are_left(mask, is_free, dots * inks + later * adding)

      ink = (first + later) % inks
      prove dots * inks + ink < mask.size()
      own = List.filled_by(dots, dot => mask.order[dot * inks + ink])
      var turn = start_turn(scatter, round, tile, own, is_free)
      for dot in dots..dots + adding {
        invariant mask.tile == tile and mask.size() == scatter.spacing.usable
        invariant are_left(mask, turn.gaps.is_free, dots * inks + later * adding + dot - dots)

        mask.place(turn.fill_next(tile, edit rng), dot * inks + ink)
      }

      is_free = turn.gaps.is_free
    }

    // The first ink has the most choice, so they take turns at that too.
    first = (first + 1) % inks
    dots += adding
  }

  mask
}

// Whether the free cells are the usable ones, less this many.
spec fn are_left(mask: Mask, is_free: [Bool], taken: Int) -> Bool {
  is_free.size == mask.tile.usable.size
    and is_free.count(is_left => is_left) == mask.size() - taken
    and every cell, is_left in is_free { mask.tile.usable[cell] or not is_left }
}

// What stays the same during a round. An ink's own dots are blurred to keep it even, and all of the
// dots to keep the inks even together. The second blur counts half as much.
// `room` is each cell's before any dots are counted, with the thin parts set aside.
type Round { of_own: List<Blur>, of_all: List<Blur>, thin: List<Part>, room: List<Int> }
  claim are_for(@of_own, @room.size) and are_for(@of_all, @room.size)
  claim are_parts_of(@thin, @room.size)
  claim every amount in @room { max_crowding - max_round_background <= amount <= max_room }

// A round in which each ink has this many dots at first, and gains `adding` more.
fn start_round(scatter: Scatter, mask: Mask, inks: InkCount, dots: Size, adding: Size) -> Round {
  from scatter
  proved require adding >= 1 and (dots + adding) * inks <= mask.size()
  proved require scatter.jitter.size == mask.tile.usable.size
    and scatter.spacing.usable == mask.size()
  claim never panics except [weight_at]
  claim result.room.size == mask.tile.usable.size

  // The spacing of a single dot would give a flat blur, and then its second could land beside it.
  own_radius = max(scatter.radius, own_radius_per_spacing * scatter.spacing.of(dots + 2))
  prove max(1, dots) * inks <= scatter.spacing.usable
  all_spacing = scatter.spacing.of(max(1, dots) * inks)
  prove scatter.radius / F64(inks).sqrt() >= 0.0
  all_radius = max(scatter.radius / F64(inks).sqrt(), radius_per_spacing * all_spacing)
  (of_own, of_all) = (blurs_for(mask.tile, own_radius), blurs_for(mask.tile, all_radius))

  own_share = share_halfway(dots + adding, adding, mask.size())
  all_share = share_halfway((dots + adding) * inks, adding * inks, mask.size())
  for_own = scatter.background(mask.tile, of_own, own_share)
  for_all = scatter.background(mask.tile, of_all, all_share)
  var room = List.filled_by(for_own.size, cell => {
    max_crowding - (for_own[cell] + for_all[cell] / 2 + jitter_strength * Int(scatter.jitter[cell]))
  })

  thin = scatter.parts_among(max(1, dots)).filter(part => part.is_thin)
  set_aside(thin, edit room, max_crowding)
  Round { of_own, of_all, thin, room }
}

// The turn of the ink that has these dots.
fn start_turn(
  scatter: Scatter,
  round: Round,
  tile: Tile,
  own: [Size],
  take is_free: List<Bool>,
) -> Turn {
  from scatter
  proved require round.room.size == is_free.size and tile.usable.size == is_free.size
  proved require scatter.jitter.size == is_free.size and every cell in own { cell < is_free.size }
  claim never panics
  claim result.gaps.is_free == old is_free

  var is_own = List.filled(is_free.size, false)
  for cell in own { is_own[cell] = true }
  is_taken = List.filled_by(is_free.size, cell => tile.usable[cell] and not is_free[cell])
  dots = max(1, own.size)
  depth = (depth_per_spacing * scatter.spacing.of(dots)).to_int_clamped(0, is_free.size)
  gaps = Gaps(round.of_own, is_free, round.room_left(is_own, is_taken))
  if scatter.thin_cells is some(found) and not round.thin.is_empty() {
    along_paths = PathCrowd(tile, found.paths, own, dots, narrowing * scatter.spacing.of(dots))
    rations = Rations(round.thin, found.kinds, along_paths, gaps.is_free)
    return Turn(gaps, depth, rations)
  }

  Turn(gaps, depth, none)
}

// How much room each cell has for an ink's next dot.
fn Round.room_left(self, is_own: [Bool], is_taken: [Bool]) -> List<Int> {
  proved require is_own.size == @room.size and is_taken.size == @room.size
  claim never panics
  claim result.size == @room.size and every amount in result { 0 <= amount <= max_room }

  (by_own, by_all) = (blur_all(@of_own, is_own), blur_all(@of_all, is_taken))
  var left = List.filled_by(by_own.size, cell => @room[cell] - by_own[cell] - by_all[cell] / 2)

  // The blurs misjudge thin cells, so those start each turn level, though still behind the rest.
  for part in @thin {
    for cell in part.cells { left[cell] = 0 }
  }

  left
}
