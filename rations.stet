// Keeps each thin part to its share of one ink's dots, as the dots are added.
//
// `Quotas` would have to measure nearly every free cell again after each of the first dots. So this
// takes the best of a few cells that are drawn at random.

import random
import ./parts { Part, are_parts_of }
import ./path_crowd { PathCrowd }

const draws = 64

// The crowd's members are the ink's dots. Cells have the same number in `kinds` if they're of one
// kind, or aren't thin.
pub type Rations {
  pub readonly crowd: PathCrowd,
  pub readonly kinds: List<Size>,
  rations: List<Ration>,
}
  claim @kinds.size == @crowd.paths.cells
  claim every ration in @rations {
    every cell in ration.free { cell < @crowd.paths.cells }
  }

// One part's ration. `share` is its share of the usable cells, and `shortfall` is how many fewer
// dots it has than that share of them all.
type Ration { free: List<Size>, share: F64, shortfall: F64 }

// `is_own` marks the members of `crowd`.
pub fn Rations.new(
  parts: [Part],
  take kinds: List<Size>,
  take crowd: PathCrowd,
  is_own: [Bool],
  is_free: [Bool],
) -> Rations {
  proved require is_own.size == crowd.paths.cells and is_free.size == crowd.paths.cells
  proved require are_parts_of(parts, crowd.paths.cells) and kinds.size == crowd.paths.cells
  claim never panics
  claim result.crowd.paths.cells == is_free.size

  dots = F64(is_own.count(is_dot => is_dot))
  var rations = List<Ration>()
  for part in parts {
    share = F64(part.cells.size) / F64(crowd.paths.length)
    shortfall = share * dots - F64(part.cells.count(cell => is_own[cell]))
    rations.push(Ration { free: part.cells.filter(cell => is_free[cell]), share, shortfall })
  }

  Rations { crowd, kinds, rations }
}

// Chooses where the next dot goes, which is wherever the shortfall would otherwise be largest.
// Returns a free cell of that part, or none if it's full or it's the turn of the other cells.
pub fn Rations.take_turn(edit self, is_free: [Bool], edit rng: random.Rng) -> Size? {
  proved require is_free.size == @crowd.paths.cells
  claim never panics
  claim @crowd.paths.cells == is_free.size
  claim if result is some(cell) { is_free.get(cell) == true }

  // With one dot more in all, the shortfalls add up to 1.
  var of_the_rest = 1.0
  for edit ration in @rations {
    ration.shortfall += ration.share
    of_the_rest -= ration.shortfall
  }

  edit ration = @rations[try @rations.find_max_by(other => other.shortfall)]
  if ration.shortfall <= of_the_rest { return none }
  ration.shortfall -= 1.0
  cell = try ration.draw(@crowd, edit rng)

  // When the other cells run out, their turns are taken in the thin parts.
  if is_free[cell] { cell } else { none }
}

pub fn Rations.add(edit self, cell: Size) {
  proved require cell < @crowd.paths.cells
  claim never panics
  claim @crowd.paths.cells == old @crowd.paths.cells

  @crowd.mark(cell, true)
}

// Takes the least crowded of a few of the part's free cells off its list.
fn Ration.draw(edit self, crowd: PathCrowd, edit rng: random.Rng) -> Size? {
  proved require every cell in @free { cell < crowd.paths.cells }
  claim never panics
  claim every cell in @free { cell < crowd.paths.cells }
  claim if result is some(cell) { cell < crowd.paths.cells }

  drawn = List.filled_by(min(draws, @free.size), _ => rng.below(@free.size))
  best = try drawn.min_by(at => crowd.crowding(@free[at]))
  @free.swap_remove(best)
}
