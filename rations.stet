// Keeps each thin part to its share of one ink's dots, as the dots are added.
//
// `Quotas` would have to measure nearly every free cell again after each of the first dots. So this
// takes the best of a few cells that are drawn at random.

import random
import ./kinds { Kinds }
import ./ledger { Ledger }
import ./parts { Part, are_parts_of, mark_cells }
import ./path_crowd { PathCrowd }

const draws = 64

// The members of `along_paths` are the ink's dots, and `is_thin` marks the parts' cells.
pub type Rations {
  pub readonly along_paths: PathCrowd,
  kinds: read Kinds,
  is_thin: List<Bool>,
  ledger: Ledger,
  rations: List<Ration>,
}
  claim @kinds.cells() == @along_paths.paths.cells and @is_thin.size == @kinds.cells()
  claim @ledger.size() == @rations.size
  claim every ration in @rations {
    every cell in ration.free { cell < @along_paths.paths.cells }
  }

// The cells that one part has left to give.
type Ration { free: List<Size> }

pub fn Rations.new(
  parts: [Part],
  kinds: Kinds,
  take along_paths: PathCrowd,
  is_free: [Bool],
) -> Rations {
  from kinds, along_paths
  proved require along_paths.paths.cells == is_free.size and kinds.cells() == is_free.size
  proved require are_parts_of(parts, is_free.size)
  claim never panics
  claim result.along_paths.paths.cells == is_free.size

  ledger = Ledger(parts, along_paths, :joins)
  rations = parts.map(part => Ration { free: part.cells.filter(cell => is_free[cell]) })
  Rations { along_paths, kinds, is_thin: mark_cells(parts, is_free.size), ledger, rations }
}

// Returns a free cell of the part whose turn it is, or none if that's full or it's the turn of the
// rest.
pub fn Rations.next_cell(edit self, is_free: [Bool], edit rng: random.Rng) -> Size? {
  proved require is_free.size == @along_paths.paths.cells
  claim never panics
  claim @along_paths.paths.cells == is_free.size
  claim if result is some(cell) { is_free.get(cell) == true }

  at = try @ledger.take_turn()
  cell = try @rations[at].draw(@along_paths, edit rng)

  // When the rest run out, their turns are taken in the thin parts.
  if is_free[cell] { cell } else { none }
}

// A dot may only move among its own kind, or among the rest. Otherwise it could take one part's
// share to another.
pub fn Rations.allows_move(self, from: Size, to: Size) -> Bool {
  proved require from < @along_paths.paths.cells and to < @along_paths.paths.cells

  if @is_thin[from] { @is_thin[to] and @kinds.are_same(from, to) } else { not @is_thin[to] }
}

pub fn Rations.add(edit self, cell: Size) {
  proved require cell < @along_paths.paths.cells
  claim never panics
  claim @along_paths.paths.cells == old @along_paths.paths.cells

  @along_paths.mark(cell, true)
}

// Takes the least crowded of a few of the part's free cells off its list.
fn Ration.draw(edit self, along_paths: PathCrowd, edit rng: random.Rng) -> Size? {
  proved require every cell in @free { cell < along_paths.paths.cells }
  claim never panics
  claim every cell in @free { cell < along_paths.paths.cells }
  claim if result is some(cell) { cell < along_paths.paths.cells }

  drawn = List.filled_by(min(draws, @free.size), _ => rng.below(@free.size))
  best = try drawn.min_by(at => along_paths.crowding(@free[at]))
  @free.swap_remove(best)
}
