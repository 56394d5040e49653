// Chooses the cells that one of a set's inks takes, until it's the next ink's turn.

import random
import ./gaps { Gaps }
import ./rations { Rations }
import ./rims { Direction, inward_from }
import ./tile { Tile }

// There are rations if some parts are thin. Then the gaps' room has to set those aside. A dot may
// be moved up to `depth` cells in from a rim.
pub type Turn { pub readonly gaps: Gaps, depth: Size, rations: Rations? }
  claim if @rations is some(rations) { rations.along_paths.paths.cells == @gaps.is_free.size }

pub fn Turn.new(take gaps: Gaps, depth: Size, take rations: Rations?) -> Turn {
  proved require if rations is some(given) { given.along_paths.paths.cells == gaps.is_free.size }
  claim result.gaps.is_free == old gaps.is_free

  Turn { gaps, depth, rations }
}

pub fn Turn.fill_next(edit self, tile: Tile, edit rng: random.Rng) -> Size {
  proved require @gaps.is_free.has(true) and tile.usable.size == @gaps.is_free.size
  claim never panics
  claim (old @gaps.is_free).get(result) == true
  claim @gaps.is_free == (old @gaps.is_free).with_item_at(result, false)

  var thin: Size? = none
  if edit @rations is some(rations) { thin = rations.next_cell(@gaps.is_free, edit rng) }
  best = thin else @gaps.largest()
  cell = @off_rim(tile, @off_rim(tile, best, :sideways, edit rng), :upright, edit rng)
  @gaps.fill(cell)
  if edit @rations is some(rations) { rations.add(cell) }
  cell
}

// Spreads the dots that would fall on a rim over the cells behind it.
fn Turn.off_rim(self, tile: Tile, cell: Size, direction: Direction, edit rng: random.Rng) -> Size {
  proved require tile.usable.size == @gaps.is_free.size and @gaps.is_free.get(cell) == true
  claim never panics
  claim @gaps.is_free.get(result) == true

  if @depth == 0 { return cell }
  choices = inward_from(tile, cell, direction, @depth).filter(other => {
    @gaps.is_free[other]
      and not (@rations is some(rations) and not rations.allows_move(cell, other))
  })

  if choices.size > 1 { choices[rng.below(choices.size)] } else { cell }
}
