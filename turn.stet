// Chooses the cells that one of a set's inks takes, until it's the next ink's turn.

import random
import ./gaps { Gaps }
import ./rations { Rations }

// There are rations if some cells are thin. Then the gaps have to rank those below all of the
// others.
pub type Turn { pub readonly gaps: Gaps, rations: Rations? }
  claim if @rations is some(rations) { rations.crowd.paths.cells == @gaps.is_free.size }

pub fn Turn.new(take gaps: Gaps, take rations: Rations?) -> Turn {
  proved require if rations is some(given) { given.crowd.paths.cells == gaps.is_free.size }
  claim result.gaps.is_free == old gaps.is_free

  Turn { gaps, rations }
}

pub fn Turn.fill_next(edit self, edit rng: random.Rng) -> Size {
  proved require @gaps.is_free.has(true)
  claim never panics
  claim (old @gaps.is_free).get(result) == true
  claim @gaps.is_free == (old @gaps.is_free).with_item_at(result, false)

  var thin: Size? = none
  if edit @rations is some(rations) { thin = rations.take_turn(@gaps.is_free, edit rng) }
  cell = thin else @gaps.largest()
  @gaps.fill(cell)
  if edit @rations is some(rations) { rations.add(cell) }
  cell
}
