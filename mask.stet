// A ranking of a tile's usable cells.
//
// A mask starts in reading order, and can only be changed by exchanging two ranks. So its rules
// hold whatever order the search for clusters and gaps chooses.

part inks

import ./coverage {
  can_share, darker_has_no_fewer, nearest_count, rounding_allowance, running_total,
}
import ./pattern { Pattern }
import ./problem { Problem }
import ./tile { Cell, Tile, max_cells }

// `order` has the cell of each rank, and `ranks` has the rank of each cell.
pub type Mask {
  pub readonly tile: Tile,
  internal readonly order: List<Size>,
  internal readonly ranks: List<Size?>,
}
  // The usable cells have ranks, and the reserved ones don't.
  claim @order.size <= @ranks.size and @ranks.size == @tile.usable.size
  claim every index, rank in @ranks { (rank is not none) == @tile.usable[index] }

  // No rank is skipped.
  claim every rank, index in @order { index < @ranks.size and @ranks[index] == rank }

  // No rank is shared.
  claim every index, entry in @ranks {
    if entry is some(rank) { rank < @order.size and @order[rank] == index }
  }

internal fn Mask.in_reading_order(take tile: Tile) -> Mask {
  claim result.tile == old tile
    and result.size() == result.tile.usable.count(is_usable => is_usable)

  var order = List<Size>(), ranks = List<Size?>()
  for index, is_usable in tile.usable {
    ranks.push(if is_usable { order.size } else { none })
    if is_usable { order.push(index) }
  }

  Mask { tile, order, ranks }
}

// Gives a usable cell this rank. The cell that had the rank gets the other's old one.
internal fn Mask.place(edit self, index: Size, rank: Size) {
  require index < @ranks.size, rank < @order.size
  proved require @tile.usable[index]
  claim never panics
  claim @order[rank] == index
  claim @tile == old @tile and @order.size == old @order.size
  claim every cell, entry in old @ranks {
    @ranks[cell]
      == if cell == index { rank } else if entry == rank { (old @ranks)[index] } else { entry }
  }

  old_rank = @ranks[index] else panic("a reserved cell was chosen for a rank")
  displaced = @order[rank]
  @order[old_rank] = displaced
  @ranks[displaced] = old_rank
  @order[rank] = index
  @ranks[index] = rank
}

// The number of usable cells. The ranks run from 0 to one less than this.
pub fn Mask.size(self) -> Size { @order.size }

// Returns none for a reserved cell.
pub fn Mask.rank_at(self, x: Int, y: Int) -> Size? {
  claim (result is none) == @tile.is_reserved(x, y)
  claim if result is some(rank) { rank < @size() }

  @ranks[@tile.index_of(x, y)]
}

// Returns none if the rank is negative, or isn't less than the mask's size.
pub fn Mask.cell_with_rank(self, rank: Int) -> Cell? {
  claim (result is not none) == (0 <= rank < @size())
  claim if result is some(cell) {
    0 <= cell.x < @tile.width and 0 <= cell.y < @tile.height and @rank_at(cell.x, cell.y) == rank
  }

  @tile.cell_at(try @order.get(rank))
}

// Switches on exactly this many cells, which are those with the lowest ranks.
pub fn Mask.pattern_with_count(self, count: Int) -> Pattern fails Problem {
  claim succeeds == (0 <= count <= @size())
  claim if succeeds { result.count() == count and @is_band(result, 0, count) }

  if not (0 <= count <= @size()) { fail :bad_count(count, @size()) }
  @band(0, count)
}

// Switches on a share of the usable cells, from 0.0 for none to 1.0 for all.
pub fn Mask.pattern(self, coverage: F64) -> Pattern fails Problem {
  claim succeeds == (0.0 <= coverage <= 1.0)
  claim if succeeds { result.count() == @count_for(coverage) }
  claim if succeeds { @is_band(result, 0, @count_for(coverage)) }

  @band(0, @count_for(coverage))
}

// Says whether one cell is on at this coverage, without making the whole pattern. To halftone a
// picture, call it for each pixel with that pixel's darkness.
pub fn Mask.is_on(self, x: Int, y: Int, coverage: F64) -> Bool fails Problem {
  claim succeeds == (0.0 <= coverage <= 1.0)
  claim if succeeds { result == @pattern(coverage).is_on(x, y) }

  count = @count_for(coverage)
  @rank_at(x, y) is some(rank) and rank < count
}

// The whole number of cells that's nearest to a coverage.
pub fn Mask.count_for(self, coverage: F64) -> Size fails Problem {
  claim succeeds == (0.0 <= coverage <= 1.0)
  claim if succeeds {
    result <= @size() and (F64(result) - coverage * F64(@size())).abs() <= 0.50001
  }

  if not (0.0 <= coverage <= 1.0) { fail :bad_coverage(coverage) }
  nearest_count(coverage, @size())
}

// The mean of `Pattern.clumping` at the coverages 1/16, 2/16 and so on up to 15/16. Lower is
// better. It doesn't use the mask's own radius, so it can compare masks that have different ones.
pub fn Mask.clumping(self) -> F64 {
  var total = 0.0
  for step in 1..16 {
    total += @band(0, nearest_count(F64(step) / 16.0, @size())).clumping()
  }

  total / 15.0
}

// Switches on the cells whose ranks are in from..to.
internal fn Mask.band(self, from: Size, to: Size) -> Pattern {
  require from <= to <= @order.size
  claim result.count() == to - from and @is_band(result, from, to)

  Pattern.of(@tile, @order[from..to])
}

// Switches on the cells whose ranks are marked.
internal fn Mask.select(self, is_marked: [Bool]) -> Pattern {
  proved require is_marked.size == @order.size
  claim result.tile == @tile and result.count() == is_marked.count(is_on => is_on)
  claim every index, entry in @ranks {
    result.on[index] == (entry is some(rank) and is_marked[rank])
  }

  var indexes = List<Size>()
  for rank, index in @order {
    invariant indexes.size == is_marked[..rank].count(is_on => is_on)
    invariant every cell in indexes {
      cell < @ranks.size and @ranks[cell] is some(at) and at < rank and is_marked[at]
    }

    invariant every earlier in 0..rank {
      if is_marked[earlier] { indexes.has(@order[earlier]) }
    }

    if is_marked[rank] { indexes.push(index) }
  }

  Pattern.of(@tile, indexes)
}

// Whether the cells that are on are just those whose ranks are in from..to.
pub spec fn Mask.is_band(self, pattern: Pattern, from: Int, to: Int) -> Bool {
  pattern.tile == @tile and @marks_band(pattern.on, from, to)
}

internal spec fn Mask.marks_band(self, marks: [Bool], from: Int, to: Int) -> Bool {
  marks.size == @ranks.size
    and every index, entry in @ranks { marks[index] == (entry is some(rank) and from <= rank < to) }
}
