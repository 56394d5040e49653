// A ranking of a tile's usable cells.
//
// A mask starts in reading order, and can only be changed by exchanging two ranks. So its rules
// hold whatever order the search for clusters and gaps chooses.

import ./tile { Cell, Tile }

// `order` has the cell of each rank, and `ranks` has the rank of each cell.
pub type Mask {
  pub readonly tile: Tile,
  internal readonly order: List<Size>,
  internal readonly ranks: List<Size?>,
}
  // The usable cells have ranks, and the reserved ones don't.
  claim @ranks.size == @tile.usable.size
  claim every index, rank in @ranks { (rank is not none) == @tile.usable[index] }

  // No rank is skipped.
  claim every rank, index in @order { index < @ranks.size and @ranks[index] == rank }

  // No rank is shared.
  claim every index, entry in @ranks {
    if entry is some(rank) { rank < @order.size and @order[rank] == index }
  }

internal fn Mask.in_reading_order(take tile: Tile) -> Mask {
  claim result.tile == old tile

  var order = List<Size>(), ranks = List<Size?>()
  for index, is_usable in tile.usable {
    ranks.push(if is_usable { order.size } else { none })
    if is_usable { order.push(index) }
  }

  Mask { tile, order, ranks }
}

// Gives a usable cell this rank. The cell that had the rank gets the other's old one.
internal fn Mask.place(edit self, index: Size, rank: Size) {
  require index < @ranks.size, rank < @order.size
  claim @order[rank] == index
  claim @tile == old @tile and @order.size == old @order.size

  old_rank = @ranks[index] else panic("a reserved cell was chosen for a rank")
  displaced = @order[rank]
  @order[old_rank] = displaced
  @ranks[displaced] = old_rank
  @order[rank] = index
  @ranks[index] = rank
}

// The number of usable cells. The ranks run from 0 to one less than this.
pub fn Mask.size(self) -> Size { @order.size }

// Returns none for a reserved cell.
pub fn Mask.rank_at(self, x: Int, y: Int) -> Size? {
  claim (result is none) == @tile.is_reserved(x, y)
  claim if result is some(rank) { rank < @size() }

  @ranks[@tile.index_of(x, y)]
}

// Returns none if the rank is negative, or isn't less than the mask's size.
pub fn Mask.cell_with_rank(self, rank: Int) -> Cell? {
  claim (result is not none) == (0 <= rank < @size())
  claim if result is some(cell) {
    0 <= cell.x < @tile.width and 0 <= cell.y < @tile.height and @rank_at(cell.x, cell.y) == rank
  }

  @tile.cell_at(try @order.get(rank))
}
