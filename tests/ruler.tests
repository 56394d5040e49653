// Ways to measure masks and sets that share nothing with the blur that made them.

import voidcluster { Cell, InkSet, Mask, Tile }

// A radius at which even scatter is promised, in hundredths of a cell.
pub type Hundredths = Int where 100 <= it <= 200

pub fn in_cells(radius: Hundredths) -> F64 { F64(radius) / 100.0 }

// Large enough to have light levels, and on both sides of the limit for the fine blur.
pub type MediumSide = Int where 16 <= it <= 48

// The shortest way between two cells, which may cross the tile's edges.
pub fn distance(tile: Tile, a: Cell, b: Cell) -> F64 {
  across = min((a.x - b.x).abs(), tile.width - (a.x - b.x).abs())
  down = min((a.y - b.y).abs(), tile.height - (a.y - b.y).abs())
  F64(across * across + down * down).sqrt()
}

pub fn cells_in_order(mask: Mask) -> List<Cell> {
  List.filled_by(mask.size(), rank => mask.cell_with_rank(rank) else panic("a rank is missing"))
}

// The cells of one of a set's inks, in the order that it takes them, up to its fair share.
pub fn cells_of_ink(set: InkSet, ink: Int) -> List<Cell> {
  alone = List.filled_by(set.fair_share() + 1, count => {
    List.filled_by(set.ink_count, other => if other == ink { Int(count) } else { 0 })
  })

  set.together_with_counts(alone[set.fair_share()]).cells().sorted_by(cell => {
    alone.partition_point(counts => set.ink_at_with_counts(cell.x, cell.y, counts) is none)
  })
}

// For each dot, the number of usable cells that are no farther than the next dot, over its share of
// them. That's about 1 for random dots, and 2 or more for even ones in a row or a plane.
pub fn rooms(tile: Tile, cells: [Cell], dots: [Cell]) -> List<F64> {
  dots.map(dot => {
    others = dots.filter(other => other != dot)
    next = others.map(other => distance(tile, dot, other)).min() else panic("there's one dot")
    F64(cells.count(cell => distance(tile, dot, cell) <= next) * dots.size) / F64(cells.size)
  })
}
