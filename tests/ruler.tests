// Ways to measure masks and sets that share nothing with the blur that made them.

import voidcluster { Cell, InkSet, Mask, Tile }
import ./samples { seeded, seeded_set, usable_cells }

// A radius at which even scatter is promised, in hundredths of a cell.
pub type Hundredths = Int where 100 <= it <= 200

pub fn in_cells(radius: Hundredths) -> F64 { F64(radius) / 100.0 }

// Large enough to have light levels, and on both sides of the limit for the fine blur.
pub type MediumSide = Int where 16 <= it <= 48

// The shortest way between two cells, which may cross the tile's edges.
pub fn distance(tile: Tile, a: Cell, b: Cell) -> F64 {
  across = min((a.x - b.x).abs(), tile.width - (a.x - b.x).abs())
  down = min((a.y - b.y).abs(), tile.height - (a.y - b.y).abs())
  F64(across * across + down * down).sqrt()
}

pub fn cells_in_order(mask: Mask) -> List<Cell> {
  List.filled_by(mask.size(), rank => mask.cell_with_rank(rank) else panic("a rank is missing"))
}

// The cells of one of a set's inks, in the order that it takes them, up to its fair share.
pub fn cells_of_ink(set: InkSet, ink: Int) -> List<Cell> {
  alone = List.filled_by(set.fair_share() + 1, count => {
    List.filled_by(set.ink_count, other => if other == ink { Int(count) } else { 0 })
  })

  set.together_with_counts(alone[set.fair_share()]).cells().sorted_by(cell => {
    alone.partition_point(counts => set.ink_at_with_counts(cell.x, cell.y, counts) is none)
  })
}

// The order in which cells are taken, with a list for each of several seeds.
pub type Orders = List<List<Cell>>

// A mask's dots at each level up to half, and its holes at each level from there on.
pub fn mask_orders(tile: Tile, radius: F64, seeds: [Int]) -> List<Orders> {
  masks = seeds.map(seed => cells_in_order(seeded(tile, radius, seed)))
  half = masks[0].size / 2
  [masks.map(cells => copy cells[..half]), masks.map(cells => cells.last_items(half).reversed())]
}

// Each of a set's inks, up to its fair share.
pub fn ink_orders(tile: Tile, inks: Int, radius: F64, seeds: [Int]) -> List<Orders> {
  sets = seeds.map(seed => seeded_set(tile, inks, radius, seed))
  List.filled_by(inks, ink => sets.map(set => cells_of_ink(set, ink)))
}

pub fn seeds_from(first: Int, count: Size) -> List<Int> {
  List.filled_by(count, later => first + later)
}

// How many times its share a part has on average, at each level where that share is at least 5.
pub fn times_its_share(tile: Tile, orders: Orders, is_in_part: fn(Cell) -> Bool) -> List<F64> {
  usable = usable_cells(tile)
  part_size = usable.count(cell => is_in_part(cell))
  var ratios = List<F64>(), total = 0
  for level in 1..=orders[0].size {
    total += orders.count(cells => is_in_part(cells[level - 1]))
    share = F64(level * part_size) / F64(usable.size)
    if share >= 5.0 { ratios.push(F64(total) / F64(orders.size) / share) }
  }

  ratios
}

// For each dot, the number of usable cells that are no farther than the next dot, over its share of
// them. That's about 1 for random dots, and 2 or more for even ones in a row or a plane.
pub fn rooms(tile: Tile, cells: [Cell], dots: [Cell]) -> List<F64> {
  dots.map(dot => {
    others = dots.filter(other => other != dot)
    next = others.map(other => distance(tile, dot, other)).min() else panic("there's one dot")
    F64(cells.count(cell => distance(tile, dot, cell) <= next) * dots.size) / F64(cells.size)
  })
}
