// Tells thin cells apart by how many usable cells are around them.
//
// Even along the paths, a cell among close neighbors can find a larger gap than one whose neighbors
// are all at a distance. So if a grid and the lines through it had one share, the lines would get
// the grid's dots.

import ./boxes { box_area, count_around, most_around }
import ./thin { Group, are_in }
import ./tile { Tile, max_cells }

// Boxes are about as full if their odds of a cell being usable are within one step of this ratio.
// That tells 1, 2 and 3 usable cells apart, and 1, 2 and 3 reserved ones.
const odds_per_step = 1.35

// A tile's groups, each with its cells sorted by kind. `numbers` has the number of each of those
// cells' kind, which is the index of that kind's first cell.
pub type Kinds { pub readonly groups: List<Group>, numbers: List<u32> }
  claim are_in(@groups, @numbers.size)

// The number of cells in the tile.
pub spec fn Kinds.cells(self) -> Int { @numbers.size }

pub fn Kinds.new(tile: Tile, take groups: List<Group>) -> Kinds {
  proved require are_in(groups, tile.usable.size)
  claim never panics
  claim terminates
  claim result.cells() == tile.usable.size

  var sorted = List<Group>(), numbers = List.filled(tile.usable.size, u32(0))
  for Group { reach, cells } in groups {
    by_kind = if reach == 1 {
      sort_and_number(cells, fine_looks(tile, cells), edit numbers)
    } else {
      sort_and_number(cells, thick_looks(tile, cells, reach), edit numbers)
    }

    sorted.push(Group { reach, cells: by_kind })
  }

  Kinds { groups: sorted, numbers }
}

// Whether two of the groups' cells are of one kind.
pub fn Kinds.are_same(self, cell: Size, other: Size) -> Bool {
  proved require cell < @cells() and other < @cells()

  @numbers[cell] == @numbers[other]
}

// Where the kind that begins at `start` ends, among a group's cells.
pub fn Kinds.end_of_kind(self, cells: [Size], start: Size) -> Size {
  proved require start < cells.size and every cell in cells { cell < @cells() }
  claim never panics
  claim start < result <= cells.size

  start + 1 + cells[start + 1..].partition_point(cell => @are_same(cell, cells[start]))
}

// Returns a group's cells in the order of their looks. Those that look the same are one kind.
fn sort_and_number<Look: Ordered + Copy>(
  cells: [Size],
  looks: [Look],
  edit numbers: [u32],
) -> List<Size> {
  proved require 1 <= cells.size == looks.size and numbers.size <= max_cells
  proved require every cell in cells { cell < numbers.size }
  claim never panics
  claim result.size == cells.size and every cell in result { cell < numbers.size }

  order = List.filled_by(cells.size, at => at).sorted_by(at => looks[at])
  var first = order[0]
  for at in order {
    if looks[at] != looks[first] { first = at }
    numbers[cells[at]] = u32(cells[first])
  }

  order.map(at => cells[at])
}

// How a cell of the finest group looks: how many usable cells share an edge with it, and how full
// its 3 by 3 and 5 by 5 boxes are.
data FineLook { touching: Size, fullness: F64, wider_fullness: F64 }

FineLook is Ordered

fn fine_looks(tile: Tile, cells: [Size]) -> List<FineLook> {
  proved require every cell in cells { cell < tile.usable.size }
  claim never panics
  claim result.size == cells.size

  (counts, area) = (count_around(tile, tile.usable, 3), box_area(tile, 3))
  (wider, wider_area) = (count_around(tile, tile.usable, 5), box_area(tile, 5))
  cells.map(cell => FineLook {
    touching: touching(tile, cell),
    fullness: fullness(counts[cell], area),
    wider_fullness: fullness(wider[cell], wider_area),
  })
}

// A thicker group's cell goes by the fullest box that it's inside. The cells' own boxes would split
// a thick line into bands, and a share for each band would put dots too close together.
fn thick_looks(tile: Tile, cells: [Size], reach: Size) -> List<F64> {
  proved require 1 <= reach <= max_cells and every cell in cells { cell < tile.usable.size }
  claim never panics
  claim result.size == cells.size

  side = 2 * reach + 1
  fullest = most_around(tile, count_around(tile, tile.usable, side), reach - 1)
  cells.map(cell => fullness(fullest[cell], box_area(tile, side)))
}

// This tells a cell that's in a line from one that's beside it.
fn touching(tile: Tile, index: Size) -> Size {
  proved require index < tile.usable.size

  cell = tile.cell_at(index)
  [(1, 0), (-1, 0), (0, 1), (0, -1)].count(((x, y)) => not tile.is_reserved(cell.x + x, cell.y + y))
}

// How full a box is, in whole steps.
fn fullness(usable: F64, area: F64) -> F64 {
  ((usable / (area - usable)).ln() / odds_per_step.ln()).round()
}
