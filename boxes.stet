// Counts the marked cells in a box around each of a tile's cells, in a time that doesn't depend on
// the box's size.

import ./tile { Tile, max_cells }

// A box is a square, apart from being no wider or higher than the tile.
pub fn box_area(tile: Tile, side: Size) -> F64 {
  F64(min(side, tile.width)) * F64(min(side, tile.height))
}

// Returns, for each cell, the number of marks in the box that has that cell in its middle.
pub fn count_around(tile: Tile, marked: [Bool], side: Size) -> List<F64> {
  proved require marked.size == tile.usable.size and side >= 1
  claim never panics
  claim result.size == marked.size

  height = min(side, tile.height)

  // Each column's count, in the rows that the box covers.
  var columns = List.filled(tile.width, 0.0), counts = List<F64>()
  for y in 0..height { add_row(edit columns, tile, marked, y - height / 2, 1.0) }
  for y in 0..tile.height {
    invariant counts.size == y * tile.width

    slide_along(edit counts, columns, min(side, tile.width))
    add_row(edit columns, tile, marked, y - height / 2, -1.0)
    add_row(edit columns, tile, marked, y - height / 2 + height, 1.0)
  }

  counts
}

fn add_row(edit columns: [F64], tile: Tile, marked: [Bool], y: Int, amount: F64) {
  proved require columns.size == tile.width and marked.size == tile.usable.size
  claim never panics

  start = y.floor_mod(tile.height) * tile.width
  for x, is_marked in marked[start..start + tile.width] {
    if is_marked { columns[x] += amount }
  }
}

// Appends, for each column, the sum of the `width` columns around it.
fn slide_along(edit counts: List<F64>, columns: [F64], width: Size) {
  proved require 1 <= width <= columns.size and counts.size + columns.size <= max_cells
  claim never panics
  claim counts.size == old counts.size + columns.size

  before = width / 2
  after = width - before
  var count = columns[columns.size - before..].sum() + columns[..after].sum()
  for x in 0..columns.size {
    counts.push(count)
    count += columns[if x + after < columns.size { x + after } else { x + after - columns.size }]
    count -= columns[if x >= before { x - before } else { x - before + columns.size }]
  }
}

// Returns, for each cell, the largest of the counts that are within `reach` of it in both
// directions. Each pass triples the width that's covered.
pub fn most_around(tile: Tile, take counts: List<F64>, reach: Size) -> List<F64> {
  proved require counts.size == tile.usable.size
  claim never panics
  claim terminates
  claim result.size == tile.usable.size

  var most = counts, covered = 0
  while covered < reach {
    decreases reach - covered

    stride = min(2 * covered + 1, reach - covered)
    most = most_of_three(tile, most_of_three(tile, most, stride, 0), 0, stride)
    covered += stride
  }

  most
}

// For each cell, the largest of its own count and those that are this far off on either side.
fn most_of_three(tile: Tile, counts: [F64], across: Size, down: Size) -> List<F64> {
  proved require counts.size == tile.usable.size
  claim never panics
  claim result.size == counts.size

  List.filled_by(counts.size, index => {
    cell = tile.cell_at(index)
    before = counts[tile.index_of(cell.x - across, cell.y - down)]
    after = counts[tile.index_of(cell.x + across, cell.y + down)]
    max(counts[index], max(before, after))
  })
}
