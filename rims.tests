import ./tests/samples { usable_where }

// The positions that a dot may take, in a tile that's one row or one column of these cells.
fn choices(cells: Str, at: Size, depth: Size) -> List<Size> {
  require at < cells.size

  row = usable_where(cells.size, 1, (x, _) => cells[x] != '.')
  column = usable_where(1, cells.size, (_, y) => cells[y] != '.')
  expect inward_from(row, at, :upright, depth) == [at]
  expect inward_from(column, at, :upright, depth) == inward_from(row, at, :sideways, depth)
  inward_from(row, at, :sideways, depth)
}

test choices {
  "..####..", 2, 9 => [2, 3, 4, 5]
  "..####..", 5, 2 => [5, 4, 3]
  "..####..", 2, 0 => [2]
  "..####..", 3, 9 => [3]
  "..#.##..", 2, 9 => [2]
  "##....##", 6, 9 => [6, 7, 0, 1]
  "########", 0, 9 => [0]
}
