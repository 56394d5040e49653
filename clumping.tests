import ./plain { Layout }
import ./tests/samples { Pitch, all_cells, usable_cells, usable_where }
import ./tile { Cell }

fn score_where(is_on: fn(Int, Int) -> Bool) -> F64 {
  score(Tile(16, 16), List.filled_by(256, i => is_on(i % 16, i / 16)))
}

test "a grid scores near 0, and a block or a line far above 1" {
  expect score_where((x, y) => (x + y) % 2 == 0) < 0.01
  expect score_where((x, y) => x % 4 == 0 and y % 4 == 0) < 0.01
  expect score_where((x, y) => x < 4 and y < 4) > 5.0
  expect score_where((x, _) => x == 0) > 2.0
}

test "a clump scores the same when it's split across the corners" {
  whole = score_where((x, y) => x < 4 and y < 4)
  expect (score_where((x, y) => (x + 2) % 16 < 4 and (y + 2) % 16 < 4) - whole).abs() < 1e-9
}

test "empty and full patterns score 0" {
  expect score_where((_, _) => false) == 0.0 and score_where((_, _) => true) == 0.0
}

test "the mean over every way to place some dots is 1" {
  tile = Tile(4, 3, [Cell { x: 0, y: 0 }, Cell { x: 2, y: 1 }].first_items(each(0, 2)))
  dots = each(1, 3, 5, 9)
  var total = 0.0, ways = 0
  for bits in 0..1 << 12 {
    on = List.filled_by(12, i => ((bits >> i) & 1) == 1)
    var fits = on.count(is_on => is_on) == dots
    for index, is_on in on { fits = fits and (tile.usable[index] or not is_on) }
    if fits {
      total += score(tile, on)
      ways += 1
    }
  }

  expect (total / F64(ways) - 1.0).abs() < 1e-9
}

test "holes score as dots in their places would" (layout: Layout, picks: List<u8>) {
  tile = layout.tile()
  picked = layout.cells(picks).map(cell => tile.index_of(cell.x, cell.y))
  dots = score(tile, List.filled_by(tile.usable.size, i => tile.usable[i] and picked.has(i)))
  holes = score(tile, List.filled_by(tile.usable.size, i => tile.usable[i] and not picked.has(i)))
  expect dots.is_finite() and dots >= 0.0 and (dots - holes).abs() < 1e-6
}

test "on every eighth cell of every eighth row, a grid scores near 0 and a block far above 1" {
  cells = all_cells(64, 64)
  tile = usable_where(64, 64, (x, y) => x % 8 == 0 and y % 8 == 0)
  grid = cells.map(cell => cell.x % 16 == 0 and cell.y % 16 == 0)
  block = cells.map(cell => not tile.is_reserved(cell.x, cell.y) and cell.x < 32 and cell.y < 32)
  expect score(tile, grid) < 0.1
  expect score(tile, block) > 3.0
}

test "on a grid of any pitch up to 8, a pattern's score says whether it's even or a clump" (
  across: Pitch,
  down: Pitch,
) {
  tile = usable_where(12 * across, 12 * down, (x, y) => x % across == 0 and y % down == 0)
  (cells, usable) = (all_cells(tile.width, tile.height), usable_cells(tile))

  // Each row has one dot, five columns on from the last, so it's even however the grid is
  // stretched.
  even = usable.filter(cell => (cell.x / across + 5 * (cell.y / down)) % 12 == 0)
  from_corner = usable.sorted_by(cell => max(cell.x, cell.y))
  expect score(tile, cells.map(cell => even.has(cell))) < 0.4
  expect score(tile, cells.map(cell => from_corner[..12].has(cell))) > 3.0
}
