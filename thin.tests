import random
import ./parts { divide }
import ./plain { Layout, box_around, kinds_of, parts_of, usable_around, usable_indexes }
import ./tests/samples { usable_where }

// What's found in boxes that reach this far.
data Finding { reach: Int, thin: List<Size>, looks_random: Bool }

fn finding(tile: Tile, reach: Int) -> Finding {
  side = 2 * reach + 1
  area = box_around(tile, 0, side).size
  counts = List.filled_by(tile.usable.size, i => usable_around(tile, i, side))
  rising = usable_indexes(tile).map(index => counts[index]).sorted()
  (least, most) = (rising.first() else 0, rising.last() else 0)
  thin = usable_indexes(tile).filter(index => {
    100 * least < 95 * most
      and 100 * counts[index] < 95 * area
      and box_around(tile, index, side).all(middle => counts[middle] < area)
  })

  // Each pair of cells that are in each other's box is usable by this chance.
  (usable, cells) = (F64(rising.size), F64(counts.size))
  pairs = cells * F64(area - 1) / 2.0
  expected = pairs * usable / cells * (usable - 1.0) / max(1.0, cells - 1.0)
  deviation = pairs.sqrt() * usable * (cells - usable) / (cells * cells)
  found = F64(rising.sum() - rising.size) / 2.0
  is_solid = most == area and area == 25
  looks_random = (found - expected).abs() <= 4.0 * deviation + 1e-9 and not is_solid
  Finding { reach, thin, looks_random }
}

test "each thin cell is in the group of the smallest box that shows it" (layout: Layout) {
  tile = each(layout.tile(), layout.beside_solid())
  groups = find_groups(tile)
  findings = [1, 2, 4, 8].map(reach => finding(tile, reach))
  is_random = findings.all(found => found.looks_random)
  for index in 0..tile.usable.size {
    expected = findings.first_where(found => not is_random and found.thin.has(index))
    holding = groups.filter(group => group.cells.has(index))
    expect holding.size <= 1 and holding.first()?.reach == expected?.reach
  }
}

test "a group's parts have each of its cells once, and enough dots if there are several" (
  layout: Layout,
) {
  cells_per_dot = each(1, 2, 10)
  tile = layout.beside_solid()
  kinds = kinds_of(tile)
  expect kinds.groups.map(group => Group { ..group, cells: group.cells.sorted() })
    == find_groups(tile)
  for group in kinds.groups {
    parts = divide(group.cells, kinds, cells_per_dot)
    expect parts.flat_map(part => copy part) == group.cells
    expect parts.size == 1 or parts.all(part => part.size > 2 * cells_per_dot)
  }
}

// Numbers each thin column's part, in a tile whose 40 rows all have these usable columns.
fn part_numbers(row: Str, cells_per_dot: Size) -> Text {
  parts = parts_of(kinds_of(columns(row)), cells_per_dot, reach: 4.0)
  var marked = ""
  for x in 0..row.size {
    marked.add(
      if parts.find_where(part => part.has(x)) is some(at) { "{at}" } else { row[x..x + 1] }
    )
  }

  marked
}

test part_numbers {
  "############...#...##...#.#...", 10       => "############...0...22...1.1..."
  "############...#...##...#.#...", 20       => "############...0...11...0.0..."
  "############...#...##...#.#...", 40       => "############...0...00...0.0..."

  // A thick line stays whole.
  "############....#####....########....", 1 => "############....00000....11111111...."
}

fn columns(row: Str) -> Tile { usable_where(row.size, 40, (x, _) => row[x] != '.') }

// The columns that are thin, in a tile whose rows all have these usable ones.
fn thin_columns(row: Str, spacing: F64) -> Text {
  groups = find_groups(columns(row)).filter(group => group.is_thin_at(spacing))
  var marked = ""
  for x, shown in row.bytes {
    marked.push(if groups.any(group => group.cells.has(x)) { 't' } else { shown })
  }

  marked
}

test thin_columns {
  "########################", 9.0 => "########################"
  "#...#...#...#...#...#...", 1.5 => "#...#...#...#...#...#..."
  "#...##..#...#...###.#...", 1.5 => "t...tt..t...t...ttt.t..."
  "############.#.....##...", 1.5 => "############.t.....tt..."
  "############...######...", 1.5 => "############...######..."
  "############...######...", 3.0 => "############...tttttt..."
}

type Percent = Int where 0 <= it <= 100

test "beside a solid part, however small, each cell in no solid 3 by 3 box is thin" (
  usable: Percent,
  seed: u32,
) {
  var rng = random.new(seed)
  tile = usable_where(48, 40, (x, y) => (x < 5 and y < 5) or rng.below(100) < usable)
  groups = find_groups(tile).filter(group => group.is_thin_at(1.0))
  thin = Set.of(groups.flat_map(group => copy group.cells))
  is_solid = List.filled_by(48 * 40, index => usable_around(tile, index, 3) == 9)
  for index in usable_indexes(tile) {
    expect thin.has(index) or box_around(tile, index, 3).any(middle => is_solid[middle])
  }
}

// Now and then a random layout is far from chance, and then it's treated like any other.
test "nine in ten random scatters have no thin cells, if they're too sparse to have a solid part" {
  reserved = each(0.4, 0.5, 0.7, 0.9)
  var rng = random.new(1)
  tiles = List.filled_by(50, _ => usable_where(48, 40, (_, _) => not rng.chance(reserved)))
  expect tiles.count(tile => find_groups(tile).is_empty()) >= 45
}
