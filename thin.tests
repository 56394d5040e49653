import ./plain { Layout, box_around, usable_around, usable_cells }
import ./tile { Cell }

// What's found in boxes that reach this far.
data Finding { reach: Int, thin: List<Size>, is_mixed: Bool }

fn finding(tile: Tile, reach: Int) -> Finding {
  side = 2 * reach + 1
  area = box_around(tile, 0, side).size
  counts = List.filled_by(tile.usable.size, i => usable_around(tile, i, side))
  rising = usable_cells(tile).map(index => counts[index]).sorted()
  (least, most) = (rising.first() else 0, rising.last() else 0)
  thin = usable_cells(tile).filter(index => {
    100 * least < 95 * most
      and 100 * counts[index] < 95 * area
      and box_around(tile, index, side).all(middle => counts[middle] < area)
  })

  is_mixed = (reach >= 2 and most == area) or F64(most).sqrt() > F64(least).sqrt() + 3.5
  Finding { reach, thin, is_mixed }
}

test "each thin cell is in the group of the smallest box that shows it" (layout: Layout) {
  tile = each(layout.tile(), layout.beside_solid())
  groups = find_groups(tile)
  findings = [1, 2, 4, 8].map(reach => finding(tile, reach))
  is_mixed = findings.any(found => found.is_mixed)
  for index in 0..tile.usable.size {
    expected = findings.first_where(found => is_mixed and found.thin.has(index))
    holding = groups.filter(group => group.cells.has(index))
    expect holding.size <= 1 and holding.first()?.reach == expected?.reach
  }
}

// The columns that are thin, in a tile whose rows all have these usable ones.
fn thin_columns(row: Str, spacing: F64) -> Text {
  everywhere = List.filled_by(row.size * 40, i => Cell { x: i % row.size, y: i / row.size })
  groups = find_groups(Tile(row.size, 40, everywhere.filter(cell => row[cell.x] == '.')))
  var marked = ""
  for x, shown in row.bytes {
    marked.push(if thin_at(groups, spacing).any(group => group.cells.has(x)) { 't' } else { shown })
  }

  marked
}

test thin_columns {
  "########################", 9.0 => "########################"
  "#...#...#...#...#...#...", 1.5 => "#...#...#...#...#...#..."
  "#...##..#...#...###.#...", 1.5 => "#...##..#...#...###.#..."
  "############.#.....##...", 1.5 => "############.t.....tt..."
  "############...######...", 1.5 => "############...######..."
  "############...######...", 3.0 => "############...tttttt..."
}
