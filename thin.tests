import ./plain { Layout, box_around, usable_around }
import ./tile { Cell }

fn is_thin_in(tile: Tile, index: Int, reach: Int) -> Bool {
  side = 2 * reach + 1
  counts = List.filled_by(tile.usable.size, i => usable_around(tile, i, side))
  box = box_around(tile, index, side)
  tile.usable[index]
    and not box.any(middle => counts[middle] == box.size)
    and List
      .filled_by(counts.size, i => tile.usable[i] and 100 * counts[index] < 85 * counts[i])
      .has(true)
}

test "each thin cell is in the group of the smallest box that shows it" (layout: Layout) {
  tile = layout.tile()
  groups = find_groups(tile)
  for index in 0..tile.usable.size {
    reaches = [1, 2, 4, 8].filter(reach => is_thin_in(tile, index, reach))
    found = groups.filter(group => group.cells.has(index)).map(group => group.reach)
    expect found == reaches.first_items(1)
  }
}

// The columns that are thin, in a tile whose rows all have these usable ones.
fn thin_columns(row: Str, spacing: F64) -> Text {
  everywhere = List.filled_by(row.size * 40, i => Cell { x: i % row.size, y: i / row.size })
  groups = find_groups(Tile(row.size, 40, everywhere.filter(cell => row[cell.x] == '.')))
  var marked = ""
  for x, shown in row.bytes {
    marked.push(if thin_at(groups, spacing).any(group => group.cells.has(x)) { 't' } else { shown })
  }

  marked
}

test thin_columns {
  "########################", 9.0 => "########################"
  "#...#...#...#...#...#...", 1.5 => "#...#...#...#...#...#..."
  "############.#.....##...", 1.5 => "############.t.....tt..."
  "############...######...", 1.5 => "############...######..."
  "############...######...", 3.0 => "############...tttttt..."
}
