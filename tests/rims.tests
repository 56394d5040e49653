// Dots must not line the rim of a reserved area, in a mask or in a set.

import voidcluster { Cell, Tile }
import ./ruler {
  Hundredths, Orders, in_cells, ink_orders, mask_orders, seeds_from, times_its_share,
}
import ./samples { seeded_set, usable_cells, usable_where }
import ./shapes { Gap, beside_grid }

// The rim is the usable cells that share an edge with a reserved one.
fn is_on_rim(tile: Tile, cell: Cell) -> Bool {
  [(1, 0), (-1, 0), (0, 1), (0, -1)].any(((x, y)) => tile.is_reserved(cell.x + x, cell.y + y))
}

fn rimmed_tiles() -> List<Tile> {
  [
    usable_where(64, 64, (x, y) => (x - 32).pow(2) + (y - 32).pow(2) < 24 * 24),
    usable_where(64, 64, (x, y) => (x - 32).pow(2) + (y - 32).pow(2) > 24 * 24),
    usable_where(64, 64, (_, y) => y % 16 < 6),
    beside_grid(4),
  ]
}

fn expect_unlined_rim(tile: Tile, all_orders: [Orders]) {
  for orders in all_orders {
    for times in times_its_share(tile, orders, cell => is_on_rim(tile, cell)) {
      expect times < 1.25
    }
  }
}

test "neither dots nor holes line the rim of a disc, a hole, thick lines or a solid part" {
  set_time_limit(120s)
  tile = each(rimmed_tiles())
  expect_unlined_rim(tile, mask_orders(tile, 1.5, seeds_from(0, 10)))
}

test "none of a set's inks lines the rim of a disc, a hole, thick lines or a solid part" {
  set_time_limit(120s)
  tile = each(rimmed_tiles())
  expect_unlined_rim(tile, ink_orders(tile, 3, 1.5, seeds_from(0, 10)))
}

// slow/large_shapes.stet takes the mean of 20 seeds, and has a larger tile too.
test "a set's lightest dots don't line the rims of thick lines" {
  set_time_limit(120s)
  tile = usable_where(256, 256, (_, y) => y % 16 < 5)
  sets = List.filled_by(4, seed => seeded_set(tile, 2, 1.5, seed).inks([0.005, 0.005]))
  for ink in 0..2 {
    expect sets.all(inks => inks[ink].count() == 102)
    expect sets.sum(inks => inks[ink].cells().count(cell => is_on_rim(tile, cell))) < 4 * 51
  }
}

type Bulk = Int where 3 <= it <= 9
type Rimmed = rows | columns | diagonals | mesh | squares

// About 40 cells each way, of a pattern that has `bulk` usable cells and then `gap` reserved ones.
fn Rimmed.tile(self, bulk: Bulk, gap: Gap, solid: Int) -> Tile {
  period = bulk + gap
  side = period * 40.ceil_div(period)
  usable_where(side + solid, side, (x, y) => {
    x >= side or match self {
      :rows => y % period < bulk
      :columns => x % period < bulk
      :diagonals => (x + y) % period < bulk
      :mesh => x % period < bulk or y % period < bulk
      :squares => x % period < bulk and y % period < bulk
    }
  })
}

// One ink has too few dots on so small a tile, so this adds up all of the inks of several sets.
test "a set's first 32 dots of each ink don't line a rim, with or without a solid part" (
  rimmed: Rimmed,
  bulk: Bulk,
  gap: Gap,
  has_solid_part: Bool,
  radius: Hundredths,
  seed: u32,
) {
  set_time_limit(120s)
  tile = rimmed.tile(bulk, gap, if has_solid_part { 8 } else { 0 })
  rim = usable_cells(tile).count(cell => is_on_rim(tile, cell))
  sets = List.filled_by(6, later => seeded_set(tile, 3, in_cells(radius), seed + later))
  for count in [4, 8, 16, 32].filter(count => count <= sets[0].fair_share()) {
    dots = sets.flat_map(set => set.together_with_counts([count; 3]).cells())
    share = F64(dots.size * rim) / F64(sets[0].size())

    // The allowance is for chance, at 1.5 times its standard deviation or more.
    expect F64(dots.count(cell => is_on_rim(tile, cell))) < 1.25 * share + 1.5 * share.sqrt()
  }
}
