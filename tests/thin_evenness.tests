// How evenly dots are scattered over a thin part, and over the solid part beside it.

import voidcluster { Cell, Tile }
import ./ruler { Hundredths, cells_in_order, cells_of_ink, distance, in_cells, rooms }
import ./samples { seeded, seeded_set, usable_cells }
import ./shapes { Shape, Texture }

// The most cells that are nearer to some cell than its nearest dot is, over a dot's share of them.
fn widest_gap(tile: Tile, cells: [Cell], dots: [Cell]) -> F64 {
  var most = 0
  for cell in cells {
    nearest = dots.map(dot => distance(tile, cell, dot)).min() else panic("there are no dots")
    most = max(most, cells.count(other => distance(tile, cell, other) < nearest))
  }

  F64(most * dots.size) / F64(cells.size)
}

const textures: List<Texture> = [
  :grid(2, 2),
  :grid(4, 4),
  :rows(1, 15),
  :diagonals(3, 13),
  :by_chance(8),
]

fn third_solid(texture: Texture) -> Tile {
  Shape { width: 48, height: 48, solid: 16, textures: [texture] }.tile()
}

// For random dots, the mean room is from 1.1 to 1.3, and the mean widest gap from 2.6 to 3.6.
test "the first 12 dots and the last 12 holes of a thin part are scattered over it" {
  tile = third_solid(each(textures))
  radius = each(1.0, 2.0)
  var room = 0.0, gap = 0.0
  for seed in 0..10 {
    cells = cells_in_order(seeded(tile, radius, seed)).filter(cell => cell.x >= 16)
    for dots in [cells.first_items(12), cells.last_items(12)] {
      room += rooms(tile, cells, dots).sum() / 12.0 / 20.0
      gap += widest_gap(tile, cells, dots) / 20.0
    }
  }

  expect room > 1.5 and gap < 2.4
}

test "the first 12 dots that each of a set's inks has in a thin part are scattered over it" {
  tile = third_solid(each(textures))
  sets = List.filled_by(20, seed => seeded_set(tile, 3, 1.5, seed))
  thin = usable_cells(sets[0].tile()).filter(cell => cell.x >= 16)
  for ink in 0..3 {
    firsts = sets.map(set => copy cells_of_ink(set, ink).filter(cell => cell.x >= 16)[..12])
    expect firsts.sum(dots => rooms(tile, thin, dots).sum() / 12.0) / 20.0 > 1.5
    expect firsts.sum(dots => widest_gap(tile, thin, dots)) / 20.0 < 2.4
  }
}

test "beside a thin part, a solid one has no close dots and no wide gap" (
  pick: u8,
  radius: Hundredths,
  seed: u32,
) {
  tile = third_solid(textures[pick % textures.size])
  ranked = cells_in_order(seeded(tile, in_cells(radius), seed))
  solid = ranked.filter(cell => cell.x < 16)
  for cells in [ranked, ranked.reversed()] {
    for one_in in [100, 50, 25] {
      spacing = F64(one_in).sqrt()
      dots = cells[..cells.size / one_in].filter(cell => cell.x < 16)
      expect dots.all(a => dots.all(b => a == b or distance(tile, a, b) > 0.45 * spacing))

      // A cell on the rim only has dots on one side, so its nearest may be farther than usual.
      expect solid.all(cell => dots.any(dot => distance(tile, cell, dot) < 1.6 * spacing))
    }
  }
}
