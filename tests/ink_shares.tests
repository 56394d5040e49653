// Solid and thin parts each get their share of each of a set's inks.

import voidcluster { InkCount }
import ./ruler { Hundredths, MediumSide, in_cells, ink_orders, seeds_from }
import ./samples { seeded_set }
import ./shapes {
  Shape, Sixteenths, Texture, awkward_shapes, beside_solid, expect_shares, partly_solid,
}

test "every sixteenth row gets its share of each of a set's inks" {
  tile = beside_solid((_, y) => y % 16 == 0)
  sets = List.filled_by(20, seed => seeded_set(tile, 3, 1.5, seed).inks([0.05, 0.05, 0.05]))
  expect sets.all(inks => inks.all(ink => ink.count() == 76))
  for ink in 0..3 {
    total = sets.sum(inks => inks[ink].cells().count(cell => cell.x >= 21))
    expect 5.8 <= F64(total) / 20.0 <= 12.9
  }
}

fn expect_ink_shares(shape: Shape, inks: Int, radius: F64, seeds: [Int]) {
  tile = shape.tile()
  expect_shares(tile, ink_orders(tile, inks, radius, seeds), cell => shape.part_at(cell.x, cell.y))
}

test "a solid part and a thin one each get their share of each of a set's inks" (
  width: MediumSide,
  height: MediumSide,
  solid: Sixteenths,
  texture: Texture,
  inks: InkCount,
  radius: Hundredths,
  seed: u32,
) {
  set_time_limit(120s)
  shape = partly_solid(width, height, solid, texture)
  expect_ink_shares(shape, inks, in_cells(radius), seeds_from(seed, 12))
}

// The first 4 seeds alone give the lines 0.65 of a share of about 5 dots.
test "short thick lines that nearly touch get their share of each of a set's inks" {
  shape = Shape { width: 16, height: 33, solid: 12, textures: [:rows(5, 1)] }
  expect_ink_shares(shape, 2, 1.0, seeds_from(0, 20))
}

test "each part of an awkward shape gets its share of each of a set's inks" {
  set_time_limit(120s)
  (inks, radius) = each((2, 2.0), (3, 1.0), (8, 1.5))
  expect_ink_shares(each(awkward_shapes), inks, radius, seeds_from(0, 10))
}
