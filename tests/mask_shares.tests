// Solid and thin parts each get their share of a mask's dots, and of its holes.

import voidcluster { Tile }
import ./ruler { Hundredths, MediumSide, cells_in_order, in_cells, mask_orders, seeds_from }
import ./samples { dashed_squares, hairline_in_a_scatter, seeded, usable_cells, usable_where }
import ./shapes {
  Gap, Shape, Sixteenths, Texture, awkward_shapes, beside_grid, beside_solid, expect_shares,
  partly_solid,
}

// The mean number of dots from column `from` on, or of holes above half coverage.
fn mean_from(from: Int, tile: Tile, radius: F64, coverage: F64, seeds: Int) -> F64 {
  var total = 0
  for seed in 0..seeds {
    mask = seeded(tile, radius, seed)
    total += cells_in_order(mask).count(cell => {
      cell.x >= from and mask.is_on(cell.x, cell.y, coverage) == (coverage <= 0.5)
    })
  }

  F64(total) / F64(seeds)
}

test "every second cell of every second row gets its share of dots and of holes" {
  expect 22.5 <= mean_from(21, beside_grid(2), 1.5, each(0.05, 0.95), 20) <= 50.5
}

test "every sixteenth row gets its share of dots" {
  tile = beside_solid((_, y) => y % 16 == 0)
  expect 5.8 <= mean_from(21, tile, each(1.0, 1.5, 2.0), 0.05, 20) <= 12.9
}

test "every fourth cell of every fourth row gets its share of dots and of holes" {
  (coverage, least, most) = each((0.1, 10.7, 23.9), (0.75, 26.7, 60.0))
  expect least <= mean_from(21, beside_grid(4), 1.5, coverage, 20) <= most
}

test "every sixteenth row of a large tile gets its share of dots" {
  set_time_limit(120s)
  tile = usable_where(320, 320, (x, y) => x < 105 or y % 16 == 0)
  expect 57.4 <= mean_from(105, tile, 1.5, 0.02, 3) <= 129.0
}

// The mean number of holes in a grid that has a hairline in every eighth row, from `first_row` on.
fn holes_in_lined_grid(first_row: Int, radius: F64, coverage: F64) -> F64 {
  tile = beside_solid((x, y) => y % 8 == first_row or (x % 4 == 0 and y % 4 == 0))
  grid = usable_cells(tile).filter(cell => cell.x >= 21 and cell.y % 8 != first_row)
  patterns = List.filled_by(20, seed => seeded(tile, radius, seed).pattern(coverage))
  F64(patterns.sum(dots => grid.count(cell => not dots.is_on(cell.x, cell.y)))) / 20.0
}

test "a grid that has hairlines through it gets its share of holes" {
  set_time_limit(120s)
  (first_row, coverage, least, most) =
    each((2, 0.9, 10.7, 24.0), (2, 0.95, 5.4, 11.9), (0, 0.9, 5.4, 12.0))
  expect least <= holes_in_lined_grid(first_row, each(1.0, 1.5, 2.0), coverage) <= most
}

// slow/large_shapes.stet takes the mean of 20 seeds, at more radii and coverages.
test "a hairline among scattered cells gets its share of dots and of holes" {
  set_time_limit(120s)
  tile = hairline_in_a_scatter()
  masks = List.filled_by(3, seed => seeded(tile, 1.0, seed))
  expect masks[0].size() == 52_250
  line = List.filled_by(100, x => x)
  for (coverage, least, most) in [(0.08, 5.4, 12.0), (0.05, 3.4, 7.5), (0.95, 3.4, 7.5)] {
    total = masks.sum(mask => line.count(x => mask.is_on(x, 100, coverage) == (coverage < 0.5)))
    expect least <= F64(total) / 3.0 <= most
  }
}

// slow/large_shapes.stet takes the mean of 20 seeds.
test "a dashed line of squares gets its share of dots and of holes" {
  set_time_limit(120s)
  (side, pitch, coverage, least, most) =
    each((9, 16, 0.03, 26.0, 58.3), (9, 16, 0.97, 26.0, 58.3), (17, 32, 0.993, 10.8, 24.3))
  tile = dashed_squares(side, pitch)
  expect least <= mean_from(200, tile, 1.5, coverage, 3) <= most
}

fn expect_mask_shares(shape: Shape, radius: F64, seeds: [Int]) {
  tile = shape.tile()
  expect_shares(tile, mask_orders(tile, radius, seeds), cell => shape.part_at(cell.x, cell.y))
}

test "a solid part and a thin one each get their share, at every level" (
  width: MediumSide,
  height: MediumSide,
  solid: Sixteenths,
  texture: Texture,
  radius: Hundredths,
  seed: u32,
) {
  set_time_limit(120s)
  shape = partly_solid(width, height, solid, texture)
  expect_mask_shares(shape, in_cells(radius), seeds_from(seed, 12))
}

// The 4 seeds from 10 on give the solid part 0.66 of a share of about 5 dots.
test "a narrow solid part beside thick diagonals gets its share" {
  shape = Shape { width: 46, height: 38, solid: 5, textures: [:diagonals(8, 3)] }
  expect_mask_shares(shape, 1.0, seeds_from(0, 20))
}

type WideGap = Int where 5 <= it <= 16
type WidePitch = Int where 2 <= it <= 4
type Lines = rows | columns | diagonals

// Hairlines that run through a grid, beside a solid part.
data Mix { lines: Lines, gap: WideGap, across: WidePitch, down: WidePitch }

fn Mix.shape(self) -> Shape {
  over: Texture = match @lines {
    :rows => :rows(1, @gap)
    :columns => :columns(1, @gap)
    :diagonals => :diagonals(1, @gap)
  }

  Shape { width: 40, height: 36, solid: 6, textures: [:grid(@across, @down)], over }
}

test "a grid and the hairlines through it each get their share, at every level" (
  mix: Mix,
  radius: Hundredths,
  seed: u32,
) {
  set_time_limit(120s)
  expect_mask_shares(mix.shape(), in_cells(radius), seeds_from(seed, 12))
}

type DashSide = Int where 1 <= it <= 12

test "a dashed line gets its share at every level, with dashes of up to 12 by 12" (
  width: DashSide,
  height: DashSide,
  gap: Gap,
  radius: Hundredths,
  seed: u32,
) {
  set_time_limit(120s)
  tile = usable_where(44, 48, (x, y) => {
    x < 26 or (29 <= x < 29 + width and y % (height + gap) < height)
  })

  orders = mask_orders(tile, in_cells(radius), seeds_from(seed, 6))
  expect_shares(tile, orders, cell => Int(cell.x >= 26))
}

test "each part of an awkward shape gets its share, at every level" {
  set_time_limit(120s)
  expect_mask_shares(each(awkward_shapes), each(1.0, 2.0), seeds_from(0, 10))
}

test "every eighth cell of every sixteenth row gets its share too" {
  set_time_limit(120s)
  tile = usable_where(128, 128, (x, y) => x < 6 or (x % 8 == 0 and y % 16 == 0))
  (coverage, share) = each((0.05, 6.0), (0.5, 60.0), (0.95, 6.0))
  expect 2.0 / 3.0 <= mean_from(6, tile, 1.5, coverage, 4) / share <= 1.5
}
