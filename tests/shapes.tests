// Tiles that have both a solid usable part and a thin one.

import random
import voidcluster { Cell, InkCount, Tile }
import ./ruler {
  Hundredths, MediumSide, Orders, cells_in_order, cells_of_ink, distance, in_cells, ink_orders,
  mask_orders, rooms, seeds_from, times_its_share,
}
import ./samples { seeded, seeded_set, usable_cells, usable_where }

// The first 21 columns are solid, and the thin part is in the rest.
fn beside_solid(is_thin: fn(Int, Int) -> Bool) -> Tile {
  usable_where(64, 64, (x, y) => x < 21 or is_thin(x, y))
}

fn beside_grid(pitch: Int) -> Tile { beside_solid((x, y) => x % pitch == 0 and y % pitch == 0) }

// The mean number of dots from column `from` on, or of holes above half coverage.
fn mean_from(from: Int, tile: Tile, radius: F64, coverage: F64, seeds: Int) -> F64 {
  var total = 0
  for seed in 0..seeds {
    mask = seeded(tile, radius, seed)
    total += cells_in_order(mask).count(cell => {
      cell.x >= from and mask.is_on(cell.x, cell.y, coverage) == (coverage <= 0.5)
    })
  }

  F64(total) / F64(seeds)
}

test "every second cell of every second row gets its share of dots and of holes" {
  expect 22.5 <= mean_from(21, beside_grid(2), 1.5, each(0.05, 0.95), 20) <= 50.5
}

test "every sixteenth row gets its share of dots" {
  tile = beside_solid((_, y) => y % 16 == 0)
  expect 5.8 <= mean_from(21, tile, each(1.0, 1.5, 2.0), 0.05, 20) <= 12.9
}

test "every fourth cell of every fourth row gets its share of dots and of holes" {
  (coverage, least, most) = each((0.1, 10.7, 23.9), (0.75, 26.7, 60.0))
  expect least <= mean_from(21, beside_grid(4), 1.5, coverage, 20) <= most
}

test "every sixteenth row of a large tile gets its share of dots" {
  set_time_limit(120s)
  tile = usable_where(320, 320, (x, y) => x < 105 or y % 16 == 0)
  expect 57.4 <= mean_from(105, tile, 1.5, 0.02, 3) <= 129.0
}

// The mean number of holes in a grid that has a hairline in every eighth row, from `first_row` on.
fn holes_in_lined_grid(first_row: Int, radius: F64, coverage: F64) -> F64 {
  tile = beside_solid((x, y) => y % 8 == first_row or (x % 4 == 0 and y % 4 == 0))
  grid = usable_cells(tile).filter(cell => cell.x >= 21 and cell.y % 8 != first_row)
  patterns = List.filled_by(20, seed => seeded(tile, radius, seed).pattern(coverage))
  F64(patterns.sum(dots => grid.count(cell => not dots.is_on(cell.x, cell.y)))) / 20.0
}

test "a grid that has hairlines through it gets its share of holes" {
  set_time_limit(120s)
  (first_row, coverage, least, most) =
    each((2, 0.9, 10.7, 24.0), (2, 0.95, 5.4, 11.9), (0, 0.9, 5.4, 12.0))
  expect least <= holes_in_lined_grid(first_row, each(1.0, 1.5, 2.0), coverage) <= most
}

// slow/large_shapes.stet takes the mean of 20 seeds, at more radii and coverages.
test "a hairline among scattered cells gets its share of dots and of holes" {
  set_time_limit(120s)
  var rng = random.new(1)
  picks = List.filled_by(256 * 256, _ => rng.below(5) != 0)
  tile = usable_where(256, 256, (x, y) => {
    (x < 8 and y < 8) or if x < 100 and 99 <= y <= 101 { y == 100 } else { picks[y * 256 + x] }
  })

  masks = List.filled_by(3, seed => seeded(tile, 1.0, seed))
  expect masks[0].size() == 52_250
  line = List.filled_by(100, x => x)
  for (coverage, least, most) in [(0.08, 5.4, 12.0), (0.05, 3.4, 7.5), (0.95, 3.4, 7.5)] {
    total = masks.sum(mask => line.count(x => mask.is_on(x, 100, coverage) == (coverage < 0.5)))
    expect least <= F64(total) / 3.0 <= most
  }
}

// slow/large_shapes.stet takes the mean of 20 seeds.
test "a dashed line of squares gets its share of dots and of holes" {
  set_time_limit(120s)
  (side, pitch, coverage, least, most) =
    each((9, 16, 0.03, 26.0, 58.3), (9, 16, 0.97, 26.0, 58.3), (17, 32, 0.993, 10.8, 24.3))
  tile = usable_where(256, 256, (x, y) => x < 200 or (220 <= x < 220 + side and y % pitch < side))
  expect least <= mean_from(200, tile, 1.5, coverage, 3) <= most
}

type Thickness = Int where 1 <= it <= 8
type Gap = Int where 1 <= it <= 16
type ClosePitch = Int where 1 <= it <= 4
type OneIn = Int where 2 <= it <= 16

type Texture =
  | rows(Thickness, Gap)
  | columns(Thickness, Gap)
  | diagonals(Thickness, Gap)
  | grid(ClosePitch, ClosePitch)
  | by_chance(OneIn)

fn Texture.has(self, x: Int, y: Int) -> Bool {
  match self {
    :rows(thickness, gap) => y % (thickness + gap) < thickness
    :columns(thickness, gap) => x % (thickness + gap) < thickness
    :diagonals(thickness, gap) => (x + y) % (thickness + gap) < thickness
    :grid(across, down) => x % across == 0 and y % down == 0
    :by_chance(one_in) => {
      var rng = random.new(1000 * y + x)
      rng.below(one_in) == 0
    }
  }
}

// Whole columns that touched the solid part would be its rim, and not a thin part.
fn Texture.margin(self) -> Int {
  if self is :columns(_, _) | :grid(_, 1) { 1 } else { 0 }
}

// The first `solid` columns are part 0. The rest has a band of rows for each texture, and those are
// the parts from 1 on. A texture that's laid over those bands is the last part.
data Shape { width: Int, height: Int, solid: Int, textures: List<Texture>, over: Texture? = none }

fn Shape.last_part(self) -> Int { @textures.size + 1 }

fn Shape.has(self, texture: Texture, x: Int, y: Int) -> Bool {
  @solid + texture.margin() <= x < @width - texture.margin() and texture.has(x, y)
}

fn Shape.part_at(self, x: Int, y: Int) -> Int? {
  if x < @solid { return 0 }
  if @over is some(texture) and @has(texture, x, y) { return @last_part() }
  band = y * @textures.size / @height
  if @has(@textures[band], x, y) { band + 1 } else { none }
}

fn Shape.tile(self) -> Tile {
  usable_where(@width, @height, (x, y) => @part_at(x, y) is not none)
}

fn expect_shares(tile: Tile, all_orders: [Orders], part_of: fn(Cell) -> Int?) {
  for part in Set.of(usable_cells(tile).map(cell => part_of(cell))) {
    for orders in all_orders {
      for times in times_its_share(tile, orders, cell => part_of(cell) == part) {
        expect 2.0 / 3.0 <= times <= 1.5
      }
    }
  }
}

fn expect_mask_shares(shape: Shape, radius: F64, seeds: [Int]) {
  tile = shape.tile()
  expect_shares(tile, mask_orders(tile, radius, seeds), cell => shape.part_at(cell.x, cell.y))
}

type Sixteenths = Int where 0 <= it <= 12

test "a solid part and a thin one each get their share, at every level" (
  width: MediumSide,
  height: MediumSide,
  solid: Sixteenths,
  texture: Texture,
  radius: Hundredths,
  seed: u32,
) {
  set_time_limit(120s)
  shape = Shape { width, height, solid: 5 + (width - 5) * solid / 16, textures: [texture] }
  expect_mask_shares(shape, in_cells(radius), seeds_from(seed, 12))
}

// The 4 seeds from 10 on give the solid part 0.66 of a share of about 5 dots.
test "a narrow solid part beside thick diagonals gets its share" {
  shape = Shape { width: 46, height: 38, solid: 5, textures: [:diagonals(8, 3)] }
  expect_mask_shares(shape, 1.0, seeds_from(0, 20))
}

type WideGap = Int where 5 <= it <= 16
type WidePitch = Int where 2 <= it <= 4
type Lines = rows | columns | diagonals

// Hairlines that run through a grid, beside a solid part.
data Mix { lines: Lines, gap: WideGap, across: WidePitch, down: WidePitch }

fn Mix.shape(self) -> Shape {
  over: Texture = match @lines {
    :rows => :rows(1, @gap)
    :columns => :columns(1, @gap)
    :diagonals => :diagonals(1, @gap)
  }

  Shape { width: 40, height: 36, solid: 6, textures: [:grid(@across, @down)], over }
}

test "two thin parts that run through each other each get their share, at every level" (
  mix: Mix,
  radius: Hundredths,
  seed: u32,
) {
  set_time_limit(120s)
  expect_mask_shares(mix.shape(), in_cells(radius), seeds_from(seed, 12))
}

type DashSide = Int where 1 <= it <= 12

test "a dashed line gets its share at every level, whatever the size of its dashes" (
  width: DashSide,
  height: DashSide,
  gap: Gap,
  radius: Hundredths,
  seed: u32,
) {
  set_time_limit(120s)
  tile = usable_where(44, 48, (x, y) => {
    x < 26 or (29 <= x < 29 + width and y % (height + gap) < height)
  })

  orders = mask_orders(tile, in_cells(radius), seeds_from(seed, 6))
  expect_shares(tile, orders, cell => Int(cell.x >= 26))
}

const awkward_shapes: List<Shape> = [
  // Thin parts of several kinds, which mustn't starve each other.
  Shape { width: 64, height: 64, solid: 16, textures: [:grid(2, 2), :grid(4, 4), :rows(1, 15)] },
  Shape { width: 60, height: 24, solid: 15, textures: [:grid(3, 3), :rows(2, 5)] },
  Shape { width: 64, height: 64, solid: 0, textures: [:by_chance(2), :diagonals(1, 15)] },

  // Lines that run through a scatter, and thicker ones through a grid.
  Shape { width: 64, height: 48, solid: 8, textures: [:by_chance(16)], over: :rows(1, 7) },
  Shape { width: 64, height: 48, solid: 8, textures: [:grid(4, 4)], over: :rows(3, 13) },

  // Strokes of several weights, and no solid part.
  Shape { width: 48, height: 48, solid: 4, textures: [:grid(2, 4), :rows(1, 11)] },
  Shape { width: 40, height: 64, solid: 0, textures: [:rows(3, 5), :rows(1, 7)] },

  // A hairline one cell from the solid part, and thick lines that are only thin in light tones.
  Shape { width: 19, height: 160, solid: 16, textures: [:columns(1, 16)] },
  Shape { width: 64, height: 64, solid: 21, textures: [:rows(8, 16)] },

  // A small solid part beside lines that are nearly solid.
  Shape { width: 74, height: 48, solid: 5, textures: [:columns(2, 1)] },
  Shape { width: 900, height: 1, solid: 300, textures: [:grid(4, 1)] },
]

test "each part of an awkward shape gets its share, at every level" {
  set_time_limit(120s)
  expect_mask_shares(each(awkward_shapes), each(1.0, 2.0), seeds_from(0, 10))
}

test "cells that are more than 4 apart get their share too" {
  set_time_limit(120s)
  tile = usable_where(128, 128, (x, y) => x < 6 or (x % 8 == 0 and y % 16 == 0))
  (coverage, share) = each((0.05, 6.0), (0.5, 60.0), (0.95, 6.0))
  expect 2.0 / 3.0 <= mean_from(6, tile, 1.5, coverage, 4) / share <= 1.5
}

// The most cells that are nearer to some cell than its nearest dot is, over a dot's share of them.
fn widest_gap(tile: Tile, cells: [Cell], dots: [Cell]) -> F64 {
  var most = 0
  for cell in cells {
    nearest = dots.map(dot => distance(tile, cell, dot)).min() else panic("there are no dots")
    most = max(most, cells.count(other => distance(tile, cell, other) < nearest))
  }

  F64(most * dots.size) / F64(cells.size)
}

const textures: List<Texture> = [
  :grid(2, 2),
  :grid(4, 4),
  :rows(1, 15),
  :diagonals(3, 13),
  :by_chance(8),
]

fn third_solid(texture: Texture) -> Tile {
  Shape { width: 48, height: 48, solid: 16, textures: [texture] }.tile()
}

// For random dots, the mean room is from 1.1 to 1.3, and the mean widest gap from 2.6 to 3.6.
test "the first 12 dots and the last 12 holes of a thin part are scattered over it" {
  tile = third_solid(each(textures))
  radius = each(1.0, 2.0)
  var room = 0.0, gap = 0.0
  for seed in 0..10 {
    cells = cells_in_order(seeded(tile, radius, seed)).filter(cell => cell.x >= 16)
    for dots in [cells.first_items(12), cells.last_items(12)] {
      room += rooms(tile, cells, dots).sum() / 12.0 / 20.0
      gap += widest_gap(tile, cells, dots) / 20.0
    }
  }

  expect room > 1.5 and gap < 2.4
}

test "beside a thin part, a solid one has no close dots and no wide gap" (
  pick: u8,
  radius: Hundredths,
  seed: u32,
) {
  tile = third_solid(textures[pick % textures.size])
  ranked = cells_in_order(seeded(tile, in_cells(radius), seed))
  solid = ranked.filter(cell => cell.x < 16)
  for cells in [ranked, ranked.reversed()] {
    for one_in in [100, 50, 25] {
      spacing = F64(one_in).sqrt()
      dots = cells[..cells.size / one_in].filter(cell => cell.x < 16)
      expect dots.all(a => dots.all(b => a == b or distance(tile, a, b) > 0.45 * spacing))

      // A cell on the rim only has dots on one side, so its nearest may be farther than usual.
      expect solid.all(cell => dots.any(dot => distance(tile, cell, dot) < 1.6 * spacing))
    }
  }
}

// The rim is the usable cells that share an edge with a reserved one.
fn is_on_rim(tile: Tile, cell: Cell) -> Bool {
  [(1, 0), (-1, 0), (0, 1), (0, -1)].any(((x, y)) => tile.is_reserved(cell.x + x, cell.y + y))
}

fn rimmed_tiles() -> List<Tile> {
  [
    usable_where(64, 64, (x, y) => (x - 32).pow(2) + (y - 32).pow(2) < 24 * 24),
    usable_where(64, 64, (x, y) => (x - 32).pow(2) + (y - 32).pow(2) > 24 * 24),
    usable_where(64, 64, (_, y) => y % 16 < 6),
    beside_grid(4),
  ]
}

fn expect_unlined_rim(tile: Tile, all_orders: [Orders]) {
  for orders in all_orders {
    for times in times_its_share(tile, orders, cell => is_on_rim(tile, cell)) {
      expect times < 1.25
    }
  }
}

test "neither dots nor holes line the rim of a disc, a hole, thick lines or a solid part" {
  set_time_limit(120s)
  tile = each(rimmed_tiles())
  expect_unlined_rim(tile, mask_orders(tile, 1.5, seeds_from(0, 10)))
}

test "every sixteenth row gets its share of each of a set's inks" {
  tile = beside_solid((_, y) => y % 16 == 0)
  sets = List.filled_by(20, seed => seeded_set(tile, 3, 1.5, seed).inks([0.05, 0.05, 0.05]))
  expect sets.all(inks => inks.all(ink => ink.count() == 76))
  for ink in 0..3 {
    total = sets.sum(inks => inks[ink].cells().count(cell => cell.x >= 21))
    expect 5.8 <= F64(total) / 20.0 <= 12.9
  }
}

fn expect_ink_shares(shape: Shape, inks: Int, radius: F64, seeds: [Int]) {
  tile = shape.tile()
  expect_shares(tile, ink_orders(tile, inks, radius, seeds), cell => shape.part_at(cell.x, cell.y))
}

test "a solid part and a thin one each get their share of each of a set's inks" (
  width: MediumSide,
  height: MediumSide,
  solid: Sixteenths,
  texture: Texture,
  inks: InkCount,
  radius: Hundredths,
  seed: u32,
) {
  set_time_limit(120s)
  shape = Shape { width, height, solid: 5 + (width - 5) * solid / 16, textures: [texture] }
  expect_ink_shares(shape, inks, in_cells(radius), seeds_from(seed, 12))
}

// The first 4 seeds alone give the lines 0.65 of a share of about 5 dots.
test "short thick lines that nearly touch get their share of each of a set's inks" {
  shape = Shape { width: 16, height: 33, solid: 12, textures: [:rows(5, 1)] }
  expect_ink_shares(shape, 2, 1.0, seeds_from(0, 20))
}

test "each part of an awkward shape gets its share of each of a set's inks" {
  set_time_limit(120s)
  (inks, radius) = each((2, 2.0), (3, 1.0), (8, 1.5))
  expect_ink_shares(each(awkward_shapes), inks, radius, seeds_from(0, 10))
}

test "the first 12 dots that each of a set's inks has in a thin part are scattered over it" {
  tile = third_solid(each(textures))
  sets = List.filled_by(20, seed => seeded_set(tile, 3, 1.5, seed))
  thin = usable_cells(sets[0].tile()).filter(cell => cell.x >= 16)
  for ink in 0..3 {
    firsts = sets.map(set => copy cells_of_ink(set, ink).filter(cell => cell.x >= 16)[..12])
    expect firsts.sum(dots => rooms(tile, thin, dots).sum() / 12.0) / 20.0 > 1.5
    expect firsts.sum(dots => widest_gap(tile, thin, dots)) / 20.0 < 2.4
  }
}

test "none of a set's inks lines the rim of a disc, a hole, thick lines or a solid part" {
  set_time_limit(120s)
  tile = each(rimmed_tiles())
  expect_unlined_rim(tile, ink_orders(tile, 3, 1.5, seeds_from(0, 10)))
}

// slow/large_shapes.stet takes the mean of 20 seeds, and has a larger tile too.
test "a set's lightest dots don't line the rims of thick lines" {
  set_time_limit(120s)
  tile = usable_where(256, 256, (_, y) => y % 16 < 5)
  sets = List.filled_by(4, seed => seeded_set(tile, 2, 1.5, seed).inks([0.005, 0.005]))
  for ink in 0..2 {
    expect sets.all(inks => inks[ink].count() == 102)
    expect sets.sum(inks => inks[ink].cells().count(cell => is_on_rim(tile, cell))) < 4 * 51
  }
}

type Bulk = Int where 3 <= it <= 9
type Rimmed = rows | columns | diagonals | mesh | squares

// About 40 cells each way, of a pattern that has `bulk` usable cells and then `gap` reserved ones.
fn Rimmed.tile(self, bulk: Bulk, gap: Gap, solid: Int) -> Tile {
  period = bulk + gap
  side = period * 40.ceil_div(period)
  usable_where(side + solid, side, (x, y) => {
    x >= side or match self {
      :rows => y % period < bulk
      :columns => x % period < bulk
      :diagonals => (x + y) % period < bulk
      :mesh => x % period < bulk or y % period < bulk
      :squares => x % period < bulk and y % period < bulk
    }
  })
}

// One ink has too few dots on so small a tile, so this adds up all of the inks of several sets.
test "however light a set's inks are, they don't line a rim, with or without a solid part" (
  rimmed: Rimmed,
  bulk: Bulk,
  gap: Gap,
  has_solid_part: Bool,
  radius: Hundredths,
  seed: u32,
) {
  set_time_limit(120s)
  tile = rimmed.tile(bulk, gap, if has_solid_part { 8 } else { 0 })
  rim = usable_cells(tile).count(cell => is_on_rim(tile, cell))
  sets = List.filled_by(6, later => seeded_set(tile, 3, in_cells(radius), seed + later))
  for count in [4, 8, 16, 32].filter(count => count <= sets[0].fair_share()) {
    dots = sets.flat_map(set => set.together_with_counts([count; 3]).cells())
    share = F64(dots.size * rim) / F64(sets[0].size())

    // The allowance is for chance, at 1.5 times its standard deviation or more.
    expect F64(dots.count(cell => is_on_rim(tile, cell))) < 1.25 * share + 1.5 * share.sqrt()
  }
}
