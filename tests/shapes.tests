// Tiles that have both a solid usable part and a thin one, for other files to test.

import random
import voidcluster { Cell, Tile }
import ./ruler { Orders, times_its_share }
import ./samples { usable_cells, usable_where }

// The first 21 columns are solid, and the thin part is in the rest.
pub fn beside_solid(is_thin: fn(Int, Int) -> Bool) -> Tile {
  usable_where(64, 64, (x, y) => x < 21 or is_thin(x, y))
}

pub fn beside_grid(pitch: Int) -> Tile { beside_solid((x, y) => x % pitch == 0 and y % pitch == 0) }

pub type Thickness = Int where 1 <= it <= 8
pub type Gap = Int where 1 <= it <= 16
pub type ClosePitch = Int where 1 <= it <= 4
pub type OneIn = Int where 2 <= it <= 16

pub type Texture =
  | rows(Thickness, Gap)
  | columns(Thickness, Gap)
  | diagonals(Thickness, Gap)
  | grid(ClosePitch, ClosePitch)
  | by_chance(OneIn)

fn Texture.has(self, x: Int, y: Int) -> Bool {
  match self {
    :rows(thickness, gap) => y % (thickness + gap) < thickness
    :columns(thickness, gap) => x % (thickness + gap) < thickness
    :diagonals(thickness, gap) => (x + y) % (thickness + gap) < thickness
    :grid(across, down) => x % across == 0 and y % down == 0
    :by_chance(one_in) => {
      var rng = random.new(1000 * y + x)
      rng.below(one_in) == 0
    }
  }
}

// Whole columns that touched the solid part would be its rim, and not a thin part.
fn Texture.margin(self) -> Int {
  if self is :columns(_, _) | :grid(_, 1) { 1 } else { 0 }
}

// The first `solid` columns are part 0. The rest has a band of rows for each texture, and those are
// the parts from 1 on. A texture that's laid over those bands is the last part.
pub data Shape {
  width: Int,
  height: Int,
  solid: Int,
  textures: List<Texture>,
  over: Texture? = none,
}

fn Shape.last_part(self) -> Int { @textures.size + 1 }

fn Shape.has(self, texture: Texture, x: Int, y: Int) -> Bool {
  @solid + texture.margin() <= x < @width - texture.margin() and texture.has(x, y)
}

pub fn Shape.part_at(self, x: Int, y: Int) -> Int? {
  if x < @solid { return 0 }
  if @over is some(texture) and @has(texture, x, y) { return @last_part() }
  band = y * @textures.size / @height
  if @has(@textures[band], x, y) { band + 1 } else { none }
}

pub fn Shape.tile(self) -> Tile {
  usable_where(@width, @height, (x, y) => @part_at(x, y) is not none)
}

pub type Sixteenths = Int where 0 <= it <= 12

// The solid part has 5 columns, and this much of the others.
pub fn partly_solid(width: Int, height: Int, solid: Sixteenths, texture: Texture) -> Shape {
  Shape { width, height, solid: 5 + (width - 5) * solid / 16, textures: [texture] }
}

pub const awkward_shapes: List<Shape> = [
  // Thin parts of several kinds, which mustn't starve each other.
  Shape { width: 64, height: 64, solid: 16, textures: [:grid(2, 2), :grid(4, 4), :rows(1, 15)] },
  Shape { width: 60, height: 24, solid: 15, textures: [:grid(3, 3), :rows(2, 5)] },
  Shape { width: 64, height: 64, solid: 0, textures: [:by_chance(2), :diagonals(1, 15)] },

  // Lines that run through a scatter, and thicker ones through a grid.
  Shape { width: 64, height: 48, solid: 8, textures: [:by_chance(16)], over: :rows(1, 7) },
  Shape { width: 64, height: 48, solid: 8, textures: [:grid(4, 4)], over: :rows(3, 13) },

  // Strokes of several weights, and no solid part.
  Shape { width: 48, height: 48, solid: 4, textures: [:grid(2, 4), :rows(1, 11)] },
  Shape { width: 40, height: 64, solid: 0, textures: [:rows(3, 5), :rows(1, 7)] },

  // A hairline one cell from the solid part, and thick lines that are only thin in light tones.
  Shape { width: 19, height: 160, solid: 16, textures: [:columns(1, 16)] },
  Shape { width: 64, height: 64, solid: 21, textures: [:rows(8, 16)] },

  // A small solid part beside lines that are nearly solid.
  Shape { width: 74, height: 48, solid: 5, textures: [:columns(2, 1)] },
  Shape { width: 900, height: 1, solid: 300, textures: [:grid(4, 1)] },
]

// Each part has to have from two thirds to one and a half times its share.
pub fn expect_shares(tile: Tile, all_orders: [Orders], part_of: fn(Cell) -> Int?) {
  for part in Set.of(usable_cells(tile).map(cell => part_of(cell))) {
    for orders in all_orders {
      for times in times_its_share(tile, orders, cell => part_of(cell) == part) {
        expect 2.0 / 3.0 <= times <= 1.5
      }
    }
  }
}
