// The repeating tile: its size, and which of its cells may be switched on.
//
// Inside the package, a cell is known by its index, which counts along each row from the top left.

import ./problem { Problem }

// Up to this size, a blur's sums over the whole tile fit in an Int (bounds.stet), and an index fits
// in a u32.
pub const max_cells = 1 << 32

pub data Cell { x: Int, y: Int }

pub type Tile {
  pub readonly width: Size,
  pub readonly height: Size,
  internal readonly usable: List<Bool>,
}
  claim @width >= 1
    and @height >= 1
    and @usable.size == @width * @height
    and @usable.size <= max_cells

// Reserved cells are never switched on. They may come in any order, and may repeat.
pub fn Tile.new(width: Int, height: Int, reserved: [Cell] = []) -> Tile fails Problem {
  // The limit is written out, so that a change to `max_cells` can't change the promise.
  claim succeeds
    == (width >= 1
      and height >= 1
      and width * height <= 1 << 32
      and every cell in reserved { 0 <= cell.x < width and 0 <= cell.y < height })
  claim if succeeds { result.width == width and result.height == height }
  claim if succeeds {
    every index, is_usable in result.usable {
      is_usable == every cell in reserved { cell.y * width + cell.x != index }
    }
  }

  if width < 1 or height < 1 { fail :bad_size(width, height) }
  if width > max_cells / height { fail :too_many_cells(width, height) }

  var usable = List.filled(width * height, true)
  for cell in reserved {
    if not (0 <= cell.x < width and 0 <= cell.y < height) { fail :reserved_outside(cell.x, cell.y) }
    usable[cell.y * width + cell.x] = false
  }

  Tile { width, height, usable }
}

// The tile repeats, so x and y may be any numbers, here and in every other lookup.
pub fn Tile.is_reserved(self, x: Int, y: Int) -> Bool { not @usable[@index_of(x, y)] }

internal fn Tile.reserved(self) -> List<Bool> { @usable.map(is_usable => not is_usable) }

internal fn Tile.index_of(self, x: Int, y: Int) -> Size {
  claim result < @usable.size

  y.floor_mod(@height) * @width + x.floor_mod(@width)
}

internal fn Tile.cell_at(self, index: Size) -> Cell {
  require index < @usable.size
  claim 0 <= result.x < @width and 0 <= result.y < @height
  claim @index_of(result.x, result.y) == index

  Cell { x: index % @width, y: index / @width }
}
