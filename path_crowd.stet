// A set of usable cells, and how crowded a thin cell is by them.
//
// That's a blur along each path, and a narrow one across the tile. The narrow one hardly reaches
// from one evenly spaced dot to the next, so it only parts close pairs that the paths' folds hide.

import ./paths { Paths, path_count }
import ./tile { Tile, max_cells }

// How far the blurs reach, as multiples of the distance between dots. On a path that's in steps.
const path_reach = 1.5
const narrow_reach = 0.9

// This gives the paths together half the weight of the narrow blur, at no distance.
const path_strength = 16

// The most that a byte for each cell of a loop can add up to.
const max_around = 255 * max_cells

// A member's mark is 0xff. Marks and weights are bytes, which makes them much quicker to add up.
pub type PathCrowd {
  pub readonly paths: read Paths,
  on_paths: List<List<u8>>,
  on_tile: List<u8>,
  along: Bell,
  across: Bell,
  down: Bell,
}
  claim @on_paths.size == path_count and @along.size == @paths.length
  claim every marks in @on_paths { marks.size == @paths.length }
  claim @on_tile.size == @paths.cells and @across.size * @down.size == @paths.cells
  claim @paths.cells <= max_cells

// `dots` is the number of members, or of other usable cells if they're fewer, and `spacing` is the
// distance between members.
pub fn PathCrowd.new(
  tile: Tile,
  paths: Paths,
  members: [Size],
  dots: Size,
  spacing: F64,
) -> PathCrowd {
  from paths
  proved require paths.cells == tile.usable.size and every index in members { index < paths.cells }
  proved require dots >= 1
  claim never panics
  claim result.paths.cells == paths.cells

  var crowd = PathCrowd {
    paths,
    on_paths: List.filled(path_count, List.filled(paths.length, u8(0))),
    on_tile: List.filled(paths.cells, u8(0)),
    along: Bell(paths.length, path_reach * F64(paths.length) / F64(dots)),
    across: Bell(tile.width, narrow_reach * spacing),
    down: Bell(tile.height, narrow_reach * spacing),
  }

  for index in members { crowd.mark(index, true) }
  crowd
}

pub fn PathCrowd.count(self) -> Size { @on_tile.count(mark => mark != 0) }

pub fn PathCrowd.has(self, index: Size) -> Bool {
  proved require index < @paths.cells

  @on_tile[index] != 0
}

pub fn PathCrowd.mark(edit self, index: Size, is_member: Bool) {
  proved require index < @paths.cells
  claim never panics
  claim @paths.cells == old @paths.cells

  mark: u8 = if is_member { 0xff } else { 0 }
  @on_tile[index] = mark
  for path, position in @paths.positions[index] { @on_paths[path][position] = mark }
}

pub fn PathCrowd.crowding(self, index: Size) -> Int {
  proved require index < @paths.cells
  claim never panics
  claim 0 <= result <= (path_strength * path_count + 255) * max_around

  var on_paths = 0
  for path, position in @paths.positions[index] {
    invariant 0 <= on_paths <= path * max_around

    on_paths += @along.sum_around(position, @on_paths[path])
  }

  width = @across.size
  var nearby = 0
  for offset, weight in @down.weights {
    invariant 0 <= nearby <= offset * width * 255 * 255

    y = (index / width - @down.weights.size / 2 + offset).floor_mod(@down.size)
    in_row = @across.sum_around(index % width, @on_tile[y * width..(y + 1) * width])
    nearby += Int(weight) * in_row
  }

  path_strength * on_paths + nearby
}

// The weights of a blur around a loop of `size` cells, with a cell's own in their middle.
type Bell { size: Size, weights: List<u8> }
  claim 1 <= @weights.size <= @size <= max_cells

// It's close to a Gaussian whose radius is a third of the reach, and takes far less time to work
// out. It stops short of meeting itself.
fn Bell.new(size: Size, reach: F64) -> Bell {
  proved require 1 <= size <= max_cells
  claim never panics
  claim result.size == size

  each_way = reach.to_int_clamped(0, (size - 1) / 2)
  weights = List.filled_by(2 * each_way + 1, i => {
    height = (1.0 - (F64(i - each_way) / reach).powi(2)).powi(3)
    u8((255.0 * height).round().to_int_clamped(0, 255))
  })

  Bell { size, weights }
}

// The sum of one position's weights to the marked positions.
fn Bell.sum_around(self, center: Size, marks: [u8]) -> Int {
  proved require center < @size and marks.size == @size
  claim never panics
  claim 0 <= result <= 255 * @size

  // The weights from `split` on have passed the end of the loop, and begin again at its start.
  before = center - @weights.size / 2
  start = if before < 0 { before + @size } else { before }
  split = min(@weights.size, @size - start)
  sum_marked(@weights[..split], marks[start..]) + sum_marked(@weights[split..], marks)
}

fn sum_marked(weights: [u8], marks: [u8]) -> Int {
  proved require weights.size <= marks.size <= max_cells
  claim never panics
  claim 0 <= result <= 255 * weights.size

  var sum = 0
  for i, weight in weights { sum += weight & marks[i] }

  sum
}
