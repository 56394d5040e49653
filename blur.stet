// A Gaussian blur that wraps around a tile's edges.
//
// Its weights are whole numbers, so that taking a dot away undoes adding it exactly, however many
// changes came between. The weight between two cells is a weight across times a weight down.

part reserved, proofs/blur

import ./tile { Tile, max_cells }

// The weight at no distance, along one axis. Weights round to 0 beyond about 4.2 radii.
const peak = 4096

// Multiplies the weight between any two cells. With more, a huge tile's sums could overflow.
pub type Strength = Int where 1 <= it <= max_strength

const max_strength = 3

// The largest weight between two cells, and the most that one cell's weights can add up to.
pub const max_weight = max_strength * peak * peak
pub const max_blurred = max_cells * max_weight

// Half of what an Int can hold, so any two numbers under it can be added.
pub const safe_limit = 1 << 62

pub type Blur { pub readonly across: Axis, pub readonly down: Axis }
  claim @across.size * @down.size <= max_cells
  claim every weight in @across.weights { weight <= peak }

// The weights along an axis of `size` cells. They start `before` cells ahead of the center, and
// reach no cell twice.
pub type Axis { pub readonly size: Size, before: Size, pub readonly weights: List<Int> }
  claim @before < @weights.size <= @size
  claim every weight in @weights { 0 <= weight <= max_strength * peak }

  // They're the same on both sides. If there's one left over, it's for the opposite cell.
  claim @weights.size == 2 * @before + 1 or @weights.size == 2 * @before + 2 == @size
  claim every i in 0..@before { @weights[i] == @weights[2 * @before - i] }

pub fn Blur.new(tile: Tile, radius: F64, strength: Strength = 1) -> Blur {
  require radius > 0.0
  claim result.across.size == tile.width and result.down.size == tile.height

  Blur { across: Axis(tile.width, radius), down: Axis(tile.height, radius, strength) }
}

fn Axis.new(size: Size, radius: F64, strength: Strength = 1) -> Axis {
  require size >= 1
  claim result.size == size and every weight in result.weights { weight <= strength * peak }

  var after = 0
  while after < size / 2 and weight_at(after + 1, size, radius) > 0 { after += 1 }
  before = min(after, size - 1 - after)
  by_distance = List.filled_by(after + 1, distance => strength * weight_at(distance, size, radius))
  weights = List.filled_by(before + 1 + after, i => by_distance[(i - before).abs()])
  Axis { size, before, weights }
}

// The prover can't follow `exp`, so it's only tested that a share is from 0 to 1.
internal fn weight_at(distance: Size, size: Size, radius: F64) -> Int {
  claim 0 <= result <= peak

  share = wrapped_gaussian(distance, size, radius) / wrapped_gaussian(0, size, radius)
  (F64(peak) * share).round().to_int(0, peak) else panic("a blur is highest at its center")
}

// Adds up a dot's blur from each repeat of the tile. Counting only the nearest repeat would put a
// crease in a blur that's wide for its tile, and the crease draws dots into clumps.
fn wrapped_gaussian(distance: Size, size: Size, radius: F64) -> F64 {
  // By this width the sum is flat to within 1e-8, far less than a weight can show.
  if radius >= F64(size) { return 1.0 }

  var sum = 0.0
  for repeat in -6..=6 {
    radii = F64(distance + repeat * size) / radius
    sum += (-0.5 * radii * radii).exp()
  }

  sum
}

// The sum of one cell's weights to every cell.
pub fn Blur.total_weight(self) -> Int {
  claim 0 <= result <= max_blurred

  proof sum_bounds(@across.weights, weight => weight, 0, peak)
  proof sum_bounds(@down.weights, weight => weight, 0, max_strength * peak)
  across = @across.weights.sum()
  down = @down.weights.sum()
  proof product_is_limited(across, down, @across.size * peak, @down.size * max_strength * peak)
  across * down
}

pub fn Axis.sum_of_squares(self) -> Int {
  proved require @size <= max_cells

  var sum = 0
  for done, weight in @weights {
    invariant 0 <= sum <= done * max_strength * max_weight

    sum += weight * weight
  }

  sum
}

// Where the weights around `center` fall: `head` begins at `start`, and `tail` is the part that
// passes the edge and begins again at 0.
pub data Span { start: Size, head: [Int], tail: [Int] }

pub fn Axis.around(self, center: Size) -> Span {
  require center < @size
  claim result.tail.size <= result.start and result.start + result.head.size <= @size
  claim every position in 0..@size {
    @weight(center, position)
      == (result.head.get(position - result.start) else 0) + (result.tail.get(position) else 0)
  }

  start = @position(center, 0)
  split = min(@weights.size, @size - start)
  Span { start, head: @weights[..split], tail: @weights[split..] }
}

// Where the weight that has this offset in the list falls.
pub fn Axis.position(self, center: Size, offset: Size) -> Size {
  require center < @size, offset < @size
  claim result < @size
  claim every other in 0..@size { (@offset(center, other) == offset) == (other == result) }

  position = center - @before + offset
  if position < 0 {
    position + @size
  } else if position >= @size {
    position - @size
  } else {
    position
  }
}

// Returns, for each cell, the sum of its weights to the marked cells.
pub fn Blur.apply(self, marked: [Bool]) -> List<Int> {
  require marked.size == @across.size * @down.size
  claim result.size == marked.size
  claim every cell, sum in result { sum == @sum_at(cell, marked, marked.size) }

  var sums = List.filled(marked.size, 0)
  @add_to(edit sums, marked)
  sums
}

// Adds, to each cell's sum, its weights to the marked cells. A sum that starts at up to a quarter
// of the safe limit stays under the half that `add_row` allows.
pub fn Blur.add_to(self, edit sums: [Int], marked: [Bool]) {
  require marked.size == @across.size * @down.size, sums.size == marked.size
  proved require every sum in sums { 0 <= sum <= safe_limit / 4 }
  claim never panics
  claim every cell, sum in old sums { sums[cell] == sum + @sum_at(cell, marked, marked.size) }

  width = @across.size
  var row = List.filled(width, 0)
  for y in 0..@down.size {
    invariant every cell, sum in old sums { sums[cell] == sum + @sum_at(cell, marked, y * width) }

    marks = marked[y * width..(y + 1) * width]
    prove every cell in 0..sums.size {
      @sum_at(cell, marked, (y + 1) * width)
        == @sum_at(cell, marked, y * width)
          + @across.sum_at(cell % width, marks, width) * @down.weight(y, cell / width)
    } by {
      sum_along_row(self, cell, marked, y, width)
    }

    if not marks.has(true) { continue }

    @across.blur_row(edit row, marks)
    @add_row(edit sums, row, y)
  }
}

// Sets each of a row's sums to its weights to the marked positions.
fn Axis.blur_row(self, edit row: [Int], marks: [Bool]) {
  require row.size == @size, marks.size == @size
  proved require @size <= max_cells
  claim never panics
  claim every position, sum in row { sum == @sum_at(position, marks, @size) }

  row.fill(0)
  for x, is_marked in marks {
    invariant every position, sum in row { sum == @sum_at(position, marks, x) }

    if not is_marked { continue }
    span = @around(x)
    add_scaled(edit row[span.start..], span.head, 1)
    add_scaled(edit row, span.tail, 1)
  }
}

// Spreads the sums of the row at `y` over the rows in its reach. That adds far less than half of
// the safe limit.
fn Blur.add_row(self, edit sums: [Int], row: [Int], y: Size) {
  require sums.size == @across.size * @down.size, row.size == @across.size, y < @down.size
  proved require (every sum in sums { 0 <= sum <= safe_limit / 2 })
    and every sum in row { 0 <= sum <= max_cells * max_strength * peak }
  claim never panics
  claim every cell, sum in old sums {
    sums[cell] == sum + row[cell % row.size] * @down.weight(y, cell / row.size)
  }

  for offset, weight in @down.weights {
    invariant every cell, sum in old sums {
      sums[cell]
        == sum
          + if @down.offset(y, cell / row.size) < offset {
            row[cell % row.size] * @down.weight(y, cell / row.size)
          } else {
            0
          }
    }

    near = @down.position(y, offset)
    add_scaled(edit sums[near * row.size..], row, weight)
  }
}

// Adds a multiple of each amount to the sum at the same position.
pub fn add_scaled(edit sums: [Int], amounts: [Int], factor: Int) {
  require amounts.size <= sums.size
  proved require can_add_scaled(sums, amounts, factor)
  claim never panics
  claim every i, sum in old sums {
    sums[i] == sum + if i < amounts.size { amounts[i] * factor } else { 0 }
  }

  for i, amount in amounts { sums[i] += amount * factor }
}

// Whether each product and each new sum is well within an Int.
pub spec fn can_add_scaled(sums: [Int], amounts: [Int], factor: Int) -> Bool {
  amounts.size <= sums.size and every i, amount in amounts {
    (amount * factor).abs() < safe_limit and (sums[i] + amount * factor).abs() < safe_limit
  }
}

// The weight between two cells.
pub spec fn Blur.weight(self, from: Int, to: Int) -> Int {
  claim 0 <= result <= max_weight

  width = @across.size
  @across.weight(from % width, to % width) * @down.weight(from / width, to / width)
}

// The sum of a cell's weights to those of the first `count` cells that are marked.
pub spec fn Blur.sum_at(self, cell: Int, marked: [Bool], count: Int) -> Int {
  claim 0 <= result <= max(0, count) * max_weight

  if count <= 0 { return 0 }
  last = count - 1
  @sum_at(cell, marked, last) + if marked.get(last) == true { @weight(last, cell) } else { 0 }
}

pub spec fn Axis.weight(self, center: Int, position: Int) -> Int {
  claim 0 <= result <= max_strength * peak

  @weights.get(@offset(center, position)) else 0
}

// Where a position's weight is in the list. It's past the end for one that's out of reach.
pub spec fn Axis.offset(self, center: Int, position: Int) -> Int {
  offset = position - center + @before
  if offset < 0 { offset + @size } else if offset >= @size { offset - @size } else { offset }
}
