// A Gaussian blur that wraps around a tile's edges.
//
// Its weights are whole numbers, so that taking a dot away undoes adding it exactly, however many
// changes came between. The weight between two cells is a weight across times a weight down.

import ./tile { Tile }

// The weight at no distance, along one axis. Weights round to 0 beyond about 4.2 radii.
const peak = 4096.0

pub type Blur { pub readonly across: Axis, pub readonly down: Axis }

// The weights along an axis of `size` cells. They start `before` cells ahead of the center, and
// reach no cell twice.
pub type Axis { pub readonly size: Size, before: Size, pub readonly weights: List<Int> }

// `strength` multiplies the weight between any two cells.
pub fn Blur.new(tile: Tile, radius: F64, strength: Int = 1) -> Blur {
  require radius > 0.0

  var down = Axis(tile.height, radius)
  for edit weight in down.weights { weight *= strength }
  Blur { across: Axis(tile.width, radius), down }
}

fn Axis.new(size: Size, radius: F64) -> Axis {
  var after = 0
  while after < size / 2 and weight_at(after + 1, size, radius) > 0 { after += 1 }
  before = min(after, size - 1 - after)
  weights = List.filled_by(before + 1 + after, i => weight_at((i - before).abs(), size, radius))
  Axis { size, before, weights }
}

fn weight_at(distance: Size, size: Size, radius: F64) -> Int {
  share = wrapped_gaussian(distance, size, radius) / wrapped_gaussian(0, size, radius)
  (peak * share).round().to_int() else panic("a weight is finite")
}

// Adds up a dot's blur from each repeat of the tile. Counting only the nearest repeat would put a
// crease in a blur that's wide for its tile, and the crease draws dots into clumps.
fn wrapped_gaussian(distance: Size, size: Size, radius: F64) -> F64 {
  // By this width the sum is flat to within 1e-8, far less than a weight can show.
  if radius >= F64(size) { return 1.0 }

  var sum = 0.0
  for repeat in -6..=6 {
    radii = F64(distance + repeat * size) / radius
    sum += (-0.5 * radii * radii).exp()
  }

  sum
}

// Where the weights around `center` fall: `head` begins at `start`, and `tail` is the part that
// passes the edge and begins again at 0.
pub data Span { start: Size, head: [Int], tail: [Int] }

pub fn Axis.around(self, center: Size) -> Span {
  start = if center >= @before { center - @before } else { center - @before + @size }
  split = min(@weights.size, @size - start)
  Span { start, head: @weights[..split], tail: @weights[split..] }
}

// Calls `visit` with each position that's in reach of `center`, and its weight.
pub fn Axis.each_near(self, center: Size, visit: fn(Size, Int)) {
  span = @around(center)
  for offset, weight in span.head { visit(span.start + offset, weight) }
  for position, weight in span.tail { visit(position, weight) }
}

// Returns, for each cell, the sum of its weights to the marked cells.
pub fn Blur.apply(self, marked: [Bool]) -> List<Int> {
  var sums = List.filled(marked.size, 0)
  @add_to(edit sums, marked)
  sums
}

// Adds, to each cell's sum, its weights to the marked cells.
pub fn Blur.add_to(self, edit sums: [Int], marked: [Bool]) {
  require marked.size == @across.size * @down.size, sums.size == marked.size

  width = @across.size
  var row = List.filled(width, 0)
  for y in 0..@down.size {
    marks = marked[y * width..(y + 1) * width]
    if not marks.has(true) { continue }

    row.fill(0)
    for x, is_marked in marks {
      if not is_marked { continue }
      span = @across.around(x)
      add_scaled(edit row[span.start..], span.head, 1)
      add_scaled(edit row, span.tail, 1)
    }

    @down.each_near(y, (near, weight) => add_scaled(edit sums[near * width..], row, weight))
  }
}

// Adds a multiple of each amount to the sum at the same position.
pub fn add_scaled(edit sums: [Int], amounts: [Int], factor: Int) {
  require amounts.size <= sums.size
  claim every i, sum in old sums {
    sums[i] == sum + if i < amounts.size { amounts[i] * factor } else { 0 }
  }

  for i, amount in amounts { sums[i] += amount * factor }
}
