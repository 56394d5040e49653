// Why blurring the rows and then the columns adds up the weights between cells.

part of blur

// The sum of a position's weights to those of a row's first `count` positions that are marked.
spec fn Axis.sum_at(self, position: Int, marks: [Bool], count: Int) -> Int {
  claim 0 <= result <= max(0, count) * max_strength * peak
  claim marks.has(true) or result == 0

  if count <= 0 { return 0 }
  last = count - 1
  @sum_at(position, marks, last) + if marks.get(last) == true { @weight(last, position) } else { 0 }
}

// The cells of a row have consecutive indexes.
pub proof fn cells_of_row(width: Int, height: Int, y: Int) {
  require width >= 1, 0 <= y < height
  claim 0 <= y * width and y * width + width <= width * height
  claim every cell in 0..width * height {
    0 <= cell / width < height
      and (cell / width == y) == (y * width <= cell < y * width + width)
      and (cell / width != y or cell % width == cell - y * width)
  }
}

// The marks in one row all have the same weight down, so it can multiply their sum.
proof fn sum_along_row(blur: Blur, cell: Int, marked: [Bool], y: Int, count: Int) {
  spec width = blur.across.size

  require 0 <= y, (y + 1) * width <= marked.size, 0 <= count <= width

  spec marks = marked[y * width..(y + 1) * width]
  claim blur.sum_at(cell, marked, y * width + count)
    == blur.sum_at(cell, marked, y * width)
      + blur.across.sum_at(cell % width, marks, count) * blur.down.weight(y, cell / width)

  if count > 0 { sum_along_row(blur, cell, marked, y, count - 1) }
}

pub proof fn weights_are_symmetric(blur: Blur, a: Int, b: Int) {
  spec width = blur.across.size

  require 0 <= a < width * blur.down.size, 0 <= b < width * blur.down.size

  claim blur.weight(a, b) == blur.weight(b, a)
}

proof fn product_is_limited(a: Int, b: Int, most_a: Int, most_b: Int) {
  require 0 <= a <= most_a, 0 <= b <= most_b
  claim 0 <= a * b <= most_a * most_b
}
