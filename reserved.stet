// Blurs a tile's reserved cells.
//
// A blur is only wide when dots are few, so blurring those is always cheap. But reserved cells may
// be many at every level, and blurring each one widely would take time that grows with the square
// of a side. So a wide blur takes them a block at a time.

part of blur

// An axis with up to this many weights is blurred exactly.
const most_exact_weights = 256

// Returns, for each cell, the sum of its weights to the reserved cells. That's exact on a tile of
// up to 256 by 256, or for a radius of up to 30.
pub fn Blur.of_reserved(self, tile: Tile) -> List<Int> {
  proved require tile.usable.size == @across.size * @down.size
  claim never panics
  claim result.size == tile.usable.size and every sum in result { 0 <= sum <= max_blurred }

  // Blurring whichever cells are fewer is quicker, and has less error.
  if 2 * tile.usable.count(is_usable => is_usable) >= tile.usable.size {
    return @apply_in_blocks(tile.reserved())
  }

  // Deep in a usable area, the blocks may add up to a little more than the whole blur.
  whole = @total_weight()
  @apply_in_blocks(tile.usable).map(usable => max(0, whole - usable))
}

// This is `apply`, with each mark moved to the middle of its block.
fn Blur.apply_in_blocks(self, marked: [Bool]) -> List<Int> {
  proved require marked.size == @across.size * @down.size
  claim never panics
  claim result.size == marked.size and every sum in result { 0 <= sum <= max_blurred }

  width = @across.size
  var sums = List.filled(marked.size, 0), row = List.filled(width, 0)
  var top = 0
  while top < @down.size {
    invariant every sum in sums { 0 <= sum <= top * width * max_weight }
    decreases @down.size - top

    bottom = min(top + @down.block_size(), @down.size)
    band = marked[top * width..bottom * width]
    if band.has(true) {
      @across.blur_band(edit row, band, bottom - top)
      @add_row(edit sums, row, (top + bottom) / 2)
    }

    top = bottom
  }

  sums
}

// Sets each of a row's sums to its weights to the blocks in a band of several rows.
fn Axis.blur_band(self, edit row: [Int], band: [Bool], height: Size) {
  proved require row.size == @size and band.size == height * @size and band.size <= max_cells
  proved require every weight in @weights { weight <= peak }
  claim never panics
  claim every sum in row { 0 <= sum <= band.size * peak }

  row.fill(0)
  var left = 0
  while left < @size {
    invariant 0 <= left <= @size and every sum in row { 0 <= sum <= height * left * peak }
    decreases @size - left

    right = min(left + @block_size(), @size)
    var marks = 0
    for y in 0..height {
      invariant 0 <= marks <= y * (right - left)

      marks += band[y * @size + left..y * @size + right].count(is_marked => is_marked)
    }

    if marks > 0 {
      span = @around((left + right) / 2)
      add_scaled(edit row[span.start..], span.head, marks)
      add_scaled(edit row, span.tail, marks)
    }

    left = right
  }
}

// It's odd, so that a block has a middle cell, and it's at most a tenth of the radius or else 1.
fn Axis.block_size(self) -> Size {
  claim result >= 1

  2 * ((@weights.size - 1) / most_exact_weights) + 1
}
