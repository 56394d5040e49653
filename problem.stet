// The reasons why the package refuses a request.

pub type Problem =
  | bad_size(Int, Int)
  | too_many_cells(Int, Int)
  | reserved_outside(Int, Int)
  | bad_radius(F64)
  | bad_count(Int, Int)
  | bad_coverage(F64)
  | too_much_ink(F64)
  | bad_ink_count(Int)
  | not_one_for_each_ink(Int, Int)

pub Problem is Shown {
  fn text(self) -> Text {
    match self {
      :bad_size(width, height) => "a tile must be at least 1 by 1, and not {width} by {height}"
      :too_many_cells(width, height) => "a tile of {width} by {height} has more than 2^32 cells"
      :reserved_outside(x, y) => "the reserved cell ({x}, {y}) is outside the tile"
      :bad_radius(radius) => "a blur radius must be finite and above 0, and not {radius}"
      :bad_count(count, available) =>
        "{count} cells were asked for, and there are {available} to give"
      :bad_coverage(coverage) => "a coverage must be from 0 to 1, and not {coverage}"
      :too_much_ink(total) => "the inks' coverages add up to {total} or more, which is over 1"
      :bad_ink_count(inks) => "a set must have from 2 to 8 inks, and not {inks}"
      :not_one_for_each_ink(amounts, inks) =>
        "a set of {inks} inks needs one amount for each, and was given {amounts}"
    }
  }
}
