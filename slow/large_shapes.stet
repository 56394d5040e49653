// Checks the shares of thin parts and of rims on large tiles, over 20 seeds. It takes about two
// minutes, so the tests make do with a few. Build it with `stet build`, and run it.

import voidcluster { Cell, Mask, Tile }
import ../tests/samples { dashed_squares, hairline_in_a_scatter, seeded, seeded_set, usable_where }

const seeds = 20

fn masks_for(tile: Tile, radius: F64) -> List<Mask> {
  List.filled_by(seeds, seed => seeded(tile, radius, seed))
}

// The mean number of dots in a part, or of holes above half coverage.
fn mean_in(masks: [Mask], coverage: F64, is_in_part: fn(Cell) -> Bool) -> F64 {
  total = masks.sum(mask => {
    dots = mask.pattern(coverage).cells().count(cell => is_in_part(cell))
    if coverage <= 0.5 { return dots }
    mask.pattern(1.0).cells().count(cell => is_in_part(cell)) - dots
  })

  F64(total) / F64(seeds)
}

fn check(name: Str, mean: F64, is_right: fn(F64) -> Bool) {
  Console.print("{name}: {mean}")
  if not is_right(mean) { panic("that's out of range") }
}

fn check_hairline(radius: F64) {
  masks = masks_for(hairline_in_a_scatter(), radius)
  for (coverage, least, most) in [(0.08, 5.4, 12.0), (0.05, 3.4, 7.5), (0.95, 3.4, 7.5)] {
    mean = mean_in(masks, coverage, cell => cell.x < 100 and cell.y == 100)
    check("a hairline at {coverage}, radius {radius}", mean, found => least <= found <= most)
  }
}

fn check_squares(side: Int, pitch: Int, coverages: [F64], least: F64, most: F64) {
  masks = masks_for(dashed_squares(side, pitch), 1.5)
  for coverage in coverages {
    mean = mean_in(masks, coverage, cell => cell.x >= 200)
    check("squares of {side} at {coverage}", mean, found => least <= found <= most)
  }
}

fn check_rims(side: Int, thickness: Int, pitch: Int, coverage: F64, dots: Int, limit: F64) {
  tile = usable_where(side, side, (_, y) => y % pitch < thickness)
  sets = List.filled_by(seeds, seed => seeded_set(tile, 2, 1.5, seed).inks([coverage, coverage]))

  for ink in 0..2 {
    if sets.any(inks => inks[ink].count() != dots) { panic("an ink hasn't {dots} dots") }
    total = sets.sum(inks => {
      inks[ink].cells().count(cell => cell.y % pitch == 0 or cell.y % pitch == thickness - 1)
    })

    check("rims of {thickness}, ink {ink}", F64(total) / F64(seeds), found => found < limit)
  }
}

fn main() {
  for radius in [1.0, 1.5, 2.0] { check_hairline(radius) }
  check_squares(9, 16, [0.03, 0.97], 26.0, 58.3)
  check_squares(17, 32, [0.993], 10.8, 24.3)
  check_rims(256, 5, 16, 0.005, 102, 51.0)
  check_rims(512, 9, 32, 0.001, 74, 20.5)
}
