// Draws a gray ramp and three inks as text, from one mask that has a reserved square.

import random
import voidcluster { Cell, Mask, Tile }

const columns = 72

// Each character is two cells, one above the other.
table half_blocks(upper: Bool, lower: Bool) -> Str {
  false | false => " "
  true  | false => "▀"
  false | true  => "▄"
  true  | true  => "█"
}

fn print_ramp(mask: Mask) {
  for y in 0..mask.tile.height by 2 {
    var line = ""
    for x in 0..columns {
      darkness = F64(x) / F64(columns - 1)
      line.add(half_blocks(mask.is_on(x, y, darkness), mask.is_on(x, y + 1, darkness)))
    }

    Console.print(line)
  }
}

fn print_inks(mask: Mask) {
  letters = ["C ", "M ", "Y "]
  coverages = [0.1, 0.05, 0.15]
  for y in 0..mask.tile.height {
    var line = ""
    for x in 0..mask.tile.width {
      blank = if mask.tile.is_reserved(x, y) { "# " } else { ". " }
      line.add(if mask.ink_at(x, y, coverages) is some(ink) { letters[ink] } else { blank })
    }

    Console.print(line.trim_end())
  }

  for ink, pattern in mask.inks(coverages) {
    Console.print(
      "{letters[ink]}has {pattern.count()} cells, and scores {pattern.clumping().to_fixed(2)}"
    )
  }
}

fn main() {
  square = List.filled_by(16, i => Cell { x: 16 + i % 4, y: 10 + i / 4 })
  var rng = random.new(2027)
  mask = voidcluster.generate(Tile(36, 24, square), 1.5, edit rng)

  Console.print("A ramp across two tiles:")
  print_ramp(mask)
  Console.print("\nThree inks on one tile:")
  print_inks(mask)
  Console.print(
    "\nThe mask's clumping score is {mask.clumping().to_fixed(2)}. Chance would score 1."
  )
}
