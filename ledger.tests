import random
import ./paths { Paths }
import ./plain { usable_indexes }
import ./tile { Tile }

// Who has each turn on a tile of 8 cells, with a dot for the rest. Part 0 is the first cell, and
// part 1 is the next four.
fn turns(members: List<Size>, change: Change, count: Size) -> Text {
  tile = Tile(8, 1)
  var rng = random.new(1)
  cells = usable_indexes(tile)
  paths = Paths(tile, cells, edit rng)
  parts = [Part { cells: cells[..1], is_thin: true }, Part { cells: cells[1..5], is_thin: true }]
  var ledger = Ledger(parts, PathCrowd(tile, paths, members, 1, 1.0), change)
  List.filled_by(count, _ => if ledger.take_turn() is some(at) { "{at}" } else { "." }).join("")
}

test turns {
  // Part 0 and the rest tie for the fourth turn.
  [], :joins, 8            => "1.1.01.1"

  // Part 1 has all of the members, so it's the last to gain one, and the first to lose one.
  [1, 2, 3, 4], :joins, 4  => "..0."
  [1, 2, 3, 4], :leaves, 4 => "1111"
}
