// Each rank's ink as a digit, or a dot if it has none.
fn drawn(counts: [Int], size: Size) -> Text {
  allotment = Allotment(counts, counts.size, size)
  List
    .filled_by(size, rank => if allotment.ink_with(rank) is some(ink) { "{ink}" } else { "." })
    .join("")
}

test drawn {
  [3, 3, 3], 11   => "012012012.."
  [1, 0, 2], 11   => "0.2..2....."
  [1, 6, 2], 11   => "012.12.1111"
  [5, 4, 1], 11   => "01201.01100"
  [0, 0, 11], 11  => "22222222222"
  [0, 2, 0, 1], 3 => "311"
  [0, 0], 0       => ""
}

// Hands out the ranks one at a time.
fn slowly(counts: [Int], size: Size) -> List<Size?> {
  var inks: List<Size?> = List.filled(size, none)
  for ink, count in counts {
    for round in 0..min(count, size / counts.size) { inks[round * counts.size + ink] = ink }
  }

  for ink, count in counts {
    while inks.count(owner => owner == ink) < count {
      inks[inks.find_last_where(owner => owner is none) else panic("the counts fit")] = ink
    }
  }

  inks
}

// Each pick adds a cell to one ink. Taking the smaller of two digits makes the inks unequal.
test "each rank has the ink that it would get one at a time" (
  inks: InkCount,
  picks: List<u8>,
  first: u8,
  blank: u8,
) {
  var counts = List.filled(inks, 0)
  for pick in picks { counts[(min(pick % 16, pick / 16) + Int(first)) % inks] += 1 }
  size = picks.size + blank % 12
  allotment = Allotment(counts, inks, size)
  expect allotment.ink_of_each_rank() == slowly(counts, size)
}

test "the ranks of the largest tile are found without counting them" {
  size = max_cells
  counts: List<Int> = [size - 7, 1, 1, 1, 1, 1, 1, 0]
  allotment = Allotment(counts, 8, size)
  expect [0, 6, 7, 9, size - 1].map(rank => allotment.ink_with(rank)) == [0, 6, none, 0, 0]
}

test "there has to be a count for each ink, and they have to fit" {
  expect Allotment([1, 2], 3, 10) fails :not_one_for_each_ink(2, 3)
  expect Allotment([1, 2, 0], 2, 10) fails :not_one_for_each_ink(3, 2)
  expect Allotment([6, 5], 2, 10) fails :bad_count(5, 4)
  expect Allotment([6, -1], 2, 10) fails :bad_count(-1, 4)
  expect Allotment([1, Int.max_value()], 2, 10) fails :bad_count(_, 9)
}
