import voidcluster { Cell, Tile }
import ../plain { Layout }
import ./samples { seeded }

test "inks take consecutive ranks" {
  mask = seeded(Tile(4, 3, [Cell { x: 1, y: 1 }]), 1.5, 7)
  ranks = mask.inks_with_counts([2, 0, 3]).map(ink => {
    ink.cells().filter_map(cell => mask.rank_at(cell.x, cell.y)).sorted()
  })

  expect ranks == [[0, 1], [], [2, 3, 4]]
  expect mask.inks_with_counts([]).is_empty() and mask.inks([]).is_empty()
}

test "inks can't have more cells than there are" {
  mask = seeded(Tile(4, 3, [Cell { x: 1, y: 1 }]), 1.5, 7)
  expect mask.inks_with_counts([6, 5]) succeeds
  expect mask.inks_with_counts([6, 6]) fails :bad_count(6, 5)
  expect mask.inks_with_counts([6, -1]) fails :bad_count(-1, 5)
  expect mask.inks_with_counts([1, Int.max_value()]) fails :bad_count(_, 10)
  expect mask.inks([0.5, 0.501]) fails :too_much_ink(_)
  expect mask.inks([0.5, -0.1]) fails :bad_coverage(_)
  expect mask.ink_at(1, 1, [0.5, 0.0 / 0.0]) fails :bad_coverage(_)
}

test "coverages that add up to 1 fill the tile exactly" {
  expect 0.33 + 0.56 + 0.11 > 1.0
  expect seeded(Tile(10, 10), 1.5, 7).inks([0.33, 0.56, 0.11]).map(ink => ink.count())
    == [33, 56, 11]
  expect seeded(Tile(3, 3), 1.5, 7).inks([0.5, 0.5]).map(ink => ink.count()) == [5, 4]
  expect seeded(Tile(5, 2), 1.5, 7).inks(List.filled(3, 1.0 / 3.0)).map(ink => ink.count())
    == [3, 4, 3]
}

test "each cell has one ink at most, and each ink has its share" (
  layout: Layout,
  parts: List<u8>,
  blank: u8,
) {
  mask = seeded(layout.tile(), 1.5, 7)
  whole = max(1, parts.sum(part => Int(part)) + blank)
  coverages = parts.map(part => F64(part) / F64(whole))
  inks = mask.inks(coverages)
  for ink, coverage in coverages {
    expect (F64(inks[ink].count()) - coverage * F64(mask.size())).abs() <= 1.000001
  }

  for y in 0..layout.height {
    for x in -1..layout.width {
      expect inks.count(ink => ink.is_on(x, y)) <= 1
      expect mask.ink_at(x, y, coverages) == inks.find_where(ink => ink.is_on(x, y))
    }
  }
}

test "each of four equal inks is far more even than chance" {
  coverages = List.filled(4, each(0.05, 0.1, 0.25))
  scores = seeded(Tile(64, 64), 1.5, 7).inks(coverages).map(ink => ink.clumping())
  expect scores[0] < 0.12 and scores.all(score => score < 0.4)
}
