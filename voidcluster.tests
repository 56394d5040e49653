import ./plain { Layout }
import ./tests/samples { seeded, seeded_set }

test "each usable cell gets its own rank, and none is skipped" (layout: Layout, seed: u8) {
  mask = seeded(layout.tile(), each(1e-300, 1.5, 1e300), seed)
  reserved = layout.cells(layout.picks)
  var ranks = List<Int>()
  for y in 0..layout.height {
    for x in 0..layout.width {
      expect (mask.rank_at(x, y) is none) == reserved.has(Cell { x, y })
      if mask.rank_at(x, y) is some(rank) { ranks.push(rank) }
    }
  }

  expect ranks.sorted() == List.filled_by(mask.size(), rank => rank)
}

test "a tile may have one usable cell, or none" {
  expect seeded(Tile(1, 1), 1.5, 0).rank_at(0, 0) == 0
  empty = seeded(Tile(1, 1, [Cell { x: 0, y: 0 }]), 1.5, 0)
  expect empty.size() == 0 and empty.pattern(1.0).count() == 0
}

test "the random numbers decide the mask" {
  tile = Tile(12, 10)
  expect seeded(tile, 1.5, 1).order == seeded(tile, 1.5, 1).order
  expect seeded(tile, 1.5, 1).order != seeded(tile, 1.5, 2).order
  expect seeded(tile, 1.5, 1).order != seeded(tile, 2.5, 1).order
}

test "a radius has to be finite and above 0" {
  radius = each(0.0, -1.5, F64.infinity(), 0.0 / 0.0)
  expect seeded(Tile(4, 4), radius, 0) fails :bad_radius(_)
}

test "a generated mask scores far better than chance, and one in reading order far worse" {
  tile = Tile(32, 32)
  expect seeded(tile, 1.5, 1).clumping() < 0.15
  expect Mask.in_reading_order(tile).clumping() > 5.0
}

test "a radius that's wide for its tile doesn't gather the dots" {
  expect seeded(Tile(16, 16), 4.0, each(1, 2, 3)).clumping() < 1.0
}

test "a set's inks can share out any tile" (layout: Layout, inks: InkCount, seed: u8) {
  tile = each(layout.tile(), layout.beside_solid())
  set = seeded_set(tile, inks, each(1e-300, 1.5, 1e300), seed)
  expect set.together(List.filled(inks, 1.0 / F64(inks))).on == tile.usable
}

test "the tile, the inks, the radius and the random numbers decide the set" {
  tile = Tile(12, 10)
  expect seeded_set(tile, 3, 1.5, 1) == seeded_set(tile, 3, 1.5, 1)
  expect seeded_set(tile, 3, 1.5, 1) != seeded_set(tile, 3, 1.5, 2)
  expect seeded_set(tile, 3, 1.5, 1) != seeded_set(tile, 3, 2.5, 1)
}

test "a set has from 2 to 8 inks, and a radius that a mask could have" {
  expect seeded_set(Tile(4, 4), each(-1, 0, 1, 9), 1.5, 0) fails :bad_ink_count(_)
  expect seeded_set(Tile(4, 4), 2, each(0.0, -1.5, F64.infinity(), 0.0 / 0.0), 0) fails :bad_radius(
    _
  )
}

test "each refusal gives its reason" {
  expect ("{Tile(0, 4).width}" catch e { "{e}" })
    == "a tile must be at least 1 by 1, and not 0 by 4"
  expect ("{Tile(65_537, 65_536).width}" catch e { "{e}" })
    == "a tile of 65537 by 65536 has more than 2^32 cells"

  reserved = [Cell { x: 1, y: 1 }, Cell { x: 3, y: 0 }, Cell { x: 0, y: 2 }]
  expect ("{Tile(3, 2, reserved).width}" catch e { "{e}" })
    == "the reserved cell (3, 0) is outside the tile"
  expect ("{seeded(Tile(4, 4), -1.5, 1).size()}" catch e { "{e}" })
    == "a blur radius must be finite and above 0, and not -1.5"
  expect ("{seeded_set(Tile(4, 4), 9, -1.5, 1).size()}" catch e { "{e}" })
    == "a set must have from 2 to 8 inks, and not 9"
  expect ("{seeded(Tile(4, 4), 1.5, 1).inks([0.75, 0.5, 0.25]).size}" catch e { "{e}" })
    == "the inks' coverages add up to 1.25 or more, which is over 1"
}

test "half of a cell rounds up, unless floating point holds it as less" {
  mask = seeded(Tile(10, 10), 1.5, 1)
  expect mask.pattern(0.125).count() == 13 and mask.pattern(0.145).count() == 14
}

test "a mask rounds its inks' running total, and a set rounds each ink alone" {
  tile = Tile(10, 10)
  expect seeded(tile, 1.5, 1).inks([0.125, 0.125]).map(ink => ink.count()) == [13, 12]
  expect seeded_set(tile, 2, 1.5, 1).inks([0.125, 0.125]).map(ink => ink.count()) == [13, 13]
}
