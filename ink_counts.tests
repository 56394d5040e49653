fn counts(size: Size, coverages: [F64]) -> List<Int> { counts_for(coverages, size) }

test counts {
  4096, [0.2, 0.01, 0.01, 0.01] => [819, 41, 41, 41]
  10, [0.25, 0.25, 0.25, 0.25]  => [3, 3, 2, 2]
  9, [0.25, 0.25, 0.25, 0.25]   => [3, 2, 2, 2]
  9, [0.15, 0.15, 0.35, 0.35]   => [1, 1, 4, 3]
  9, [0.15, 0.15, 0.35, 0.34]   => [1, 1, 3, 3]
  3, [0.17, 0.17, 0.17, 0.17]   => [1, 1, 1, 0]
  1, [0.3, 0.4, 0.3]            => [0, 1, 0]
  0, [0.5, 0.5]                 => [0, 0]
}

test "a total counts as 1 if it's within 1e-9 of it" {
  expect counts_for([0.25, 0.25, 0.25, 0.25 - 0.9e-9], 9) == [3, 2, 2, 2]
  expect counts_for([0.25, 0.25, 0.25, 0.25 - 1.1e-9], 9) == [2, 2, 2, 2]
  expect counts_for([0.25, 0.25, 0.25, 0.25 + 0.9e-9], 9) == [2, 2, 2, 3]
  expect counts_for([0.25, 0.25, 0.25, 0.25 + 1.1e-9], 9) == [3, 2, 2, 2]
}

// The first ink is halfway between two counts, so any reduction rounds it down.
test "a color is reduced only if it totals more than 1e-9 over 1" {
  expect counts_for([0.35, 0.65 + 0.9e-9, 0.0], 10) == [4, 6, 0]
  expect counts_for([0.35, 0.65 + 1.1e-9, 0.0], 10) == [3, 7, 0]
}

test "on the largest tile, a total that's just over 1 still fits" {
  half = max_cells / 2
  expect counts_for([0.5 + 0.9e-9, 0.5], max_cells) == [half, half]
}

test "on the largest tile, eight full inks get an eighth each" {
  expect counts_for([1.0; 8], max_cells) == List.filled(8, max_cells / 8)
}

test "each coverage has to be from 0 to 1" {
  bad = each(-0.1, 1.1, 0.0 / 0.0, F64.infinity())
  expect counts_for([0.0, bad], 9) fails :bad_coverage(_)
  expect counts_for([1.0, 1.0, bad], 9) fails :bad_coverage(_)
}

test "only the heaviest inks differ from their own rounding, and by no more than is needed" (
  first: u8,
  others: List<u8>,
  blank: u8,
  size: u8,
) {
  parts = [Int(first) + 1] + others.first_items(7).map(part => Int(part))
  coverages = parts.map(part => F64(part) / F64(parts.sum() + blank % 3))
  rounded = coverages.map(coverage => Int(nearest_count(coverage, size)))
  given = counts_for(coverages, size)
  expect given.sum() == if blank % 3 == 0 { Int(size) } else { min(size, rounded.sum()) }
  for ink, count in given {
    if count < rounded[ink] {
      expect rounded.sum() > size and given.all(other => other <= count + 1)
    }

    if count > rounded[ink] {
      expect rounded.sum() < size and parts.find(parts.max() else 0) == ink
    }
  }
}

// A color's coverages, as fractions that have the same denominator.
data Fractions { tops: List<Int>, bottom: Int }

// Tries each choice of heavy inks to multiply, until the rule holds with the factor that it gives.
fn reduced_exactly(color: Fractions) -> Fractions {
  inks = color.tops.size
  (fair, asked) = (color.bottom, color.tops.map(top => top * inks))
  for choice in 1..1 << inks {
    var room = inks * fair, chosen = 0
    for ink, amount in asked {
      if ((choice >> ink) & 1) == 1 { chosen += amount } else { room -= min(amount, fair) }
    }

    tops = asked.map(amount => {
      if amount <= fair { amount * chosen } else { max(fair * chosen, amount * room) }
    })

    bottom = inks * fair * chosen
    if bottom > 0 and tops.sum() == bottom { return Fractions { tops, bottom } }
  }

  panic("no factor makes the total 1")
}

// The first two inks alone total over 1.
test "a dark color gets the counts of its exactly reduced one, with the same ties" (
  first: u16,
  second: u16,
  others: List<u16>,
) {
  full = each(10, 100, 255, 256, 65_535, 1_000_000)
  light = Int(first) % full + 1
  levels = [light, full - Int(second) % light]
    + others.first_items(6).map(level => Int(level) % (full + 1))

  dark = levels.map(level => F64(level) / F64(full))
  exact = reduced_exactly(Fractions { tops: levels, bottom: full })
  reduced = exact.tops.map(top => F64(top) / F64(exact.bottom))

  // These sizes put an ink halfway between two counts, if any can.
  halfway = exact.tops.map(top => min(exact.bottom / top.gcd(exact.bottom) / 2, max_cells))
  for size in halfway + [9, 100, 4096, max_cells] {
    expect counts_for(dark, size) == counts_for(reduced, size)
  }
}
