test "a dark color becomes just the numbers that a user would write" {
  expect reduce([0.9, 0.6, 0.0]) == [0.6, 0.4, 0.0]
  expect reduce([0.6, 1.0, 0.0]) == [0.375, 0.625, 0.0]
  expect reduce([0.6, 1.0]) == [0.5, 0.5]
  expect reduce([1.0, 0.6, 0.3, 0.1]) == [0.4, 0.25, 0.25, 0.1]
  expect reduce([1.0, 1e-300, 1.0]) == [0.5, 1e-300, 0.5]
}

test "equal inks get exactly equal coverages" {
  (inks, coverage) = (each(2..=8), each(0.7, 0.9, 4.0 / 7.0, 1.0))
  expect reduce(List.filled(inks, coverage)) == List.filled(inks, 1.0 / F64(inks))
}

test "inks that are at or just over a fair part stay at it beside a full one" {
  (inks, over) = (each(2..=8), each(0.0, 1e-16, 1e-15, 1e-9))
  expect reduce(List.filled(inks - 1, fair_part(inks) + over) + [1.0])
    == List.filled(inks, fair_part(inks))
}
