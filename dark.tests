test "a dark color becomes just the numbers that a user would write" {
  expect scaled_down([0.9, 0.6, 0.0]) == [0.6, 0.4, 0.0]
  expect scaled_down([0.6, 1.0]) == [0.375, 0.625]
  expect scaled_down([1.0, 1e-300, 1.0]) == [0.5, 0.0, 0.5]
}

test "equal inks get exactly equal shares" {
  (inks, coverage) = (each(2..=8), each(0.7, 0.9, 4.0 / 7.0, 1.0))
  expect scaled_down(List.filled(inks, coverage)) == List.filled(inks, 1.0 / F64(inks))
}
