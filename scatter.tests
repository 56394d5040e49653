test "tiles of 32 by 32 and larger, and those one cell wide, don't pay for a fine blur" {
  (width, height, blurs) = each((32, 32, 1), (500, 32, 1), (1, 9, 1), (500, 31, 2), (2, 500, 2))
  expect blurs_for(Tile(width, height), 1.5).size == blurs
}

test stage_length {
  0, 4096    => 1
  5, 4096    => 2
  512, 4096  => 128
  2048, 4097 => 129
}
