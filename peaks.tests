import random

test "a tie goes to the first index" {
  var peaks = Peaks(List.filled(40, -7))
  expect peaks.highest() == 0
  peaks.add(15, [0, 2, 2], 3)
  expect peaks.highest() == 16 and peaks.value(17) == -1
}

test "the highest number is the one that a full search finds" (seed: u16) {
  size = each(1, 2, 16, 17, 256, 300)
  var rng = random.new(seed), model = List.filled_by(size, _ => rng.between(-9, 9))
  var peaks = Peaks(model)
  for _ in 0..60 {
    // Half of the changes start at the peak, so that it's often lowered.
    start = if rng.chance(0.5) { peaks.highest() } else { rng.below(size) }
    amounts = List.filled_by(rng.between(0, min(40, size - start)), _ => rng.below(5))
    factor = rng.between(-3, 3)
    peaks.add(start, amounts, factor)
    for i, amount in amounts { model[start + i] += amount * factor }
    expect peaks.highest() == model.find(model.max() else panic("empty"))
  }

  expect peaks.levels[0] == model
}
