// A list of numbers that can say where its highest one is without looking at them all.

part proofs/peaks

import ./blur { add_scaled, can_add_scaled }

const group_size = 16

// The first level is the numbers. Each later one has the highest of each group in the level below,
// and the last has a single entry.
pub type Peaks { levels: List<List<Int>> }
  claim is_stacked(@levels)
  claim is_fresh_from(@levels, 1)

pub spec fn Peaks.values(self) -> [Int] { @levels[0] }

pub fn Peaks.new(take values: List<Int>) -> Peaks {
  require not values.is_empty()
  claim never panics
  claim result.values() == old values

  var levels = List<List<Int>>(), level = values
  while level.size > 1 {
    invariant level.size >= 1 and levels.size + level.size <= (old values).size
    decreases level.size

    above = List.filled_by(level.size.ceil_div(group_size), group => highest_in(level, group))
    levels.push(replace(edit level, above))
  }

  levels.push(level)
  Peaks { levels }
}

pub fn Peaks.value(self, index: Size) -> Int {
  proved require index < @values().size
  claim never panics
  claim result == @values()[index]

  @levels[0][index]
}

// The index of the highest number, or of the first if several tie.
pub fn Peaks.highest(self) -> Size {
  claim never panics
  claim result < @values().size and every value in @values() { value <= @values()[result] }

  top = @levels[@levels.size - 1][0]
  var index = 0
  for depth in reverse 0..@levels.size - 1 {
    invariant 0 <= index < @levels[depth].size and @levels[depth][index] == top

    start = index * group_size
    proof nothing_is_above_the_peaks(@levels[depth], @levels[depth + 1], top)
    index = start + (@levels[depth][start..].find(top) else panic("a peak comes from its group"))
  }

  index
}

// Adds a multiple of each amount to the numbers from `start` on.
pub fn Peaks.add(edit self, start: Size, amounts: [Int], factor: Int) {
  proved require start <= @values().size and can_add_scaled(@values()[start..], amounts, factor)
  claim never panics
  claim @values().size == (old self).values().size
  claim every i, value in (old self).values() {
    @values()[i]
      == value + if start <= i < start + amounts.size { amounts[i - start] * factor } else { 0 }
  }

  if amounts.is_empty() { return }

  spec before = @levels
  add_scaled(edit @levels[0][start..], amounts, factor)
  spec changed = @levels[0]
  end = (start + amounts.size - 1) / group_size + 1
  proof if before.size > 1 {
    other_groups_stay_fresh(before[0], changed, before[1], start, start + amounts.size)
  }

  for group in start / group_size..end {
    invariant @levels.size == 1 or is_fresh_except(@levels[0], @levels[1], group, end)

    refresh(edit @levels, group)
  }
}

// Passes a change in one group of numbers up through the levels, as far as it matters.
fn refresh(edit levels: [List<Int>], changed_group: Size) {
  proved require is_stacked(levels) and is_fresh_from(levels, 2)
  proved require changed_group * group_size < levels[0].size
  claim never panics
  claim is_stacked(levels) and is_fresh_from(levels, 2) and levels[0] == (old levels)[0]
  claim if levels.size > 1 {
    has_refreshed(levels[0], (old levels)[1], levels[1], changed_group)
  }

  var group = changed_group
  for depth in 1..levels.size {
    invariant every other in 2..levels.size {
      other == depth or is_fresh(levels[other - 1], levels[other])
    }

    invariant if depth == 1 {
      levels == old levels and group == changed_group
    } else {
      is_fresh_except(levels[depth - 1], levels[depth], group, group + 1)
        and has_refreshed(levels[0], (old levels)[1], levels[1], changed_group)
    }

    spec before = levels[depth]
    peak = highest_in(levels[depth - 1], group)
    previous = replace(edit levels[depth][group], peak)
    prove if depth > 1 { is_fresh(levels[depth - 1], levels[depth]) }
    prove if peak == previous { levels[depth] == before }
    if peak == previous or depth == levels.size - 1 { return }

    // This is why it's safe to stop below.
    proof one_value_changes(before, levels[depth], levels[depth + 1], group)
    group /= group_size
    if max(peak, previous) < levels[depth + 1][group] { return }
  }
}

fn highest_in(level: [Int], group: Size) -> Int {
  proved require group * group_size < level.size
  claim never panics
  claim is_peak(level, group, result)

  start = group * group_size
  var peak = level[start]
  for value in level[start..min(start + group_size, level.size)] { peak = max(peak, value) }
  peak
}
