// A list of numbers that can say where its highest one is without looking at them all.

import ./blur { add_scaled }

const group_size = 16

// The first level is the numbers. Each later one has the highest of each group in the level below,
// and the last has a single entry.
pub type Peaks { levels: List<List<Int>> }

pub fn Peaks.new(take values: List<Int>) -> Peaks {
  require not values.is_empty()

  var levels = List<List<Int>>(), level = values
  while level.size > 1 {
    decreases level.size

    above = List.filled_by(level.size.ceil_div(group_size), group => highest_in(level, group))
    levels.push(replace(edit level, above))
  }

  levels.push(level)
  Peaks { levels }
}

pub fn Peaks.value(self, index: Size) -> Int { @levels[0][index] }

// The index of the highest number, or of the first if several tie.
pub fn Peaks.highest(self) -> Size {
  top = @levels[@levels.size - 1][0]
  var index = 0
  for depth in reverse 0..@levels.size - 1 {
    start = index * group_size
    index = start + (@levels[depth][start..].find(top) else panic("a peak comes from its group"))
  }

  index
}

// Adds a multiple of each amount to the numbers from `start` on.
pub fn Peaks.add(edit self, start: Size, amounts: [Int], factor: Int) {
  if amounts.is_empty() { return }

  add_scaled(edit @levels[0][start..], amounts, factor)
  for group in start / group_size..=(start + amounts.size - 1) / group_size { @refresh(group) }
}

// Passes a change in one group of numbers up through the levels, as far as it matters.
fn Peaks.refresh(edit self, changed_group: Size) {
  var group = changed_group
  for depth in 1..@levels.size {
    peak = highest_in(@levels[depth - 1], group)
    previous = replace(edit @levels[depth][group], peak)
    if peak == previous or depth == @levels.size - 1 { return }

    group /= group_size
    if max(peak, previous) < @levels[depth + 1][group] { return }
  }
}

fn highest_in(level: [Int], group: Size) -> Int {
  start = group * group_size
  var peak = level[start]
  for value in level[start..min(start + group_size, level.size)] { peak = max(peak, value) }
  peak
}
