// What holds between the levels of Peaks, and how a change to one level affects the next.

part of peaks

// Whether a level has one entry for each group in the level below.
spec fn is_above(below: [Int], above: [Int]) -> Bool {
  below.size >= 1 and above.size == (below.size + group_size - 1) / group_size
}

spec fn is_stacked(levels: [List<Int>]) -> Bool {
  levels.size >= 1
    and levels[levels.size - 1].size == 1
    and every depth in 1..levels.size { is_above(levels[depth - 1], levels[depth]) }
}

// Whether this is the highest number in a group.
spec fn is_peak(level: [Int], group: Int, peak: Int) -> Bool {
  start = max(0, group * group_size)
  end = min(start + group_size, level.size)
  (every i in start..end { level[i] <= peak }) and any i in start..end { level[i] == peak }
}

// Whether each entry is the peak of its group, leaving out the groups in from..to.
spec fn is_fresh_except(below: [Int], above: [Int], from: Int, to: Int) -> Bool {
  every group, peak in above { from <= group < to or is_peak(below, group, peak) }
}

spec fn is_fresh(below: [Int], above: [Int]) -> Bool {
  every group, peak in above { is_peak(below, group, peak) }
}

spec fn is_fresh_from(levels: [List<Int>], first: Int) -> Bool {
  every depth in max(1, first)..levels.size { is_fresh(levels[depth - 1], levels[depth]) }
}

// Whether one group's entry is now its peak, and the others are as they were.
spec fn has_refreshed(below: [Int], before: [Int], after: [Int], changed: Int) -> Bool {
  after.size == before.size and every group, peak in after {
    if group == changed { is_peak(below, group, peak) } else { peak == before[group] }
  }
}

proof fn nothing_is_above_the_peaks(below: [Int], above: [Int], top: Int) {
  require is_above(below, above), is_fresh(below, above), every peak in above { peak <= top }
  claim every value in below { value <= top }

  prove every i in 0..below.size { below[i] <= top } by {
    prove is_peak(below, i / group_size, above[i / group_size])
  }
}

proof fn other_groups_stay_fresh(before: [Int], after: [Int], above: [Int], from: Int, to: Int) {
  require is_fresh(before, above), after.size == before.size, 0 <= from < to
  require every i, value in before { from <= i < to or after[i] == value }
  claim is_fresh_except(after, above, from / group_size, (to - 1) / group_size + 1)
}

// A number that's below its group's peak, both before and after it changes, leaves that peak alone.
proof fn one_value_changes(before: [Int], after: [Int], above: [Int], at: Int) {
  require is_above(before, above), is_fresh(before, above), 0 <= at < before.size
  require after == before.with_item_at(at, after.get(at) else 0)
  claim is_fresh_except(after, above, at / group_size, at / group_size + 1)
  claim if max(before[at], after[at]) < above[at / group_size] { is_fresh(after, above) }
}
