// Why a crowd's sums fit, and why each member adds just its own crowding to the energy.

part of crowd

spec fn weight_in(blurs: [Blur], from: Int, to: Int) -> Int {
  blurs.sum(blur => blur.weight(from, to))
}

pub spec fn sum_in(blurs: [Blur], cell: Int, marked: [Bool]) -> Int {
  blurs.sum(blur => blur.sum_at(cell, marked, marked.size))
}

// The sum of the backgrounds of the members among the first `count` cells.
spec fn background_of(background: [Int], members: [Bool], count: Int) -> Int {
  claim result >= 0

  if count <= 0 { return 0 }
  last = count - 1
  background_of(background, members, last)
    + if members.get(last) == true { max(0, background.get(last) else 0) } else { 0 }
}

// The weights between the members among the first `count` cells. Each pair counts once.
spec fn pairs_in(blur: Blur, members: [Bool], count: Int) -> Int {
  claim result >= 0

  if count <= 0 { return 0 }
  last = count - 1
  pairs_in(blur, members, last)
    + if members.get(last) == true { blur.sum_at(last, members, count) } else { 0 }
}

proof fn sums_are_limited(blurs: [Blur], cell: Int, marked: [Bool]) {
  require are_for(blurs, marked.size)
  claim 0 <= sum_in(blurs, cell, marked) <= max_sum
}

proof fn one_mark_changes(blurs: [Blur], cell: Int, marked: [Bool], index: Int, sign: Int) {
  require 0 <= index < marked.size, sign == if marked[index] { -1 } else { 1 }
  claim sum_in(blurs, cell, marked.with_item_at(index, sign == 1))
    == sum_in(blurs, cell, marked) + sign * weight_in(blurs, index, cell)

  prove every blur in blurs {
    blur.sum_at(cell, marked.with_item_at(index, sign == 1), marked.size)
      == blur.sum_at(cell, marked, marked.size) + sign * blur.weight(index, cell)
  } by {
    one_weight_changes(blur, cell, marked, index, sign, marked.size)
  }
}

proof fn one_weight_changes(
  blur: Blur,
  cell: Int,
  marked: [Bool],
  index: Int,
  sign: Int,
  count: Int,
) {
  require 0 <= index < marked.size, sign == if marked[index] { -1 } else { 1 }
  claim blur.sum_at(cell, marked.with_item_at(index, sign == 1), count)
    == blur.sum_at(cell, marked, count)
      + if index < count { sign * blur.weight(index, cell) } else { 0 }

  if count > 0 {
    one_weight_changes(blur, cell, marked, index, sign, count - 1)
  }
}

// The new member's weights to earlier cells are in its own sum. Those to later cells are in theirs,
// and are the same because a blur is symmetric.
proof fn joining_adds_its_pairs(blur: Blur, members: [Bool], index: Int, count: Int) {
  require members.size == blur.across.size * blur.down.size, count <= members.size
  require 0 <= index < members.size, not members[index]

  spec joined = members.with_item_at(index, true)
  claim pairs_in(blur, joined, count)
    == pairs_in(blur, members, count)
      + if index < count { blur.sum_at(index, joined, count) } else { 0 }

  if count > 0 {
    joining_adds_its_pairs(blur, members, index, count - 1)
    one_weight_changes(blur, count - 1, members, index, 1, count)
    weights_are_symmetric(blur, index, count - 1)
  }
}

proof fn joining_adds_its_background(background: [Int], members: [Bool], index: Int, count: Int) {
  require is_background(background, members.size), 0 <= index < members.size, not members[index]
  claim background_of(background, members.with_item_at(index, true), count)
    == background_of(background, members, count) + if index < count { background[index] } else { 0 }

  if count > 0 {
    joining_adds_its_background(background, members, index, count - 1)
  }
}

proof fn joining_adds_its_crowding(before: Crowd, after: Crowd, index: Int) {
  require after.blurs == before.blurs, after.background == before.background
  require 0 <= index < before.members.size, not before.has(index)
  require after.members == before.members.with_item_at(index, true)
  claim after.energy() == before.energy() + after.crowding(index)

  spec cells = before.members.size
  joining_adds_its_background(before.background, before.members, index, cells)
  prove every blur in before.blurs {
    pairs_in(blur, after.members, cells)
      == pairs_in(blur, before.members, cells) + blur.sum_at(index, after.members, cells)
  } by {
    joining_adds_its_pairs(blur, before.members, index, cells)
  }
}
