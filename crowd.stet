// A set of cells, and how crowded each of them is by the others.
//
// The tightest cluster among the cells that are off is the largest gap between those that are on,
// so this one search finds both.

part proofs/crowd

import ./blur { Blur, cells_of_row, max_weight, weights_are_symmetric }
import ./bounds {
  max_adjustable, max_blurs, max_crowd_background, max_sum, max_tightness, membership,
}
import ./peaks { Peaks }

// Crowding is the sum of what the blurs measure, and a background.
pub type Crowd {
  blurs: List<Blur>,
  peaks: Peaks,
  pub readonly members: ProofOnly<List<Bool>>,
  background: ProofOnly<List<Int>>,
}
  claim are_for(@blurs, @members.size) and is_background(@background, @members.size)

  // Adding and removing members keeps each number what a fresh count would give.
  claim @peaks.values().size == @members.size
  claim every cell, value in @peaks.values() {
    value
      == @background[cell]
        + sum_in(@blurs, cell, @members)
        + if @members[cell] { membership } else { 0 }
  }

// `background` is the crowding that each cell would have if there were no members.
pub fn Crowd.new(take blurs: List<Blur>, is_member: [Bool], background: [Int]) -> Crowd {
  proved require are_for(blurs, is_member.size) and is_background(background, is_member.size)
  claim never panics
  claim result.members == is_member

  var crowding = blur_all(blurs, is_member)
  for index in 0..crowding.size {
    crowding[index] += background[index] + if is_member[index] { membership } else { 0 }
  }

  Crowd {
    blurs,
    peaks: Peaks(crowding),
    members: proof_only(is_member),
    background: proof_only(background),
  }
}

// Returns, for each cell, the sum of its weights to the marked cells in all of the blurs.
pub fn blur_all(blurs: [Blur], marked: [Bool]) -> List<Int> {
  proved require are_for(blurs, marked.size)
  claim never panics
  claim result.size == marked.size
  claim every cell, sum in result { sum == sum_in(blurs, cell, marked) and 0 <= sum <= max_sum }

  var sums = List.filled(marked.size, 0)
  for done, blur in blurs {
    invariant every cell, sum in sums { sum == sum_in(blurs[..done], cell, marked) }

    blur.add_to(edit sums, marked)
  }

  prove every cell in 0..marked.size { 0 <= sum_in(blurs, cell, marked) <= max_sum } by {
    sums_are_limited(blurs, cell, marked)
  }

  sums
}

// The most crowded member. There has to be at least one.
pub fn Crowd.tightest(self) -> Size {
  proved require @members.has(true)
  claim never panics
  claim @has(result)
  claim every cell in 0..@members.size {
    if @has(cell) { @crowding(cell) <= @crowding(result) }
  }

  index = @peaks.highest()
  if not @is_member(index) { panic("the crowd is empty") }
  index
}

pub fn Crowd.is_member(self, cell: Size) -> Bool {
  proved require cell < @members.size
  claim never panics
  claim result == @has(cell)

  proof sums_are_limited(@blurs, cell, @members)
  @peaks.value(cell) >= membership
}

// A number that puts the members in order of crowding, and falls as others leave.
pub fn Crowd.tightness(self, cell: Size) -> Int {
  proved require cell < @members.size
  claim never panics
  claim 0 <= result <= max_tightness

  @peaks.value(cell)
}

pub fn Crowd.is_tighter(self, member: Size, other: Size) -> Bool {
  proved require @has(member) and @has(other)
  claim result == (@crowding(member) > @crowding(other))

  @peaks.value(member) > @peaks.value(other)
}

pub fn Crowd.add(edit self, index: Size) {
  proved require index < @members.size and not @has(index)
  claim @members == (old @members).with_item_at(index, true)
  claim @energy() == (old self).energy() + @crowding(index)

  spec before = self
  @change(index, 1)
  proof joining_adds_its_crowding(before, self, index)
}

pub fn Crowd.remove(edit self, member: Size) {
  proved require @has(member)
  claim @members == (old @members).with_item_at(member, false)
  claim @energy() == (old self).energy() - (old self).crowding(member)

  spec before = self
  @change(member, -1)
  proof joining_adds_its_crowding(self, before, member)
}

fn Crowd.change(edit self, index: Size, sign: Int) {
  proved require index < @members.size and sign == if @has(index) { -1 } else { 1 }
  claim never panics
  claim @members == (old @members).with_item_at(index, sign == 1)
  claim @blurs == old @blurs and @background == old @background

  spec before = @peaks.values()
  prove every cell in 0..before.size { 0 <= before[cell] <= max_tightness } by {
    sums_are_limited(@blurs, cell, @members)
  }

  for done, blur in @blurs {
    invariant @peaks.values().size == before.size
    invariant every value in @peaks.values() { value.abs() <= max_tightness + done * max_weight }
    invariant every cell, value in before {
      @peaks.values()[cell] == value + sign * weight_in(@blurs[..done], index, cell)
    }

    add_weights(edit @peaks, blur, index, sign)
  }

  @peaks.add(index, [membership], sign)
  @members = proof_only(@members.with_item_at(index, sign == 1))
  prove every cell in 0..before.size {
    sum_in(@blurs, cell, @members)
      == sum_in(@blurs, cell, old @members) + sign * weight_in(@blurs, index, cell)
  } by {
    one_mark_changes(@blurs, cell, old @members, index, sign)
  }
}

// Adds a multiple of each cell's weight to the cell at `index`.
pub fn add_weights(edit peaks: Peaks, blur: Blur, index: Size, sign: Int) {
  spec before = (old peaks).values()
  proved require blur.across.size * blur.down.size == before.size and index < before.size
  proved require sign is 1 | -1
  proved require every value in before { value.abs() <= max_adjustable }
  claim never panics
  claim peaks.values().size == (old peaks).values().size
  claim every cell, value in (old peaks).values() {
    peaks.values()[cell] == value + sign * blur.weight(index, cell)
  }

  width = blur.across.size
  span = blur.across.around(index % width)
  for offset, weight in blur.down.weights {
    invariant peaks.values().size == before.size
    invariant every cell, value in before {
      peaks.values()[cell]
        == value
          + if blur.down.offset(index / width, cell / width) < offset {
            sign * blur.weight(index, cell)
          } else {
            0
          }
    }

    y = blur.down.position(index / width, offset)
    proof cells_of_row(width, blur.down.size, y)
    spec so_far = peaks.values()
    peaks.add(y * width + span.start, span.head, sign * weight)
    peaks.add(y * width, span.tail, sign * weight)
    prove every cell, value in so_far {
      peaks.values()[cell]
        == value
          + if cell / width == y {
            blur.across.weight(index % width, cell % width) * (sign * weight)
          } else {
            0
          }
    }
  }
}

pub spec fn Crowd.has(self, cell: Int) -> Bool { @members.get(cell) == true }

pub spec fn Crowd.crowding(self, cell: Int) -> Int {
  (@background.get(cell) else 0) + sum_in(@blurs, cell, @members)
}

// The members' backgrounds, and the weight of each pair of members. A member adds just its own
// crowding to this, so exchanging one for a less crowded cell lowers it.
pub spec fn Crowd.energy(self) -> Int {
  claim result >= 0

  background_of(@background, @members, @members.size)
    + @blurs.sum(blur => pairs_in(blur, @members, @members.size))
}

// Whether these are one or two blurs for a tile of this many cells.
pub spec fn are_for(blurs: [Blur], cells: Int) -> Bool {
  1 <= blurs.size <= max_blurs
    and every blur in blurs { blur.across.size * blur.down.size == cells }
}

pub spec fn is_background(background: [Int], cells: Int) -> Bool {
  background.size == cells and every amount in background { 0 <= amount <= max_crowd_background }
}
