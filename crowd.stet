// A set of cells, and how crowded each of them is by the others.
//
// The tightest cluster among the cells that are off is the largest gap between those that are on,
// so this one search finds both.

import ./blur { Blur }
import ./peaks { Peaks }

// Added to each member's crowding. It's more than any crowding, so the peak is always a member.
const membership = 1 << 60

// Crowding is the sum of what the blurs measure.
pub type Crowd { blurs: List<Blur>, peaks: Peaks }

// `background` is the crowding that each cell would have if there were no members.
pub fn Crowd.new(take blurs: List<Blur>, is_member: [Bool], background: [Int]) -> Crowd {
  require background.size == is_member.size

  var crowding = List.filled(is_member.size, 0)
  for blur in blurs { blur.add_to(edit crowding, is_member) }
  for index in 0..crowding.size {
    crowding[index] += background[index] + if is_member[index] { membership } else { 0 }
  }

  Crowd { blurs, peaks: Peaks(crowding) }
}

// The most crowded member. There has to be at least one.
pub fn Crowd.tightest(self) -> Size {
  index = @peaks.highest()
  if @peaks.value(index) < membership { panic("the crowd is empty") }
  index
}

pub fn Crowd.is_tighter(self, member: Size, other: Size) -> Bool {
  @peaks.value(member) > @peaks.value(other)
}

pub fn Crowd.add(edit self, index: Size) { @change(index, 1) }

pub fn Crowd.remove(edit self, member: Size) { @change(member, -1) }

fn Crowd.change(edit self, index: Size, sign: Int) {
  for blur in @blurs {
    width = blur.across.size
    span = blur.across.around(index % width)
    for offset, weight in blur.down.weights {
      y = blur.down.position(index / width, offset)
      @peaks.add(y * width + span.start, span.head, sign * weight)
      @peaks.add(y * width, span.tail, sign * weight)
    }
  }

  @peaks.add(index, [membership], sign)
}
