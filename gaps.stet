// The cells that are free for one ink, and how much room each of them has from that ink's dots.
//
// A `Crowd` would have to blur the free cells. That's slow while the dots are few, since the blur
// is wide then.

import ./blur { Blur, max_weight }
import ./bounds { full_room, max_blurs, max_room, spare_room }
import ./crowd { add_weights, are_for }
import ./peaks { Peaks }

// The most that one dot can take from a cell's room.
const max_loss = max_blurs * max_weight

pub type Gaps { blurs: List<Blur>, room: Peaks, pub readonly is_free: List<Bool> }
  claim are_for(@blurs, @is_free.size) and @room.values().size == @is_free.size

  // However the free cells are filled, just those that are left will have any room.
  claim every cell, room in @room.values() {
    is_in_range(room, @is_free[cell], @is_free.count(is_left => is_left))
  }

spec fn is_in_range(room: Int, is_free: Bool, dots_to_come: Int) -> Bool {
  least = room - dots_to_come * max_loss
  if is_free { 0 < least and room <= full_room } else { -full_room <= least and room <= 0 }
}

// `room` is each cell's before any more dots are added, and `blurs` say what each of those takes.
pub fn Gaps.new(take blurs: List<Blur>, take is_free: List<Bool>, room: [Int]) -> Gaps {
  proved require are_for(blurs, is_free.size) and room.size == is_free.size
  proved require every amount in room { 0 <= amount <= max_room }
  claim never panics
  claim result.is_free == old is_free

  padded =
    List.filled_by(room.size, cell => if is_free[cell] { room[cell] + spare_room } else { 0 })
  Gaps { blurs, room: Peaks(padded), is_free }
}

// The free cell that has most room. There has to be at least one.
pub fn Gaps.largest(self) -> Size {
  proved require @is_free.has(true)
  claim never panics
  claim @is_free.get(result) == true

  @room.highest()
}

// Puts a dot on a free cell.
pub fn Gaps.fill(edit self, cell: Size) {
  proved require @is_free.get(cell) == true
  claim never panics
  claim @is_free == (old @is_free).with_item_at(cell, false)

  @room.add(cell, [@room.value(cell)], -1)
  spec before = @room.values()
  prove every room in before { room.abs() <= full_room }
  for done, blur in @blurs {
    invariant @room.values().size == before.size
    invariant every other, room in before {
      room - done * max_weight <= @room.values()[other] <= room
    }

    add_weights(edit @room, blur, cell, -1)
  }

  @is_free[cell] = false
}
