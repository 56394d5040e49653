import ./plain { Layout, weight_to_all }
import ./tile { Tile }

test "the tightest cluster may lie across the edge" {
  is_member = List.filled_by(12, x => x is 0 | 1 | 5 | 7 | 11)
  var crowd = Crowd([Blur(Tile(12, 1), 1.0)], is_member, List.filled(12, 0))
  expect crowd.tightest() == 0
  crowd.remove(0)
  crowd.add(6)
  expect crowd.tightest() == 6
}

test "the tightest member is the one that a fresh count finds" (layout: Layout, flips: List<u8>) {
  tile = layout.tile()
  radius = each(0.6, 1.5)
  background = List.filled_by(tile.usable.size, i => i * 37 % 256)
  var is_member = copy tile.usable, crowd = Crowd([Blur(tile, radius)], is_member, background)
  for flip in flips.first_items(8) {
    index = Int(flip) % is_member.size
    if is_member[index] { crowd.remove(index) } else { crowd.add(index) }
    is_member[index] = not is_member[index]
    if not is_member.has(true) { continue }

    crowding = List.filled_by(is_member.size, i => {
      if is_member[i] { weight_to_all(tile, radius, i, is_member) + background[i] } else { -1 }
    })

    expect crowd.tightest() == crowding.find(crowding.max() else panic("empty"))
  }
}
