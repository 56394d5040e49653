import ./plain { Layout, usable_indexes, weight_to_all }
import ./tile { Tile }

test "the largest gap is the free cell that a fresh count finds least crowded" (
  layout: Layout,
  picks: List<u8>,
) {
  tile = layout.tile()
  radii: List<F64> = each([1.5], [4.0, 0.6])
  at_first = List.filled_by(tile.usable.size, cell => Int(picks.get(cell) else 0) << 16)
  room = at_first.map(crowding => max_room - crowding)
  var gaps = Gaps(radii.map(radius => Blur(tile, radius)), tile.usable, room)
  var is_dot = List.filled(tile.usable.size, false), free = usable_indexes(tile)
  while not free.is_empty() {
    best = free.min_by(cell => {
      at_first[cell] + radii.sum(radius => weight_to_all(tile, radius, cell, is_dot))
    })

    expect gaps.largest() == best
    is_dot[gaps.largest()] = true
    free.retain(cell => not is_dot[cell])
    gaps.fill(gaps.largest())
  }

  expect not gaps.is_free.has(true)
}

test "a free cell is found however crowded it is" {
  tile = Tile(3, 1)
  var gaps = Gaps([Blur(tile, 9.0, 3)], [false, true, true], [max_room, max_room, 0])
  gaps.fill(1)
  expect gaps.largest() == 2
}
