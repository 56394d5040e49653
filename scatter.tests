import ./plain { Layout, weight_to_all }

// How crowded each cell is by those whose ranks are in from..to, or -1 if it isn't one of them.
fn crowding(mask: Mask, radius: F64, jitter: [u8], from: Int, to: Int) -> List<Int> {
  members = mask.ranks.map(entry => entry is some(rank) and from <= rank < to)
  List.filled_by(members.size, i => {
    if members[i] { weight_to_all(mask.tile, radius, i, members) + jitter[i] } else { -1 }
  })
}

test "each rank goes to the tightest cluster or the largest gap" (layout: Layout, seed: u8) {
  tile = layout.tile()
  var rng = random.new(seed), same_rng = random.new(seed)
  mask = rank_cells(tile, 1.5, edit rng)
  jitter = same_rng.bytes(tile.usable.size)
  for rank, index in mask.order {
    (from, to) = if rank < mask.size() / 10 { (0, rank + 1) } else { (rank, mask.size()) }
    measured = crowding(mask, 1.5, jitter, from, to)
    expect measured[index] == measured.max()
  }
}

test "evening out spreads a solid block of dots over the tile" {
  var mask = Mask.in_reading_order(Tile(20, 1))
  Scatter { radius: 1.5, jitter: List.filled(20, u8(0)) }.even_out(edit mask, 4)
  dots = mask.order[..4].sorted()
  expect List.filled_by(4, i => (dots[(i + 1) % 4] - dots[i]).floor_mod(20)).all(gap => gap >= 4)
}
