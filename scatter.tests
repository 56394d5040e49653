import ./plain { Layout, weight_to_all }

// The sizes of a crowd when it was last measured, and when it next will be. That's done each time
// that the dots, or the holes if they're fewer, have changed by a quarter, or by 1/32 of the tile.
fn stage_around(usable: Int, at_first: Int, now: Int) -> (Int, Int) {
  var size = at_first
  loop {
    next = size - max(1, min((min(size, usable - size) + 3) / 4, (usable + 31) / 32))
    if next < now { return (size, next) }
    size = next
  }
}

// `held` is how many usable cells a box has on average, if it's around one of them.
data Window { area: F64, held: F64 }

fn window_of(mask: Mask, side: Int) -> Window {
  (width, height) = (min(side, mask.tile.width), min(side, mask.tile.height))
  var held = 0
  for index in mask.order {
    cell = mask.tile.cell_at(index)
    for across in 1 - width..width {
      for down in 1 - height..height {
        boxes_around_both = (width - across.abs()) * (height - down.abs())
        if not mask.tile.is_reserved(cell.x + across, cell.y + down) { held += boxes_around_both }
      }
    }
  }

  Window { area: F64(width * height), held: F64(held) / F64(width * height * mask.size()) }
}

// A dot has its share of the usable cells, or the area that holds 3/4 of that share if it's larger.
fn area_each(share: F64, windows: [Window]) -> F64 {
  wanted = 0.75 * share
  too_small = windows.count(window => window.held < wanted)
  if too_small == 0 { return share }
  (low, high) = (windows[too_small - 1], windows[too_small])
  max(share, low.area + (wanted - low.held) / (high.held - low.held) * (high.area - low.area))
}

fn widened(mask: Mask, windows: [Window], radius: F64, members: Int) -> F64 {
  area = area_each(F64(mask.size()) / F64(max(1, min(members, mask.size() - members))), windows)
  narrow_side = F64(min(mask.tile.width, mask.tile.height))
  max(radius, 0.4 * if area.sqrt() > narrow_side { area / narrow_side } else { area.sqrt() })
}

// A tile whose shorter side is from 2 to 31 cells has a fine blur too, which counts three times.
fn weight_in_all_blurs(tile: Tile, radius: F64, index: Int, marked: [Bool]) -> Int {
  strength = if min(tile.width, tile.height) is 2..=31 { 3 } else { 0 }
  weight_to_all(tile, radius, index, marked) + strength * weight_to_all(tile, 0.6, index, marked)
}

// How crowded each cell is when this rank is given out, or -1 if it isn't in the running.
fn crowding(
  mask: Mask,
  windows: [Window],
  given_radius: F64,
  jitter: [u8],
  given: Int,
) -> List<Int> {
  start = mask.size() / 10
  (from, to) = if given < start { (0, given + 1) } else { (given, mask.size()) }
  at_first = if given < start { start } else { mask.size() - start }
  (measured, next) = stage_around(mask.size(), at_first, to - from)
  radius = widened(mask, windows, given_radius, measured)
  members = mask.ranks.map(entry => entry is some(rank) and from <= rank < to)
  reserved = mask.ranks.map(entry => entry is none)
  share = F64(measured + next) / F64(2 * mask.size())
  List.filled_by(members.size, i => {
    if not members[i] { return -1 }
    from_reserved = share * F64(weight_in_all_blurs(mask.tile, radius, i, reserved))
    weight_in_all_blurs(mask.tile, radius, i, members)
      + (from_reserved.to_int() else panic("not finite"))
      + jitter[i]
  })
}

test "each rank goes to the tightest cluster or the largest gap" (layout: Layout, seed: u8) {
  tile = layout.tile()
  var rng = random.new(seed), same_rng = random.new(seed)
  radius = each(1.0, 1.5, 2.0)
  mask = rank_cells(tile, radius, edit rng)
  jitter = same_rng.bytes(tile.usable.size)
  windows = List.filled_by(5, doublings => window_of(mask, 1 << doublings))
  for rank, index in mask.order {
    measured = crowding(mask, windows, radius, jitter, rank)
    expect measured[index] == measured.max()
  }
}

test "evening out spreads a solid block of dots over the tile" {
  var mask = Mask.in_reading_order(Tile(20, 1))
  scatter = Scatter { radius: 1.5, spacing: Spacing(mask.tile), jitter: List.filled(20, u8(0)) }
  scatter.even_out(edit mask, 4)
  dots = mask.order[..4].sorted()
  expect List.filled_by(4, i => (dots[(i + 1) % 4] - dots[i]).floor_mod(20)).all(gap => gap >= 4)
}

test "tiles of 32 by 32 and larger, and those one cell wide, don't pay for a fine blur" {
  (width, height, blurs) = each((32, 32, 1), (500, 32, 1), (1, 9, 1), (500, 31, 2), (2, 500, 2))
  expect blurs_for(Tile(width, height), 1.5).size == blurs
}
