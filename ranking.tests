import ./plain { Layout, kinds_of, parts_of, weight_to_all }
import ./scatter { without_jitter }

// The sizes of a crowd when it was last measured, and when it next will be. That's done each time
// that the dots, or the holes if they're fewer, have changed by a quarter, or by 1/32 of the tile.
fn stage_around(usable: Int, at_first: Int, now: Int) -> (Int, Int) {
  var size = at_first
  loop {
    next = size - max(1, min((min(size, usable - size) + 3) / 4, (usable + 31) / 32))
    if next < now { return (size, next) }
    size = next
  }
}

// `held` is how many usable cells a box has on average, if it's around one of them.
data Window { area: F64, held: F64 }

fn window_of(mask: Mask, side: Int) -> Window {
  (width, height) = (min(side, mask.tile.width), min(side, mask.tile.height))
  var held = 0
  for index in mask.order {
    cell = mask.tile.cell_at(index)
    for across in 1 - width..width {
      for down in 1 - height..height {
        boxes_around_both = (width - across.abs()) * (height - down.abs())
        if not mask.tile.is_reserved(cell.x + across, cell.y + down) { held += boxes_around_both }
      }
    }
  }

  Window { area: F64(width * height), held: F64(held) / F64(width * height * mask.size()) }
}

// A dot has its share of the usable cells, or the area that holds 3/4 of that share if it's larger.
fn area_each(share: F64, windows: [Window]) -> F64 {
  wanted = 0.75 * share
  too_small = windows.count(window => window.held < wanted)
  if too_small == 0 { return share }
  (low, high) = (windows[too_small - 1], windows[too_small])
  max(share, low.area + (wanted - low.held) / (high.held - low.held) * (high.area - low.area))
}

fn spacing_of(mask: Mask, windows: [Window], dots: Int) -> F64 {
  area = area_each(F64(mask.size()) / F64(dots), windows)
  narrow_side = F64(min(mask.tile.width, mask.tile.height))
  if area.sqrt() > narrow_side { area / narrow_side } else { area.sqrt() }
}

// A tile whose shorter side is from 2 to 31 cells has a fine blur too, which counts three times.
fn weight_in_all_blurs(tile: Tile, radius: F64, index: Int, marked: [Bool]) -> Int {
  strength = if min(tile.width, tile.height) is 2..=31 { 3 } else { 0 }
  weight_to_all(tile, radius, index, marked) + strength * weight_to_all(tile, 0.6, index, marked)
}

// The cells that are in the running for a rank, and their number at their stage's start and end.
// `dots` is the first of those, or the number of other usable cells if they're fewer.
data Running { members: List<Size>, measured: Int, next: Int, dots: Int }

fn running_for(mask: Mask, rank: Int) -> Running {
  start = mask.size() / 10
  members = if rank < start { copy mask.order[..rank + 1] } else { copy mask.order[rank..] }
  at_first = if rank < start { start } else { mask.size() - start }
  (measured, next) = stage_around(mask.size(), at_first, members.size)
  Running { members, measured, next, dots: max(1, min(measured, mask.size() - measured)) }
}

// How crowded a cell that isn't thin is, apart from its jitter.
fn crowding(mask: Mask, running: Running, radius: F64, index: Int) -> Int {
  members = List.filled_by(mask.ranks.size, i => running.members.has(i))
  reserved = mask.ranks.map(entry => entry is none)
  share = F64(running.measured + running.next) / F64(2 * mask.size())
  from_reserved = share * F64(weight_in_all_blurs(mask.tile, radius, index, reserved))
  weight_in_all_blurs(mask.tile, radius, index, members)
    + (from_reserved.to_int() else panic("not finite"))
}

// How far a part would be over its share if a member left some other part, times the mask's size.
fn surplus(mask: Mask, running: Running, part: [Size]) -> Int {
  part.count(cell => running.members.has(cell)) * mask.size()
    - part.size * (running.members.size - 1)
}

// Each rank comes from the part with the largest surplus, and goes to its most crowded member. The
// thin parts and their crowding are each compared with a model in their own module's tests.
fn expect_the_method(tile: Tile, given_radius: F64, seed: Int) {
  var rng = random.new(seed), same_rng = random.new(seed)
  mask = rank_cells(tile, given_radius, edit rng)
  scatter = Scatter(Mask.in_reading_order(tile), given_radius, edit same_rng)
  kinds = kinds_of(tile)
  windows = List.filled_by(5, doublings => window_of(mask, 1 << doublings))
  for rank, index in mask.order {
    running = running_for(mask, rank)
    spacing = spacing_of(mask, windows, running.dots)
    is_thin =
      kinds.groups.any(group => F64(group.reach) <= 1.5 * spacing and group.cells.has(index))
    held = parts_of(kinds, mask.size() / running.dots, reach: 3.0 * spacing)
    rest = mask.order.filter(cell => not held.any(part => part.has(cell)))
    part = held.first_where(cells => cells.has(index)) else rest
    expect (held + [rest]).all(
      other => surplus(mask, running, other) <= surplus(mask, running, part)
    )

    rivals = running.members.filter(cell => part.has(cell))
    measured = if scatter.thin_cells is some(found) and is_thin {
      apart = spacing_of(mask, windows, running.measured)
      crowd = PathCrowd(tile, found.paths, running.members, running.dots, apart)
      rivals.map(cell => 256 * crowd.crowding(cell) + scatter.jitter[cell])
    } else {
      radius = max(given_radius, 0.4 * spacing)
      rivals.map(cell => crowding(mask, running, radius, cell) + scatter.jitter[cell])
    }

    expect measured[rivals.find(index) else panic("it is a member")] == measured.max()
  }
}

test "each rank goes to the tightest cluster or the largest gap" (layout: Layout, seed: u8) {
  expect_the_method(layout.tile(), each(1.0, 1.5, 2.0), seed)
}

test "beside a solid part, each rank goes to the tightest cluster or the largest gap of its part" (
  layout: Layout,
  seed: u8,
) {
  expect_the_method(layout.beside_solid(), 1.5, seed)
}

test "evening out spreads a solid block of dots over the tile" {
  var mask = Mask.in_reading_order(Tile(20, 1))
  even_out(without_jitter(mask.tile), edit mask, 4)
  dots = mask.order[..4].sorted()
  expect List.filled_by(4, i => (dots[(i + 1) % 4] - dots[i]).floor_mod(20)).all(gap => gap >= 4)
}
