import random
import ./paths { Paths }
import ./plain { Layout, parts_of, usable_cells }
import ./thin { find_groups }

test "parts keep to their share, and each gives up its tightest member" (layout: Layout, seed: u8) {
  tile = layout.beside_solid()
  groups = find_groups(tile)
  if groups.is_empty() { return }

  var rng = random.new(seed)
  usable = usable_cells(tile)
  paths = Paths(tile, usable, edit rng)
  dots_at_first = each(5, usable.size)
  parts = parts_of(groups, usable.size / dots_at_first)
  jitter = rng.bytes(tile.usable.size)
  var quotas =
    Quotas(groups, PathCrowd(tile, paths, usable, dots_at_first, 2.0), tile.usable, jitter)
  var members = copy usable
  while not members.is_empty() {
    afresh = PathCrowd(tile, paths, members, dots_at_first, 2.0)
    chosen = quotas.take_turn()
    if chosen is some(thin) {
      part = parts.first_where(found => found.has(thin)) else panic("it isn't thin")
      rivals = members.filter(cell => part.has(cell))
      expect rivals.max_by(cell => (afresh.crowding(cell), jitter[cell])) == thin
    }

    leaving = chosen
      else members.first_where(cell => parts.all(part => not part.has(cell)))
      else panic("only thin cells are left")
    quotas.remove(leaving)
    members.retain(cell => cell != leaving)
    for part in parts {
      share = F64(part.size * members.size) / F64(usable.size)
      expect (F64(members.count(cell => part.has(cell))) - share).abs() < 1.0
    }
  }
}
