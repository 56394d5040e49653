import random
import ./paths { Paths }
import ./plain { Layout, usable_cells }
import ./thin { find_groups }

test "groups keep to their share, and each gives up its tightest member" (
  layout: Layout,
  seed: u8,
) {
  tile = layout.beside_solid()
  groups = find_groups(tile)
  if groups.is_empty() { return }

  var rng = random.new(seed)
  usable = usable_cells(tile)
  paths = Paths(tile, usable, edit rng)
  jitter = rng.bytes(tile.usable.size)
  var quotas = Quotas(groups, PathCrowd(tile, paths, usable, 5, 2.0), tile.usable, jitter)
  var members = copy usable
  while not members.is_empty() {
    afresh = PathCrowd(tile, paths, members, 5, 2.0)
    chosen = quotas.take_turn()
    if chosen is some(thin) {
      group = groups.first_where(found => found.cells.has(thin)) else panic("it isn't thin")
      rivals = members.filter(cell => group.cells.has(cell))
      expect rivals.max_by(cell => (afresh.crowding(cell), jitter[cell])) == thin
    }

    leaving = chosen
      else members.first_where(cell => groups.all(group => not group.cells.has(cell)))
      else panic("only thin cells are left")
    quotas.remove(leaving)
    members.retain(cell => cell != leaving)
    for group in groups {
      share = F64(group.cells.size * members.size) / F64(usable.size)
      expect (F64(members.count(cell => group.cells.has(cell))) - share).abs() < 1.0
    }
  }
}
