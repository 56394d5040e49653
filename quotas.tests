import random
import ./blur { Blur }
import ./paths { Paths }
import ./plain { Layout, kinds_of, parts_of, usable_indexes }

test "parts keep to their share, and each gives up its tightest member" (layout: Layout, seed: u8) {
  tile = layout.beside_solid()
  kinds = kinds_of(tile)
  if kinds.groups.is_empty() { return }

  var rng = random.new(seed)
  usable = usable_indexes(tile)
  paths = Paths(tile, usable, edit rng)
  dots_at_first = each(5, usable.size)
  parts = parts_of(kinds, usable.size / dots_at_first)
  jitter = rng.bytes(tile.usable.size)
  is_thin = each(false, true)
  held = parts.map(cells => Part { cells, is_thin })
  var crowd = Crowd([Blur(tile, 1.5)], tile.usable, jitter.map(amount => Int(amount)))
  along_paths = PathCrowd(tile, paths, usable, dots_at_first, 2.0)
  var quotas = Quotas(held, crowd, along_paths, jitter)
  var members = copy usable
  while not members.is_empty() {
    afresh = PathCrowd(tile, paths, members, dots_at_first, 2.0)
    chosen = quotas.next_cell(crowd)
    if chosen is some(member) {
      part = parts.first_where(found => found.has(member)) else panic("it has no quota")
      rivals = members.filter(cell => part.has(cell))
      measured = rivals.map(cell => {
        if is_thin { 256 * afresh.crowding(cell) + jitter[cell] } else { crowd.tightness(cell) }
      })

      expect measured[rivals.find(member) else panic("it isn't a member")] == measured.max()
    }

    leaving = chosen
      else members.first_where(cell => parts.all(part => not part.has(cell)))
      else panic("only thin cells are left")
    quotas.remove(leaving)
    crowd.remove(leaving)
    members.retain(cell => cell != leaving)
    for part in parts {
      share = F64(part.size * members.size) / F64(usable.size)
      expect (F64(members.count(cell => part.has(cell))) - share).abs() < 1.0
    }
  }
}
