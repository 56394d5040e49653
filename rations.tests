import random
import ./paths { Paths }
import ./plain { Layout, usable_cells }
import ./thin { find_groups }

test "groups keep to their share of an ink's dots, and only give free cells" (
  layout: Layout,
  seed: u8,
) {
  tile = layout.beside_solid()
  groups = find_groups(tile)
  if groups.is_empty() { return }

  var rng = random.new(seed)
  usable = usable_cells(tile)
  paths = Paths(tile, usable, edit rng)
  var is_own = List.filled(tile.usable.size, false), is_free = copy tile.usable
  var rations = Rations(groups, PathCrowd(tile, paths, [], 5, 2.0), is_own, is_free)
  for dots in 1..=usable.size {
    dot = rations.take_turn(is_free, edit rng)
      else usable.first_where(
        cell => is_free[cell] and groups.all(group => not group.cells.has(cell))
      )
      else panic("only thin cells are left")
    expect is_free[dot]
    rations.add(dot)
    is_own[dot] = true
    is_free[dot] = false
    for group in groups {
      share = F64(group.cells.size * dots) / F64(usable.size)
      expect (F64(group.cells.count(cell => is_own[cell])) - share).abs() < 1.0
    }
  }
}
