import random
import ./paths { Paths }
import ./plain { Layout, kinds_of, parts_of, usable_indexes }

test "parts keep to their share of an ink's dots, and only give free cells" (
  layout: Layout,
  seed: u8,
) {
  tile = layout.beside_solid()
  kinds = kinds_of(tile)
  if kinds.groups.is_empty() { return }

  var rng = random.new(seed)
  usable = usable_indexes(tile)
  paths = Paths(tile, usable, edit rng)
  dots_at_first = each(5, usable.size)
  parts = parts_of(kinds, usable.size / dots_at_first)
  var is_own = List.filled(tile.usable.size, false), is_free = copy tile.usable
  thin = parts.map(cells => Part { cells, is_thin: true })
  var rations = Rations(thin, kinds, PathCrowd(tile, paths, [], dots_at_first, 2.0), is_free)
  for dots in 1..=usable.size {
    dot = rations.next_cell(is_free, edit rng)
      else usable.first_where(cell => is_free[cell] and parts.all(part => not part.has(cell)))
      else panic("only thin cells are left")
    expect is_free[dot]
    rations.add(dot)
    is_own[dot] = true
    is_free[dot] = false
    for part in parts {
      share = F64(part.size * dots) / F64(usable.size)
      expect (F64(part.count(cell => is_own[cell])) - share).abs() < 1.0
    }
  }
}
