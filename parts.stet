// Divides the groups that are held at one level into parts, each of which gets its share of dots.

import ./thin { Group, are_in }

// A part needs over this many dots to have its own share. With fewer, rounding each part's count
// would do more harm than mixing its kinds does.
const least_dots = 2

pub data Part { cells: [Size], is_thin: Bool }

// The parts of the groups that are held where dots are this far apart, and there's one for this
// many usable cells.
pub fn held_parts(groups: [Group], spacing: F64, cells_per_dot: Size) -> List<Part> {
  claim never panics

  var parts = List<Part>()
  for group in groups {
    if not group.is_held_at(spacing) { continue }
    for cells in divide(group, cells_per_dot) {
      parts.push(Part { cells, is_thin: group.is_thin_at(spacing) })
    }
  }

  parts
}

// The cells of each of a group's parts. Each is a kind, or a run of kinds that would have too few
// dots alone.
pub fn divide(group: Group, cells_per_dot: Size) -> List<[Size]> {
  claim never panics
  claim every part in result {
    part.size >= 1 and every cell in part { group.cells.has(cell) }
  }

  var parts = List<[Size]>(), start = 0
  for next in group.kind_starts {
    if min(next - start, group.cells.size - next) > least_dots * cells_per_dot {
      parts.push(group.cells[start..next])
      start = next
    }
  }

  parts.push(group.cells[start..])
  parts
}

// Whether each part has some cells, which are those of a tile of this size.
pub spec fn are_parts_of(parts: [Part], size: Int) -> Bool {
  every part in parts {
    part.cells.size >= 1 and every cell in part.cells { cell < size }
  }
}
