// Divides the groups that are held at one level into parts, each of which gets its share of dots.

import ./bounds { lead_over, max_crowding }
import ./kinds { Kinds }

// A part needs over this many dots to have its own share. With fewer, rounding each part's count
// would do more harm than mixing its kinds does.
const least_dots = 2

pub data Part { cells: [Size], is_thin: Bool }

// The parts of the groups that are held where dots are this far apart, and there's one for this
// many usable cells.
pub fn held_parts(kinds: Kinds, spacing: F64, cells_per_dot: Size) -> List<Part> {
  claim never panics
  claim are_parts_of(result, kinds.cells())

  var parts = List<Part>()
  for group in kinds.groups {
    if not group.is_held_at(spacing) { continue }
    for cells in divide(group.cells, kinds, cells_per_dot) {
      parts.push(Part { cells, is_thin: group.is_thin_at(spacing) })
    }
  }

  parts
}

// Divides one group's cells. Each part is a kind, or a run of kinds that would have too few dots
// alone.
pub fn divide(cells: [Size], kinds: Kinds, cells_per_dot: Size) -> List<[Size]> {
  from cells
  proved require cells.size >= 1 and every cell in cells { cell < kinds.cells() }
  claim never panics
  claim every part in result {
    part.size >= 1 and every cell in part { cells.has(cell) }
  }

  var parts = List<[Size]>(), start = 0, end = 0
  while end < cells.size {
    decreases cells.size - end

    end = kinds.end_of_kind(cells, end)
    if min(end - start, cells.size - end) > least_dots * cells_per_dot {
      parts.push(cells[start..end])
      start = end
    }
  }

  parts.push(cells[start..])
  parts
}

// Keeps a search for the highest score off the parts' cells, which have turns of their own, for as
// long as any of the rest are left. No score may be over `most`.
pub fn set_aside(parts: [Part], edit scores: [Int], most: Int) {
  proved require are_parts_of(parts, scores.size) and 0 <= most <= max_crowding
  proved require every score in scores { 0 <= score <= most }
  claim never panics
  claim every cell, score in old scores { score <= scores[cell] <= score + lead_over(most) }

  if parts.is_empty() { return }
  for cell, is_in_part in mark_cells(parts, scores.size) {
    scores[cell] += if is_in_part { 0 } else { lead_over(most) }
  }
}

// Returns, for each cell of a tile of this size, whether it's in one of the parts.
pub fn mark_cells(parts: [Part], size: Size) -> List<Bool> {
  proved require are_parts_of(parts, size)
  claim never panics
  claim result.size == size

  var is_in_part = List.filled(size, false)
  for part in parts {
    for cell in part.cells { is_in_part[cell] = true }
  }

  is_in_part
}

// Whether each part has some cells, which are those of a tile of this size.
pub spec fn are_parts_of(parts: [Part], size: Int) -> Bool {
  every part in parts {
    part.cells.size >= 1 and every cell in part.cells { cell < size }
  }
}
