// Finds the usable cells that one blur for the whole tile would starve.
//
// The blur counts a reserved cell as an average one. So a cell with few usable ones around it
// always seems about average, and is never as good a gap as those among the dots of a solid area.

import ./boxes { box_area, count_around }
import ./tile { Tile }

// A cell is thin if the box around it has under this share of the fullest box's usable cells. At
// 0.8, some lines that are three cells thick and one apart get only 0.7 of their dots.
const thin_share = 0.85

// Boxes count if they reach up to this many times the distance between dots. So a thick line is
// solid in middle tones, and thin in light ones.
const reach_per_spacing = 1.5

// The cells that are thin in a box that reaches this far to each side, and in no smaller one.
pub type Group { pub readonly reach: Size, pub readonly cells: List<Size> }
  claim @cells.size >= 1

// The groups for the reaches 1, 2, 4 and so on, apart from those that would have no cells.
pub fn find_groups(tile: Tile) -> List<Group> {
  claim never panics
  claim terminates
  claim are_in(result, tile.usable.size)

  if not tile.usable.has(false) { return [] }

  var groups = List<Group>(), is_left = copy tile.usable, reach = 1
  while 2 * reach + 1 < max(tile.width, tile.height) {
    decreases 2 * max(tile.width, tile.height) - reach

    var cells = List<Size>()
    for index, is_thin in thin_in_box(tile, 2 * reach + 1) {
      if is_thin and is_left[index] {
        is_left[index] = false
        cells.push(index)
      }
    }

    if not cells.is_empty() { groups.push(Group { reach, cells }) }
    reach *= 2
  }

  groups
}

// A cell that's anywhere in a wholly usable box isn't thin. So the rim of a solid area goes with
// the rest of that area, and dots keep off it.
fn thin_in_box(tile: Tile, side: Size) -> List<Bool> {
  proved require side >= 1
  claim never panics
  claim result.size == tile.usable.size

  usable = count_around(tile, tile.usable, side)
  var fullest = 0.0
  for index, count in usable {
    if tile.usable[index] and count > fullest { fullest = count }
  }

  area = box_area(tile, side)
  solid_boxes = count_around(tile, usable.map(count => count == area), side)
  List.filled_by(usable.size, i => usable[i] < thin_share * fullest and solid_boxes[i] == 0.0)
}

// The groups that are thin where dots are this far apart.
pub fn thin_at(groups: [Group], spacing: F64) -> [Group] {
  claim result.size <= groups.size and result == groups[..result.size]

  groups[..groups.count(group => F64(group.reach) <= reach_per_spacing * spacing)]
}

// Whether the groups' cells are those of a tile of this size.
pub spec fn are_in(groups: [Group], size: Int) -> Bool {
  every group in groups {
    every cell in group.cells { cell < size }
  }
}
