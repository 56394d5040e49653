// Finds the usable cells that one blur for the whole tile would starve.
//
// The blur counts a reserved cell as an average one. So a cell with few usable ones around it
// always seems about average, and is never as good a gap as those among the dots of a solid area.
// Such cells are given their share in turns of their own. The code uses these words for that:
//
// - A cell is *thin* in a box around it if too much of that box is reserved.
// - A *group* is the cells that are thin in one size of box, and in no smaller one.
// - A *kind* is the cells of one group that look alike, wherever they are on the tile (kinds.stet).
//
// Groups and kinds depend on the tile alone. The others depend on how far apart a level's dots are:
//
// - A group is *thin* at a level if its box is small beside that distance. Its cells are then
//   measured along the paths (path_crowd.stet), and not by the blur.
// - A group is *held* if it's thin, or would be with dots twice as far apart.
// - A *part* is one kind of a held group, or several that would have too few dots alone
//   (parts.stet). It's thin if its group is.
// - A mask gives turns to each held part (quotas.stet), and a set just to the thin ones
//   (rations.stet). All other usable cells are *the rest*. A ledger says whose turn it is.

import ./boxes { box_area, count_around }
import ./tile { Tile }

// A box is sparse if under this share of its cells are usable. At 0.9, thick lines that are one
// cell apart may get under two thirds of their dots.
const thin_share = 0.95

// Boxes count if they reach up to this many times the distance between dots. So a thick line is
// solid in middle tones, and thin in light ones.
const reach_per_spacing = 1.5

// A layout isn't random if it's this many standard deviations from chance, for some size of box.
const most_deviations = 4.0

// A wholly usable 5 by 5 box is a solid area, even if it came by chance.
const solid_area = 25.0

// The cells that are thin in a box that reaches this far to each side, and in no smaller one.
pub data Group { reach: Size, cells: List<Size> }

// Whether the group is thin where dots are this far apart.
pub fn Group.is_thin_at(self, spacing: F64) -> Bool { F64(@reach) <= reach_per_spacing * spacing }

// The blur suits a group that's held and isn't thin. But a mask's dots keep off its rims, and a
// square is then mostly rim.
pub fn Group.is_held_at(self, spacing: F64) -> Bool { @is_thin_at(2.0 * spacing) }

// The groups for the reaches 1, 2, 4 and so on, apart from those that would have no cells. A tile
// has none if it looks random and has no solid area, since one blur suits it, and spaces dots
// better. Looking random isn't enough, since that can hide a small solid area and a hairline.
pub fn find_groups(tile: Tile) -> List<Group> {
  claim never panics
  claim terminates
  claim are_in(result, tile.usable.size)
  claim result.is_empty() or tile.usable.has(true)

  if not (tile.usable.has(true) and tile.usable.has(false)) { return [] }

  var groups = List<Group>(), is_left = copy tile.usable, one_blur_suits = true, reach = 1
  while 2 * reach + 1 < max(tile.width, tile.height) {
    decreases 2 * max(tile.width, tile.height) - reach

    survey = Survey(tile, 2 * reach + 1)
    one_blur_suits = one_blur_suits and survey.looks_random(tile) and not survey.has_solid_area()
    var cells = List<Size>()
    for index, edit is_unclaimed in is_left {
      if is_unclaimed and survey.is_thin(index) {
        is_unclaimed = false
        cells.push(index)
      }
    }

    if not cells.is_empty() { groups.push(Group { reach, cells }) }
    reach *= 2
  }

  if one_blur_suits { [] } else { groups }
}

// For boxes of one size, how many usable cells the one around each cell has, and how many wholly
// usable ones each cell is in. The extremes are those of the boxes around usable cells.
type Survey { area: F64, usable: List<F64>, solid_boxes: List<F64>, emptiest: F64, fullest: F64 }
  claim @solid_boxes.size == @usable.size

fn Survey.new(tile: Tile, side: Size) -> Survey {
  proved require side >= 1
  claim never panics
  claim result.usable.size == tile.usable.size

  area = box_area(tile, side)
  usable = count_around(tile, tile.usable, side)
  var emptiest = area, fullest = 0.0
  for index, count in usable {
    if not tile.usable[index] { continue }
    if count < emptiest { emptiest = count }
    if count > fullest { fullest = count }
  }

  solid_boxes = count_around(tile, usable.map(count => count == area), side)
  Survey { area, usable, solid_boxes, emptiest, fullest }
}

// A cell is thin if its box is sparse, unless all of the boxes are alike. But a cell that's
// anywhere in a wholly usable box isn't. So the rim of a solid area goes with the rest, and dots
// keep off it.
fn Survey.is_thin(self, index: Size) -> Bool {
  proved require index < @usable.size

  @usable[index] < thin_share * @area
    and @emptiest < thin_share * @fullest
    and @solid_boxes[index] == 0.0
}

fn Survey.has_solid_area(self) -> Bool { @area == solid_area and @fullest == @area }

// Whether the usable cells have about as many usable neighbors as they would in random places.
fn Survey.looks_random(self, tile: Tile) -> Bool {
  proved require @usable.size == tile.usable.size
  claim never panics

  var usable = 0.0, neighbors = 0.0
  for index, count in @usable {
    if not tile.usable[index] { continue }
    usable += 1.0
    neighbors += count - 1.0
  }

  cells = F64(tile.usable.size)
  by_chance = usable * (@area - 1.0) * (usable - 1.0) / (cells - 1.0)
  density = usable / cells
  deviation = density * (1.0 - density) * (2.0 * (@area - 1.0) * cells).sqrt()
  (neighbors - by_chance).abs() <= most_deviations * deviation
}

// Whether these could be the groups of a tile of this size.
pub spec fn are_in(groups: [Group], size: Int) -> Bool {
  every group in groups {
    1 <= group.reach <= size and group.cells.size >= 1 and every cell in group.cells { cell < size }
  }
}
