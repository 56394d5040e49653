// Keeps each held part to its share of a crowd, as the crowd's members are taken away.

import ./bounds { max_tightness }
import ./crowd { Crowd }
import ./ledger { Ledger }
import ./parts { Part, are_parts_of }
import ./path_crowd { PathCrowd }
import ./peaks { Peaks }

pub type Quotas { gauge: Gauge, ledger: Ledger, quotas: List<Quota> }
  claim @ledger.size() == @quotas.size
  claim every quota in @quotas {
    every cell in quota.part.cells { cell < @gauge.jitter.size }
  }

// The number of cells in the tile.
pub spec fn Quotas.cells(self) -> Int { @gauge.jitter.size }

// `along_paths` has the same members as the crowd.
pub fn Quotas.new(
  take parts: List<Part>,
  crowd: Crowd,
  take along_paths: PathCrowd,
  jitter: [u8],
) -> Quotas {
  from parts, along_paths, jitter
  proved require crowd.members.size == jitter.size and along_paths.paths.cells == jitter.size
  proved require are_parts_of(parts, jitter.size)
  claim never panics
  claim result.cells() == crowd.members.size

  ledger = Ledger(parts, along_paths, :leaves)
  gauge = Gauge { along_paths, jitter }
  var quotas = List<Quota>()
  for part in parts {
    tightness = Peaks(part.cells.map(cell => gauge.tightness(crowd, part, cell)))
    quotas.push(Quota { part, tightness })
  }

  Quotas { gauge, ledger, quotas }
}

// Returns the tightest member of the part whose turn it is, or none if it's the turn of the rest.
pub fn Quotas.next_cell(edit self, crowd: Crowd) -> Size? {
  proved require crowd.members.size == @cells()
  claim never panics
  claim @cells() == crowd.members.size
  claim if result is some(cell) { crowd.has(cell) }

  at = try @ledger.take_turn()
  @quotas[at].tightest(crowd, @gauge)
}

pub fn Quotas.remove(edit self, member: Size) {
  proved require member < @cells()
  claim never panics
  claim @cells() == (old self).cells()

  @gauge.along_paths.mark(member, false)
}

// `tightness` has a number for each of the part's cells, from when that cell was last measured.
type Quota { part: Part, tightness: Peaks }
  claim @tightness.values().size == @part.cells.size
  claim every value in @tightness.values() { 0 <= value <= max_tightness }

// Tightness only falls as members leave. So a cell needn't be measured again until it seems to be
// the tightest, and if it hasn't fallen by then, it is.
fn Quota.tightest(edit self, crowd: Crowd, gauge: Gauge) -> Size? {
  proved require crowd.members.size == gauge.jitter.size
  proved require every cell in @part.cells { cell < crowd.members.size }
  claim never panics
  claim @part.cells == old @part.cells
  claim if result is some(cell) { crowd.has(cell) }

  loop {
    decreases @tightness.values().sum()

    at = @tightness.highest()
    now = gauge.tightness(crowd, @part, @part.cells[at])
    fall = @tightness.value(at) - now
    if fall <= 0 {
      return if now > 0 { @part.cells[at] } else { none }
    }

    @tightness.add(at, [fall], -1)
  }
}

// Measures a thin part's members along the paths, and any other's by the crowd's own blur.
type Gauge { along_paths: PathCrowd, jitter: [u8] }
  claim @along_paths.paths.cells == @jitter.size

// It's 0 for a cell that isn't a member. The jitter is a byte, so it only settles ties.
fn Gauge.tightness(self, crowd: Crowd, part: Part, cell: Size) -> Int {
  proved require crowd.members.size == @jitter.size and cell < @jitter.size
  claim never panics
  claim 0 <= result <= max_tightness and (crowd.has(cell) or result == 0)

  if not crowd.is_member(cell) { return 0 }
  if part.is_thin {
    256 * @along_paths.crowding(cell) + @jitter[cell]
  } else {
    crowd.tightness(cell)
  }
}
