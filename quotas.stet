// Keeps each thin or nearly thin part to its share of a crowd, as the crowd's members are taken
// away. A thin part's members are measured along the paths, and the others' by the crowd's blur.

import ./crowd { Crowd, max_tightness }
import ./ledger { Ledger }
import ./parts { Part, are_parts_of }
import ./path_crowd { PathCrowd }
import ./peaks { Peaks }

pub type Quotas {
  pub readonly members: List<Bool>,
  crowd: PathCrowd,
  jitter: [u8],
  ledger: Ledger,
  quotas: List<Quota>,
}
  claim @crowd.paths.cells == @members.size and @jitter.size == @members.size
  claim @ledger.size() == @quotas.size
  claim every quota in @quotas {
    every cell in quota.cells { cell < @members.size }
  }

// `crowding` has each of a part's cells' when it was last measured.
type Quota { cells: [Size], is_thin: Bool, crowding: Peaks }
  claim @crowding.values().size == @cells.size
  claim every value in @crowding.values() { 0 <= value <= max_tightness }

// `is_member` marks the members of `blurred` and of `crowd`.
pub fn Quotas.new(
  take parts: List<Part>,
  blurred: Crowd,
  take crowd: PathCrowd,
  take is_member: List<Bool>,
  jitter: [u8],
) -> Quotas {
  from parts, crowd, jitter
  proved require crowd.paths.cells == is_member.size and jitter.size == is_member.size
  proved require are_parts_of(parts, is_member.size) and blurred.members.size == is_member.size
  claim never panics
  claim result.members == old is_member

  ledger = Ledger(parts, crowd, :leaves)
  var quotas = List<Quota>()
  for Part { cells, is_thin } in parts {
    crowding =
      Peaks(cells.map(cell => crowding_of(cell, is_thin, blurred, crowd, is_member, jitter)))
    quotas.push(Quota { cells, is_thin, crowding })
  }

  Quotas { members: is_member, crowd, jitter, ledger, quotas }
}

// Returns the tightest member of the part whose turn it is, or none if it's the turn of the rest.
pub fn Quotas.next_cell(edit self, blurred: Crowd) -> Size? {
  proved require blurred.members.size == @members.size
  claim never panics
  claim @members == old @members
  claim if result is some(cell) { @members.get(cell) == true }

  at = try @ledger.take_turn()
  @quotas[at].tightest(blurred, @crowd, @members, @jitter)
}

pub fn Quotas.remove(edit self, member: Size) {
  proved require member < @members.size
  claim never panics
  claim @members == (old @members).with_item_at(member, false)

  @members[member] = false
  @crowd.mark(member, false)
}

// Crowding only falls as members leave. So a cell needn't be measured again until it seems to be
// the tightest, and if it hasn't fallen by then, it is.
fn Quota.tightest(
  edit self,
  blurred: Crowd,
  crowd: PathCrowd,
  is_member: [Bool],
  jitter: [u8],
) -> Size? {
  proved require crowd.paths.cells == is_member.size and jitter.size == is_member.size
  proved require blurred.members.size == is_member.size
  proved require every cell in @cells { cell < is_member.size }
  claim never panics
  claim @cells == old @cells
  claim if result is some(cell) { is_member.get(cell) == true }

  loop {
    decreases @crowding.values().sum()

    at = @crowding.highest()
    now = crowding_of(@cells[at], @is_thin, blurred, crowd, is_member, jitter)
    fall = @crowding.value(at) - now
    if fall <= 0 {
      return if now > 0 { @cells[at] } else { none }
    }

    @crowding.add(at, [fall], -1)
  }
}

// It's 0 for a cell that isn't a member. The jitter only settles ties.
fn crowding_of(
  cell: Size,
  is_thin: Bool,
  blurred: Crowd,
  crowd: PathCrowd,
  is_member: [Bool],
  jitter: [u8],
) -> Int {
  proved require crowd.paths.cells == is_member.size and jitter.size == is_member.size
  proved require blurred.members.size == is_member.size and cell < is_member.size
  claim never panics
  claim 0 <= result <= max_tightness and (is_member[cell] or result == 0)

  if not is_member[cell] { return 0 }
  if is_thin { 256 * crowd.crowding(cell) + jitter[cell] } else { blurred.tightness(cell) }
}
