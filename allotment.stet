// Says which ink of a set has each rank, for one list of counts.
//
// The ranks are dealt to the inks in turn, like cards, and each ink keeps the lowest of its own, up
// to its fair share. The rest are spare. An ink that needs more borrows a run of the spare ones,
// from the highest down, since those are the last that their own inks would want.

part proofs/allotment

import ./problem { Problem }
import ./tile { max_cells }

pub type InkCount = Int where 2 <= it <= 8

// `size` is the number of ranks.
pub type Allotment { pub readonly counts: [Int], pub readonly size: Size }
  claim 2 <= @counts.size <= 8 and @size <= max_cells
  claim can_fit(@counts, @size)

pub fn Allotment.new(counts: [Int], inks: InkCount, size: Size) -> Allotment fails Problem {
  proved require size <= max_cells
  claim succeeds == (counts.size == inks and can_fit(counts, size))
  claim if succeeds { result.counts == counts and result.size == size }

  if counts.size != inks { fail :not_one_for_each_ink(counts.size, inks) }
  var left: Int = size
  for count in counts {
    if not (0 <= count <= left) { fail :bad_count(count, left) }
    left -= count
  }

  Allotment { counts, size }
}

// The work depends on the number of inks alone.
pub fn Allotment.ink_with(self, rank: Size) -> Size? {
  proved require rank < @size
  claim never panics
  claim if result is some(ink) { ink < @counts.size }
  claim every ink in 0..@counts.size { (result == ink) == @gives(ink, rank) }

  dealt_to = rank % @counts.size
  if rank / @counts.size < @kept_by(dealt_to) { return dealt_to }

  var spare_above = @spare_from(rank + 1)
  proof spare_is_not_negative(self, rank + 1)
  for ink, count in @counts {
    invariant 0 <= spare_above == @spare_ranks_from(rank + 1) - @borrowed_before(ink)

    borrowed = count - @kept_by(ink)
    if spare_above < borrowed { return ink }
    spare_above -= borrowed
  }

  none
}

pub fn Allotment.ink_of_each_rank(self) -> List<Size?> {
  claim result.size == @size
  claim every rank, owner in result { owner == @ink_with(rank) }
  claim every ink, count in @counts { result.count(owner => owner == ink) == count }

  owners = List.filled_by(@size, rank => @ink_with(rank))
  prove every ink, count in @counts { owners.count(owner => owner == ink) == count } by {
    each_gets_its_count(self, owners, ink)
  }

  owners
}

// How many of its own ranks an ink uses.
fn Allotment.kept_by(self, ink: Size) -> Int {
  proved require ink < @counts.size

  min(@counts[ink], @size / @counts.size)
}

// How many of the ranks from this one up are spare.
fn Allotment.spare_from(self, rank: Size) -> Int {
  proved require rank <= @size
  claim never panics
  claim result == @spare_ranks_from(rank)

  (rounds, next) = (rank / @counts.size, rank % @counts.size)
  var spare = @size - rank
  for ink in 0..@counts.size {
    invariant spare == @size - rank - @kept_from(rank, ink) and spare >= -ink * @size

    dealt_below = if ink < next { rounds + 1 } else { rounds }
    spare -= max(0, @kept_by(ink) - dealt_below)
  }

  spare
}

// Whether no count is negative, and there are enough cells for them all.
pub spec fn can_fit(counts: [Int], size: Int) -> Bool {
  counts.all(count => count >= 0) and counts.sum() <= size
}
