// Why each ink gets exactly its count of ranks, and which of them can't move.

part of allotment

// Whether an ink has a rank.
pub spec fn Allotment.gives(self, ink: Int, rank: Int) -> Bool {
  if @is_kept(rank) { return ink == rank % @counts.size }
  @borrowed_before(ink) <= @spare_ranks_from(rank + 1) < @borrowed_before(ink + 1)
}

spec fn Allotment.count_of(self, ink: Int) -> Int { @counts.get(ink) else 0 }

spec fn Allotment.kept(self, ink: Int) -> Int { min(@count_of(ink), @size / @counts.size) }

// Whether the ink that a rank is dealt to keeps it.
spec fn Allotment.is_kept(self, rank: Int) -> Bool {
  rank / @counts.size < @kept(rank % @counts.size)
}

// How many of the ranks from this one up an ink keeps.
spec fn Allotment.own_from(self, rank: Int, ink: Int) -> Int {
  max(0, @kept(ink) - rank / @counts.size - if ink < rank % @counts.size { 1 } else { 0 })
}

// The same, for the first few inks together.
spec fn Allotment.kept_from(self, rank: Int, inks: Int) -> Int {
  claim result >= 0

  if inks <= 0 { 0 } else { @kept_from(rank, inks - 1) + @own_from(rank, inks - 1) }
}

spec fn Allotment.spare_ranks_from(self, rank: Int) -> Int {
  @size - rank - @kept_from(rank, @counts.size)
}

// How many ranks the inks before this one borrow.
spec fn Allotment.borrowed_before(self, ink: Int) -> Int {
  claim result >= 0
  claim every earlier in 0..ink { @borrowed_before(earlier) <= result }

  if ink <= 0 {
    0
  } else {
    @borrowed_before(ink - 1) + @count_of(ink - 1) - @kept(ink - 1)
  }
}

proof fn one_rank_for_all(allotment: Allotment, rank: Int, inks: Int) {
  require rank >= 0, inks <= allotment.counts.size
  claim allotment.kept_from(rank, inks)
    == allotment.kept_from(rank + 1, inks)
      + if rank % allotment.counts.size < inks and allotment.is_kept(rank) { 1 } else { 0 }

  if inks > 0 { one_rank_for_all(allotment, rank, inks - 1) }
}

proof fn spare_is_not_negative(allotment: Allotment, rank: Int) {
  require 0 <= rank <= allotment.size
  claim allotment.spare_ranks_from(rank) >= 0
  decreases allotment.size - rank

  if rank < allotment.size {
    spare_is_not_negative(allotment, rank + 1)
    one_rank_for_all(allotment, rank, allotment.counts.size)
  }
}

// Of the ranks from this one up, an ink has those that it keeps, and as much of its run of spare
// ones as they reach.
proof fn count_from(allotment: Allotment, owners: [Size?], ink: Int, rank: Int) {
  spec run_start = allotment.borrowed_before(ink)
  spec run_end = allotment.borrowed_before(ink + 1)

  require allotment.is_listed(owners, ink), 0 <= rank <= allotment.size

  claim owners[rank..].count(owner => owner == ink)
    == allotment.own_from(rank, ink)
      + max(0, min(allotment.spare_ranks_from(rank), run_end) - run_start)

  decreases allotment.size - rank

  if rank < allotment.size {
    count_from(allotment, owners, ink, rank + 1)
    one_rank_for_all(allotment, rank, allotment.counts.size)
  }
}

// Whether `owners` names this ink for just the ranks that it has.
spec fn Allotment.is_listed(self, owners: [Size?], ink: Int) -> Bool {
  0 <= ink < @counts.size
    and owners.size == @size
    and every rank, owner in owners { (owner == ink) == @gives(ink, rank) }
}

proof fn kept_or_borrowed(allotment: Allotment, inks: Int) {
  require 0 <= inks <= allotment.counts.size
  claim allotment.kept_from(0, inks) + allotment.borrowed_before(inks)
    == allotment.counts[..inks].sum()

  if inks > 0 { kept_or_borrowed(allotment, inks - 1) }
}

proof fn each_gets_its_count(allotment: Allotment, owners: [Size?], ink: Int) {
  require allotment.is_listed(owners, ink)
  claim owners.count(owner => owner == ink) == allotment.counts[ink]

  count_from(allotment, owners, ink, 0)
  kept_or_borrowed(allotment, allotment.counts.size)
}

pub proof fn full_counts_give_every_rank(allotment: Allotment, rank: Size) {
  require rank < allotment.size, allotment.counts.sum() == allotment.size
  claim allotment.ink_with(rank) is not none

  if not allotment.is_kept(rank) {
    kept_or_borrowed(allotment, allotment.counts.size)
    spare_only_falls(allotment, rank)
    spare_is_not_negative(allotment, rank + 1)
    some_run_has_it(allotment, rank, allotment.counts.size)
  }
}

proof fn spare_only_falls(allotment: Allotment, rank: Int) {
  require rank >= 0
  claim allotment.spare_ranks_from(rank) <= allotment.spare_ranks_from(0)

  if rank > 0 {
    spare_only_falls(allotment, rank - 1)
    one_rank_for_all(allotment, rank - 1, allotment.counts.size)
  }
}

// There's no gap between the inks' runs of spare ranks.
proof fn some_run_has_it(allotment: Allotment, rank: Size, inks: Int) {
  require rank < allotment.size, not allotment.is_kept(rank), 0 <= inks <= allotment.counts.size
  require 0 <= allotment.spare_ranks_from(rank + 1) < allotment.borrowed_before(inks)
  claim allotment.ink_with(rank) is not none

  if allotment.spare_ranks_from(rank + 1) < allotment.borrowed_before(inks - 1) {
    some_run_has_it(allotment, rank, inks - 1)
  }
}

// Up to the fair share, an ink has the first of the ranks that are dealt to it, and no others.
pub proof fn own_ranks_come_first(allotment: Allotment, ink: Int, rank: Int) {
  spec inks = allotment.counts.size
  spec fair_share = allotment.size / inks

  require 0 <= ink < inks, 0 <= rank < allotment.size

  spec is_own = rank % inks == ink and rank / inks < min(allotment.counts[ink], fair_share)
  claim if is_own { allotment.gives(ink, rank) }
  claim if allotment.counts[ink] <= fair_share { allotment.gives(ink, rank) == is_own }
}

// Once an ink is borrowing, raising its count only lengthens its run.
pub proof fn raising_keeps_ranks(before: Allotment, after: Allotment, ink: Int, rank: Int) {
  require 0 <= ink < before.counts.size, 0 <= rank < before.size, is_raised(before, after, ink)
  claim if before.gives(ink, rank) { after.gives(ink, rank) }

  if before.counts[ink] > before.size / before.counts.size {
    the_rest_is_the_same(before, after, ink, rank + 1, before.counts.size)
  }
}

pub spec fn is_raised(before: Allotment, after: Allotment, ink: Int) -> Bool {
  after.size == before.size
    and after.counts.size == before.counts.size
    and every other, count in before.counts {
      if other == ink { after.counts[other] >= count } else { after.counts[other] == count }
    }
}

proof fn the_rest_is_the_same(before: Allotment, after: Allotment, ink: Int, rank: Int, inks: Int) {
  require 0 <= ink < before.counts.size, inks <= before.counts.size, is_raised(before, after, ink)
  require before.counts[ink] > before.size / before.counts.size
  claim after.kept_from(rank, inks) == before.kept_from(rank, inks)
  claim if inks <= ink { after.borrowed_before(inks) == before.borrowed_before(inks) }

  if inks > 0 { the_rest_is_the_same(before, after, ink, rank, inks - 1) }
}
