# Notes

## Open questions about the spec
- **What is a reserved cell?** It's taken to be a cell that stays off: it has no rank, no pattern or
  ink takes it, and a coverage is a share of the other cells. The other reading, a dot that's always
  on, isn't offered.
- **What is the blur radius?** It's taken to be the standard deviation of a Gaussian blur, in cells,
  as in Ulichney's paper on the method.
- **In what form do the random numbers come?** The caller passes a `random.Rng`.

## Rules that must always hold
1. Every usable cell gets a different rank, no rank is skipped, and a reserved cell gets none.
2. If I ask for a number of cells, exactly that many are on, and none of them is reserved.
3. A larger request keeps every cell of a smaller one.
4. Inks that share a tile never take the same cell, and each gets the amount that I asked for.
5. Every fill level is evenly scattered, without clumps or stripes, and also where tiles meet.
6. The same tile, radius and random numbers give me the same mask.
