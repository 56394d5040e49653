# Notes

## Open questions about the spec
- **What is a reserved cell?** It's taken to be a cell that stays off: it has no rank, no pattern or
  ink takes it, and a coverage is a share of the other cells. The other reading, a dot that's always
  on, isn't offered.
- **What is the blur radius?** It's taken to be the standard deviation of a Gaussian blur, in cells,
  as in Ulichney's paper on the method.
- **In what form do the random numbers come?** The caller passes a `random.Rng`.

## Rules that must always hold
1. Every usable cell gets a different rank, no rank is skipped, and a reserved cell gets none.
2. If I ask for a number of cells, exactly that many are on, and none of them is reserved.
3. A larger request keeps every cell of a smaller one.
4. Inks that share a tile never take the same cell, and each gets the amount that I asked for.
5. Every fill level is evenly scattered, without clumps or stripes, and also where tiles meet.
6. The same tile, radius and random numbers give me the same mask.

## Other rules
- A tile has from 1 to 2^32 cells, since the blur's sums have to fit in an Int. All of them may be
  reserved, which gives a mask of size 0.
- A reserved cell has to be given inside the tile, though lookups wrap. It may be given twice.
- Any finite radius above 0 is accepted. The blur is never narrower than 0.4 of the distance between
  dots, or between holes if they're fewer, so all radii below about 0.55 act alike.
- Reserved cells count as average ones in the blur. Sparse dots keep about half their spacing from
  the edge of a reserved area.
- A coverage that falls halfway between two counts takes the larger.
- Inks' coverages may add up to 1e-9 over 1, to allow for floating point. Their running total is
  what's rounded, so coverages that add up to 1 leave no usable cell blank.
- Changing one ink's amount moves the cells of the inks after it.
- An empty or a full pattern has a clumping score of 0.
