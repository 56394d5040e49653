# Notes

## Open questions about the spec
- Do two touching dots count as a clump? On tiles of 32 by 32 and larger, at an eighth coverage,
  about 7% of the dots touch another at radius 2, and a pair now and then at 1.5. By chance, 41%
  would. That comes from the plain Gaussian blur, and I've counted it as even scatter. Giving large
  tiles the small ones' fine blur (raise `large_side` in scatter.stet) all but ended it in a trial,
  and took under a tenth longer. But it changes every large mask that a seed gives, and draws
  longer diagonals, so it's left for the owner to decide.
- Does each ink have to be even by itself? Today only the first ink and the inks' total are. After a
  30% ink, one of 0.5% scores 0.9, where chance scores 1, and beside a reserved area such an ink
  may have ten times its share on the rim. Evening out each ink would need a search for each set of
  amounts, so `ink_at` could no longer answer from one rank.
- Does rule 5 cover a tile that has both a solid usable area and a very thin one? The blur's width
  suits the typical usable cell. With a third of the tile solid, and every eighth cell of every
  eighth row usable in the rest, the dots in that rest are little better than random. With every
  second cell, they're even. Mending it would need a blur whose width varies across the tile.

## Rules that must always hold
1. Every usable cell gets a different rank, no rank is skipped, and a reserved cell gets none.
2. If I ask for a number of cells, exactly that many are on, and none of them is reserved.
3. A larger request keeps every cell of a smaller one.
4. Inks that share a tile never take the same cell, and each gets the amount that I asked for.
5. At any radius from 1 to 2, every fill level is evenly scattered, without clumps or stripes, and
   also where tiles meet. A tile that's one cell wide or high can't avoid lines, and nor can some
   layouts of reserved cells.
6. The same tile, radius and random numbers give me the same mask.
7. On a tile of at least 2 by 2 with no reserved cells, at any radius from 1 to 2, no level between
   empty and full is just whole rows or just whole columns.
8. Whatever is done for small tiles, those of 32 by 32 and larger stay as even and as quick to make.
   At radius 1.5, a 64 by 64 mask scores under 0.135.

## Other rules
- A tile has from 1 to 2^32 cells, since the blur's sums have to fit in an Int. All of them may be
  reserved, which gives a mask of size 0.
- A reserved cell has to be given inside the tile, though lookups wrap. It may be given twice.
- Any finite radius above 0 is accepted. The main blur is never narrower than 0.4 of the distance
  between dots, or between holes if they're fewer, so all radii below about 0.55 act alike.
- A small tile's level may be a regular lattice, such as a checkerboard, whose dots touch at their
  corners in diagonal lines. That doesn't count as stripes.
- The distance between dots allows for reserved cells that lie between the usable ones, in both the
  mask and the score. That changes nothing if up to a quarter of the tile is reserved.
- Reserved cells count as average ones in the blur. Sparse dots keep about half their spacing from
  the edge of a reserved area.
- A coverage that falls halfway between two counts takes the larger.
- Inks' coverages may add up to 1e-9 over 1, to allow for floating point. Their running total is
  what's rounded, so coverages that add up to 1 leave no usable cell blank.
- Changing one ink's amount moves the cells of the inks after it.
- On a tile that has reserved cells and a side of over 256, the scores of very sparse patterns are
  approximate. With just two usable cells, one was off by about a tenth.
- An empty or a full pattern has a clumping score of 0.
