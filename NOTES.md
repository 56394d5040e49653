# Notes

## Open questions about the spec
- Does rule 9 cover a part that's hardly apart from its neighbor? I've taken cells along the edge of
  a solid area to be its rim, which sparse dots keep off. Of some 8,000 drawn shapes with a solid
  part, the worst two missed the rule, at 0.61 and 0.66 of their share. Both were fringes 3 to 5
  cells deep, on tiles of up to 16 by 16. On tiles with no solid part, a line that runs through a
  grid or a scatter has had from 0.63 to 1.9 times its share.

## Rules that must always hold
1. Every usable cell gets a different rank, no rank is skipped, and a reserved cell gets none.
2. If I ask for a number of cells, exactly that many are on, and none of them is reserved.
3. A larger request keeps every cell of a smaller one.
4. Inks that share a tile never take the same cell, and each gets the amount that I asked for. They
   take consecutive runs of ranks, so only the first ink and the inks' total are promised to be
   even.
5. At any radius from 1 to 2, every fill level is evenly scattered, without clumps or stripes, and
   also where tiles meet. Two touching dots aren't a clump. A tile that's one cell wide or high
   can't avoid lines, and nor can some layouts of reserved cells.
6. The same tile, radius and random numbers give me the same mask.
7. On a tile of at least 2 by 2 with no reserved cells, at any radius from 1 to 2, no level between
   empty and full is just whole rows or just whole columns.
8. Whatever is done for small tiles, those of 32 by 32 and larger stay as even and as quick to make.
   At radius 1.5, a 64 by 64 mask scores under 0.135.
9. On a tile that has both solid and thin usable parts, neither is starved of dots or of holes at
   any level. At any radius from 1 to 2, and averaged over seeds, a thin part has from two thirds to
   one and a half times its share, wherever that's at least 5. Its dots are scattered over it, and
   the solid part stays even. That covers lines of any thickness, and grids or scatters whose cells
   are up to 4 apart.
10. Dots don't line the rim of a reserved area.
11. Whatever is done for reserved cells, a tile with none keeps its ranks and scores, and is as
    quick to make. With reserved cells, it takes at most 8 times as long.

## Other rules
- A tile has from 1 to 2^32 cells, since the blur's sums have to fit in an Int. All of them may be
  reserved, which gives a mask of size 0.
- A reserved cell has to be given inside the tile, though lookups wrap. It may be given twice.
- Any finite radius above 0 is accepted. The main blur is never narrower than 0.4 of the distance
  between dots, or between holes if they're fewer, so all radii below about 0.55 act alike.
- A small tile's level may be a regular lattice, such as a checkerboard, whose dots touch at their
  corners in diagonal lines. That doesn't count as stripes.
- The distance between dots allows for reserved cells that lie between the usable ones, in both the
  mask and the score. That changes nothing if up to a quarter of the tile is reserved.
- Reserved cells count as average ones in the blur. In a solid part, sparse dots keep about half
  their spacing from the edge of a reserved area.
- A part counts as thin at the levels where it's narrower than about two or three times the distance
  between dots. So a thick line is solid in middle tones, and thin in light and dark ones.
- A thin part's count is rounded at each level, so one whose share is under half a dot may get none
  from any seed.
- A coverage that falls halfway between two counts takes the larger.
- Inks' coverages may add up to 1e-9 over 1, to allow for floating point. Their running total is
  what's rounded, so coverages that add up to 1 leave no usable cell blank.
- Changing one ink's amount moves the cells of the inks after it.
- On a tile that has reserved cells and a side of over 256, the scores of very sparse patterns are
  approximate. With just two usable cells, one was off by about a tenth.
- An empty or a full pattern has a clumping score of 0.
