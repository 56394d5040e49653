# Notes

## Open questions about the spec
None.

## Rules that must always hold
1. Every usable cell gets a different rank, no rank is skipped, and a reserved cell gets none.
2. If I ask for a number of cells, for a pattern or for an ink, exactly that many are on, and none
   of them is reserved.
3. A larger request keeps every cell of a smaller one. So raising one ink's count, with the others
   unchanged, never takes a cell from it.
4. Inks that share a mask or a set never take the same cell, and each gets the amount that I asked
   for, apart from rounding and rule 7.
5. A set's ink that's within its fair share has the same cells, whatever the other inks ask for.
   Beyond it, the ink keeps those cells and borrows unused ones, and only the borrowed ones may
   move. That goes for the coverages that I give, dark colors included.
6. A set accepts any coverages from 0 to 1, given one for each ink. If they total 1 or more, no
   usable cell is blank.
7. A set reduces coverages that total more than 1e-9 over 1 to a total of 1. An ink that asks for
   at most a fair part, which is 1 over the number of inks, keeps its coverage. The others are
   multiplied by one factor, except that none goes below a fair part. That outranks keeping the
   hue. The reduced coverages become counts as any that total 1 do.
8. A set's pixels wrap and agree with its patterns, and the work for one doesn't grow with the tile.
9. The same tile, radius and random numbers give me the same mask, and with the same number of inks,
   the same set.
10. At any radius from 1 to 2, every fill level of a mask is evenly scattered, without clumps or
    stripes, and also where tiles meet. At radius 1.5, a 64 by 64 mask scores under 0.135. On an
    open tile of at least 2 by 2, no level between empty and full is just whole rows or just whole
    columns. Two touching dots aren't a clump. A tile that's one cell wide or high can't avoid
    lines, and nor can some layouts of reserved cells. A mask's inks take consecutive runs of ranks,
    so only the first ink and the inks' total are promised to be even.
11. On open tiles of 64 by 64 and up, at radii from 1 to 2, each of a set's inks scores under 0.25
    from 0.5% to 10%. When all of the set's inks are equal, at 0.5% to 2% each, they score under 0.2
    together. An ink that's printed alone scores under 0.7 from 10% to 90%. On other tiles, inks are
    well scattered too. Nothing is promised of a nearly solid color's blanks, or of where the very
    first dot falls.
12. On a tile that has both solid and thin usable parts, neither is starved of a mask's dots or
    holes at any level, or of a set's ink up to its fair share. At any radius from 1 to 2, and
    averaged over seeds, a thin part has from two thirds to one and a half times its share, wherever
    that's at least 5. Its dots are scattered over it, and the solid part stays even. That covers
    lines of any thickness, squares and dashes, and grids or scatters whose cells are up to 4 apart,
    also where they run through each other. Any wholly usable 5 by 5 box is a solid part. Rims,
    ragged fringes, solid strips under 5 cells wide and tiles with no solid part are outside this
    promise.
13. In no mask or set do dots line the rim of a reserved area, with or without a solid part.
14. A tile with reserved cells takes at most 8 times as long as an open one. Making a set takes at
    most three times as long as making a mask for each ink.

## Other rules
- A tile has from 1 to 2^32 cells, since the blur's sums have to fit in an Int. All of them may be
  reserved, which gives a mask of size 0.
- A reserved cell has to be given inside the tile, though lookups wrap. It may be given twice.
- Any finite radius above 0 is accepted. The main blur is never narrower than 0.4 of the distance
  between dots, or between holes if they're fewer, so all radii below about 0.55 act alike.
- A tile whose shorter side is from 2 to 31 cells also gets a fine blur, which keeps dots from
  touching. The radius makes less difference there, and on the smallest tiles it may make none.
- A small tile's level may be a regular lattice, such as a checkerboard, whose dots touch at their
  corners in diagonal lines. That doesn't count as stripes.
- The distance between dots allows for reserved cells that lie between the usable ones, in both the
  mask and the score. That changes nothing if up to a quarter of the tile is reserved.
- Reserved cells count as average ones in the blur. In a solid part, a mask's sparse dots keep about
  half their spacing from the edge of a reserved area.
- A part counts as thin at the levels where it's narrower than about two or three times the distance
  between dots. So a thick line is solid in middle tones, and thin in light and dark ones. A mask holds
  it to its share from when it's twice that wide.
- A set's dot that would fall on a rim may move up to a quarter of the distance between dots inward.
- A thin part's count is rounded at each level, so one whose share is under half a dot may get none
  from any seed.
- Cells that are about as thick, and have about as many usable cells around them, count as one thin
  part wherever they are. So do kinds of cell that would have just a dot or two. The radius doesn't
  change how a thin part's dots are chosen.
- A set's blanks aren't held to any share, so a nearly solid color may print a thin part too dark.
- A mask's inks may add up to 1e-9 over 1, to allow for floating point. It rounds their running
  total, so two equal inks may differ by a cell.
- A dark color's reduced coverages are the nearest that floating point has for equal inks, decimals
  of up to six places, and the levels of an 8-bit or 16-bit picture. Others, such as sevenths, may
  be off in about the 15th place.
- On a tile that has reserved cells and a side of over 256, the scores of very sparse patterns are
  approximate, and may be off by about a tenth.
- An empty or a full pattern has a clumping score of 0.
