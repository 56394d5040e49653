# Notes

## Open questions about the spec
None.

## Rules that must always hold
1. Every usable cell gets a different rank, no rank is skipped, and a reserved cell gets none.
2. If I ask for a number of cells, exactly that many are on, and none of them is reserved.
3. A larger request keeps every cell of a smaller one.
4. Inks that share a tile never take the same cell, and each gets the amount that I asked for. A
   mask's inks take consecutive runs of ranks, so only the first ink and the inks' total are
   promised to be even.
5. At any radius from 1 to 2, every fill level is evenly scattered, without clumps or stripes, and
   also where tiles meet. Two touching dots aren't a clump. A tile that's one cell wide or high
   can't avoid lines, and nor can some layouts of reserved cells.
6. The same tile, radius and random numbers give me the same mask.
7. On a tile of at least 2 by 2 with no reserved cells, at any radius from 1 to 2, no level between
   empty and full is just whole rows or just whole columns.
8. Whatever is done for small tiles, those of 32 by 32 and larger stay as even and as quick to make.
   At radius 1.5, a 64 by 64 mask scores under 0.135.
9. On a tile that has both solid and thin usable parts, neither is starved of dots or of holes at
   any level. At any radius from 1 to 2, and averaged over seeds, a thin part has from two thirds to
   one and a half times its share, wherever that's at least 5. Its dots are scattered over it, and
   the solid part stays even. That covers lines of any thickness, squares and dashes, and grids or
   scatters whose cells are up to 4 apart, also where they run through each other. Any wholly usable
   5 by 5 box is a solid part. Rims, ragged fringes, solid strips under 5 cells wide and tiles with
   no solid part are outside this promise.
10. In no mask or set do dots line the rim of a reserved area, with or without a solid part.
11. Whatever is done for reserved cells, a tile with none keeps its masks, sets and scores, and is
    as quick to make. With reserved cells, it takes at most 8 times as long.
12. An ink set's inks never share a cell or take a reserved one, and each gets exactly its count.
13. An ink within its fair share has the same cells, whatever the other inks ask for. Beyond it, the
    ink keeps those cells and borrows unused ones, and only the borrowed ones may move. That goes
    for the coverages that I give, dark colors included.
14. Raising one ink's count, with the others unchanged, never takes a cell from it.
15. On open tiles of 64 by 64 and up, at radii from 1 to 2, each of a set's inks scores under 0.25
    from 0.5% to 10%. When all of the set's inks are equal, at 0.5% to 2% each, they score under 0.2
    together. An ink that's printed alone scores under 0.7 from 10% to 90%. On other tiles, inks are
    well scattered too, and up to its fair share each gives thin parts their share, as in rule 9.
    Nothing is promised of a nearly solid color's blanks, or of where the very first dot falls.
16. The same tile, number of inks, radius and random numbers give me the same set. Making it takes
    at most three times as long as making a mask for each ink.
17. A set's pixels wrap and agree with its patterns, and the work for one doesn't grow with the tile.
18. A set accepts any coverages from 0 to 1, given one for each ink. If they total 1 or more, no
    usable cell is blank.
19. A set reduces coverages that total more than 1e-9 over 1 to a total of 1. An ink that asks for
    at most a fair part, which is 1 over the number of inks, keeps its coverage. The others are
    multiplied by one factor, except that none goes below a fair part. That outranks keeping the
    hue. The reduced coverages become counts as any that total 1 do.

## Other rules
- A tile has from 1 to 2^32 cells, since the blur's sums have to fit in an Int. All of them may be
  reserved, which gives a mask of size 0.
- A reserved cell has to be given inside the tile, though lookups wrap. It may be given twice.
- Any finite radius above 0 is accepted. The main blur is never narrower than 0.4 of the distance
  between dots, or between holes if they're fewer, so all radii below about 0.55 act alike.
- A small tile's level may be a regular lattice, such as a checkerboard, whose dots touch at their
  corners in diagonal lines. That doesn't count as stripes.
- The distance between dots allows for reserved cells that lie between the usable ones, in both the
  mask and the score. That changes nothing if up to a quarter of the tile is reserved.
- Reserved cells count as average ones in the blur. In a solid part, a mask's sparse dots keep about
  half their spacing from the edge of a reserved area.
- A part counts as thin at the levels where it's narrower than about two or three times the distance
  between dots. So a thick line is solid in middle tones, and thin in light and dark ones. A mask holds
  it to its share from when it's twice that wide.
- A set's dot that would fall on a rim may move up to a quarter of the distance between dots inward.
- A thin part's count is rounded at each level, so one whose share is under half a dot may get none
  from any seed.
- A coverage that falls halfway between two counts takes the larger, unless floating point holds it
  as slightly less.
- A mask's inks may add up to 1e-9 over 1, to allow for floating point. It rounds their running
  total, so coverages that add up to 1 leave no usable cell blank.
- Changing the amount of one of a mask's inks moves the cells of the inks after it.
- A set rounds each coverage alone. If the counts overfill the tile, cells are taken back one at a
  time from the ink that has most, the last on a tie. If the coverages total 1, to within 1e-9, any
  blank cells go to the ink with the largest coverage, the first on a tie.
- Rule 7 is for masks. On a tile that's 2 cells wide, or 3 by 5, one of a set's inks may be whole
  rows or columns, and so may two inks together on a tile of up to about 6 by 8.
- On a tile that has reserved cells and a side of over 256, the scores of very sparse patterns are
  approximate. With just two usable cells, one was off by about a tenth.
- An empty or a full pattern has a clumping score of 0.
