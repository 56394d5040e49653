# Reviews

## 2027-01-07, at ba8299a
I found two bugs. Both break rule 9 of NOTES.md, and README.md's promise on thin parts: beside a solid part, a thin one gets from two thirds to one and a half times its share, wherever that's at least 5. Below, a mask is `generate(tile, radius, edit rng)` with `rng = random.new(seed)`, and every cell that isn't said to be usable is reserved.

### Bug 1: a grid that has lines through it is starved of holes
**Input.** A 64 by 64 tile with a solid part, hairlines and a grid. A cell is usable if `x < 21 or y % 8 == 2 or (x % 4 == 0 and y % 4 == 0)`. The radius is 1.5, and the seeds are 0 to 99. Count the holes among the grid's 160 cells, which are the usable ones with `x >= 21 and y % 4 == 0`.

**Right answer.** The tile has a solid part, and the promise covers lines and grids up to 4 apart. So the mean has to be in the range below.

| Coverage | The grid's share of holes | Promised | It got |
|-|-|-|-|
| 0.9 | 16 | 10.7 to 24 | 5.9 |
| 0.95 | 8 | 5.3 to 12 | 2.2 |

**What it did.** The grid prints too dark, and its holes go to the lines. Radii 1 and 2 are about the same. These also broke the promise, each at its worst level:
- With `y % 16 == 2`, the grid got 0.41 of its share of holes, and the lines 1.58. On 256 by 256 with `x < 85`, they got 0.29 and 1.75, over 20 seeds.
- With the lines on the grid's own rows, `y % 8 == 0`, the rest of the grid got 0.15.
- With a random 6% of the cells in place of the grid, those got 0.38.

A set's inks got their shares on each of the 64 by 64 grids.

### Bug 2: a hairline among scattered cells can get no dots and no holes
**Input.** A 256 by 256 tile, of which a random fifth is reserved, apart from a small solid part and a hairline that has a reserved row on each side:

```stet
var rng = random.new(1)
picks = List.filled_by(65536, _ => rng.below(5) != 0)
tile = usable_where(256, 256, (x, y) => {  // As in tests/ruler.tests.
  (x < 8 and y < 8) or if x < 100 and 99 <= y <= 101 { y == 100 } else { picks[y * 256 + x] }
})
```

The seeds are 0 to 19. Count the dots on the line's 100 cells, or the holes above half coverage.

**Right answer.** The 8 by 8 block is a solid part, so the mean has to be in the range below.

| Coverage | The line's share | Promised | Radius 1 | Radius 1.5 | Radius 2 |
|-|-|-|-|-|-|
| 0.05 | 5 dots | 3.3 to 7.5 | 0 | 0 | 1.8 |
| 0.08 | 8 dots | 5.3 to 12 | 0 | 0.95 | 6.6 |
| 0.1 | 10 dots | 6.7 to 15 | 0 | 6.5 | 9.6 |
| 0.95 | 5 holes | 3.3 to 7.5 | 0 | 0 | 1.35 |

**What it did.** The line vanishes from light tones, and is solid in dark ones, for every seed. It depends on the scatter: with `picks` from seeds 2, 3 or 4, the line got its share. It happened with two other scatters too, of 75% and 80%, but not with a 16 by 16 block or a line across the whole tile.

### For the owner to decide
These are at or near gaps that README.md or NOTES.md names, so I don't count them as bugs.
- **A set's nearly solid colors have uneven blanks.** Four equal inks that total 99% score 0.78 together on 256 by 256, where a mask scores 0.09. At 99.9% they're no better than random. A photograph's dark tones pass through these totals.
- **With no solid part, shares are worse than README.md's 0.63 to 1.9.** On 128 by 128, with row 2 and every fourth cell of every fourth row usable, the row got 21 of its 51 holes at coverage 0.6.
- **A decimal that's halfway between two counts may round down,** though NOTES.md says that it takes the larger. On 10 by 10, 0.145 gives 14 cells, and 0.575 gives 57, since floating point holds each as slightly less. So the dark color 1, 0.04, 0.29 and 0.67 gives 50, 2, 14 and 34, where exact arithmetic gives 49, 2, 15 and 34. README.md warns of this only for others, such as sevenths.
- **One of a set's inks can be a whole row on a tile that's over 2 cells wide.** On 3 by 5, with 8 inks, radius 1 and seed 11, the counts 0, 0, 0, 3, 0, 0, 0 and 0 give just row 4. No other size from 3 by 3 to 6 by 6 did that.
- **A large radius is slow, and no better than random.** On 512 by 512, radius 1.5 took 0.5 s, 30 took 13 s and 100 took 79 s. On 256 by 256, radius 8 scored 1.07 at half coverage.
- **Three other gaps are as described.** A straight rim got no dots at 4% coverage. A mask's 0.5% ink scored 0.71 after one of 30%. With two usable cells on 600 by 600, a score was up to a tenth off.

### What else I tried
I used callers that aren't committed, and found nothing more.
- **Counts:** 96,000 light and dark colors against exact fractions, with many ties. 31 differed, and those that I looked at were halves, as above. I also tried totals just over 1, bad coverages, the largest Ints as counts and pixels, and a tile that's all reserved.
- **Evenness:** rule 7 on 121,500 small masks, rule 8 on 6,000 seeds (0.131 at worst), and rule 15 on 1,800 sets. I scored masks up to 2048 by 2048, sets up to 1024 by 1024 and long, narrow tiles, and looked at pictures of twelve patterns.
- **Reserved cells:** shares at every level on about 70 layouts, the rims of strips from 3 to 8 cells wide, and scores on about 3,000 tiles with 2 to 6 usable cells.
- **Time:** reserved cells made it 6.4 times as long at worst, against a limit of 8. A set took at most about as long as a mask for each ink.

## 2027-01-08, at f7b649b
I looked where the review above didn't, and found two more bugs, both milder than those. The code hasn't changed since then, and tiles and seeds are written in the same way.

### Bug 3: small squares beside a solid part are starved of dots and of holes
**Input.** A 256 by 256 tile with a solid part and a dashed line of sixteen 9 by 9 squares. A cell is usable if `x < 200 or (220 <= x < 229 and y % 16 < 9)`. Make masks from the seeds 0 to 49, and count the dots on the squares' 1,296 cells, or the holes above half coverage.

**Right answer.** By rule 9, the mean is from two thirds to one and a half times the share. At 3%, dots are 5.8 cells apart, so a 9 by 9 square is thin as NOTES.md defines it. The promise doesn't name squares or dashes, but it covers lines of any thickness, and these are none of its four exceptions.

| Squares | Radius | Coverage | Their share | Promised | They got |
|-|-|-|-|-|-|
| 9 by 9, every 16 rows | 1.5 | 0.03 | 38.9 dots | 25.9 to 58.3 | 23.3 |
| The same | 1.5 | 0.97 | 38.9 holes | 25.9 to 58.3 | 23.0 |
| 17 by 17, every 32 rows | 1.5 | 0.993 | 16.2 holes | 10.8 to 24.3 | 8.7 |
| 5 by 5, every 16 rows | 1 | 0.875 | 50 holes | 33.3 to 75 | 30.0 |

**What it did.** The squares print a 3% tint as 1.8%, and radii 1 and 2 are about the same. Each size fails around its own tones. Sides of 6 and 10 failed too, at about 0.6 of the share. Discs and unbroken lines got their shares, and so did a set's first ink on these same squares.

### Bug 4: a set's lightest dots line the rims of thick lines
**Input.** A 256 by 256 tile that's usable where `y % 16 < 5`. Make sets of two inks at radius 1.5 from the seeds 0 to 19, and ask for `set.inks([0.005, 0.005])`. Count each ink's dots on the rims, where `y % 16` is 0 or 4.

**Right answer.** Rule 10 says that dots don't line the rim of a reserved area, with no exception for sets or for tiles without a solid part. The rims are two fifths of these cells, so they should get about two fifths of the dots, or fewer. For a set on thick lines, tests/shapes.tests takes the rule to mean under 1.25 times the share.

| Tile | Inks | Coverage | An ink's dots | The rims' share | They got |
|-|-|-|-|-|-|
| As above | 2 | 0.005 | 102 | 40.8 | 74 |
| As above | 4 | 0.002 | 41 | 16.4 | 28 |
| 512 by 512, `y % 32 < 9` | 2 | 0.001 | 74 | 16.4 | 51 |
| The same | 4 | 0.001 | 74 | 16.4 | 38 |

**What it did.** Most of each ink's dots lie on the lines' edges, at 1.7 to 3.1 times their share, and radii 1 and 2 are the same. It's only in the lightest tones, and has gone by 2%. On the first tile, it also went away when a third of it was made solid. A mask put no dots on these rims at those levels.

### For the owner to decide
- **A set's nearly solid colors can print a thin part too dark.** Only a set's dots are promised their share, and not its blanks. On 128 by 128, usable where `x < 42 or (y % 16 < 5 and 1 <= x % 16 < 6)`, two inks of 0.495 left 2.6 of the squares' 1,000 cells blank, where their share is 10, over 50 seeds.
- **On a small tile, one ink can gain enough to change the hue.** With eight coverages of 1 on 7 by 5, the first ink gets 7 cells and the others 4 each. That's the stated rule, but 5, 5, 5 and then 4 each would be nearer.
- **A set's very first dot is always at the top of the tile.** On 256 by 256, the first ink's first dot was in row 0 for 65 of 100 seeds, and never past row 4. That could matter to someone who draws a few samples from each of many seeds.
- **With reserved cells, a single dot can score far over 1.** README.md's "one dot scores 1 wherever it is" holds for open tiles. On long, narrow ones, a dot on an outlying usable cell scored up to 22.

### What else I tried
I used callers that aren't committed, and found nothing more.
- **As a package:** README.md's examples, in a new project after `stet add`, print what it says.
- **Shares:** 1,200 drawn shapes of strokes, rings, grids and islands, and scans of discs, diamonds, meshes, barcodes and ribbons, for masks and sets, and borrowed inks on eight layouts. What failed was bug 3, or was like bug 1. For whoever fixes that one: a dotted line 2 rows from a hairline got 0.53 of its holes, and a grid between checkered bands got 0.53 of its dots, so it isn't only holes.
- **Evenness:** each cell's chance of a dot over 1,500 seeds on eight shapes, the closest pairs among the first dots and last holes, gaps along a hairline, each row's share on narrow tiles, and whole rows or columns on 83,000 small masks with 1 to 4 reserved cells.
- **Colors:** in 12,000 drawn colors on 64 by 64, no ink scored over 0.68, and sweeping one coverage from 0 to 1 never lowered that ink's count.
- **Scores:** none was negative or not finite on about 1,500 tiny or long tiles. The tiny ones had radii from 5e-324 to 1e308.
- **Time:** at radius 1, on ten sizes and eight layouts, reserved cells made it 4.7 times as long at worst.
