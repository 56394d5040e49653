# Reviews

## 2027-01-07, at ba8299a
I found two bugs. Both break rule 9 of NOTES.md, and README.md's promise on thin parts: beside a solid part, a thin one gets from two thirds to one and a half times its share, wherever that's at least 5. Below, a mask is `generate(tile, radius, edit rng)` with `rng = random.new(seed)`, and every cell that isn't said to be usable is reserved.

### Bug 1: a grid that has lines through it is starved of holes
**Input.** A 64 by 64 tile with a solid part, hairlines and a grid. A cell is usable if `x < 21 or y % 8 == 2 or (x % 4 == 0 and y % 4 == 0)`. The radius is 1.5, and the seeds are 0 to 99. Count the holes among the grid's 160 cells, which are the usable ones with `x >= 21 and y % 4 == 0`.

**Right answer.** The tile has a solid part, and the promise covers lines and grids up to 4 apart. So the mean has to be in the range below.

| Coverage | The grid's share of holes | Promised | It got |
|-|-|-|-|
| 0.9 | 16 | 10.7 to 24 | 5.9 |
| 0.95 | 8 | 5.3 to 12 | 2.2 |

**What it did.** The grid prints too dark, and its holes go to the lines. Radii 1 and 2 are about the same. These also broke the promise, each at its worst level:
- With `y % 16 == 2`, the grid got 0.41 of its share of holes, and the lines 1.58. On 256 by 256 with `x < 85`, they got 0.29 and 1.75, over 20 seeds.
- With the lines on the grid's own rows, `y % 8 == 0`, the rest of the grid got 0.15.
- With a random 6% of the cells in place of the grid, those got 0.38.

A set's inks got their shares on each of the 64 by 64 grids.

### Bug 2: a hairline among scattered cells can get no dots and no holes
**Input.** A 256 by 256 tile, of which a random fifth is reserved, apart from a small solid part and a hairline that has a reserved row on each side:

```stet
var rng = random.new(1)
picks = List.filled_by(65536, _ => rng.below(5) != 0)
tile = usable_where(256, 256, (x, y) => {  // As in tests/ruler.tests.
  (x < 8 and y < 8) or if x < 100 and 99 <= y <= 101 { y == 100 } else { picks[y * 256 + x] }
})
```

The seeds are 0 to 19. Count the dots on the line's 100 cells, or the holes above half coverage.

**Right answer.** The 8 by 8 block is a solid part, so the mean has to be in the range below.

| Coverage | The line's share | Promised | Radius 1 | Radius 1.5 | Radius 2 |
|-|-|-|-|-|-|
| 0.05 | 5 dots | 3.3 to 7.5 | 0 | 0 | 1.8 |
| 0.08 | 8 dots | 5.3 to 12 | 0 | 0.95 | 6.6 |
| 0.1 | 10 dots | 6.7 to 15 | 0 | 6.5 | 9.6 |
| 0.95 | 5 holes | 3.3 to 7.5 | 0 | 0 | 1.35 |

**What it did.** The line vanishes from light tones, and is solid in dark ones, for every seed. It depends on the scatter: with `picks` from seeds 2, 3 or 4, the line got its share. It happened with two other scatters too, of 75% and 80%, but not with a 16 by 16 block or a line across the whole tile.

### For the owner to decide
These are at or near gaps that README.md or NOTES.md names, so I don't count them as bugs.
- **A set's nearly solid colors have uneven blanks.** Four equal inks that total 99% score 0.78 together on 256 by 256, where a mask scores 0.09. At 99.9% they're no better than random. A photograph's dark tones pass through these totals.
- **With no solid part, shares are worse than README.md's 0.63 to 1.9.** On 128 by 128, with row 2 and every fourth cell of every fourth row usable, the row got 21 of its 51 holes at coverage 0.6.
- **A decimal that's halfway between two counts may round down,** though NOTES.md says that it takes the larger. On 10 by 10, 0.145 gives 14 cells, and 0.575 gives 57, since floating point holds each as slightly less. So the dark color 1, 0.04, 0.29 and 0.67 gives 50, 2, 14 and 34, where exact arithmetic gives 49, 2, 15 and 34. README.md warns of this only for others, such as sevenths.
- **One of a set's inks can be a whole row on a tile that's over 2 cells wide.** On 3 by 5, with 8 inks, radius 1 and seed 11, the counts 0, 0, 0, 3, 0, 0, 0 and 0 give just row 4. No other size from 3 by 3 to 6 by 6 did that.
- **A large radius is slow, and no better than random.** On 512 by 512, radius 1.5 took 0.5 s, 30 took 13 s and 100 took 79 s. On 256 by 256, radius 8 scored 1.07 at half coverage.
- **Three other gaps are as described.** A straight rim got no dots at 4% coverage. A mask's 0.5% ink scored 0.71 after one of 30%. With two usable cells on 600 by 600, a score was up to a tenth off.

### What else I tried
I used callers that aren't committed, and found nothing more.
- **Counts:** 96,000 light and dark colors against exact fractions, with many ties. 31 differed, and those that I looked at were halves, as above. I also tried totals just over 1, bad coverages, the largest Ints as counts and pixels, and a tile that's all reserved.
- **Evenness:** rule 7 on 121,500 small masks, rule 8 on 6,000 seeds (0.131 at worst), and rule 15 on 1,800 sets. I scored masks up to 2048 by 2048, sets up to 1024 by 1024 and long, narrow tiles, and looked at pictures of twelve patterns.
- **Reserved cells:** shares at every level on about 70 layouts, the rims of strips from 3 to 8 cells wide, and scores on about 3,000 tiles with 2 to 6 usable cells.
- **Time:** reserved cells made it 6.4 times as long at worst, against a limit of 8. A set took at most about as long as a mask for each ink.
