# voidcluster
A Stet package that makes evenly scattered threshold masks, for halftones, dissolves and sparse sampling. It ranks the cells of a repeating tile by the void-and-cluster method. At a radius from 1 to 2, switching cells on in that order leaves no clumps, stripes or seams, and several inks can share one tile. For color, an [ink set](#ink-sets) keeps every ink even and in its place.

Add it to your project with `stet add PATH/TO/THIS/FOLDER local/voidcluster`, and then:

```stet
import random
import local/voidcluster { Cell, Tile }

fn main() {
  tile = Tile(64, 64, reserved: [Cell { x: 0, y: 0 }])
  var rng = random.new(42)
  mask = voidcluster.generate(tile, radius: 1.5, edit rng)

  samples = mask.pattern_with_count(100).cells()
  Console.print("{samples.size} samples")  // 100 samples

  // The tile repeats, so a pixel can be anywhere.
  if mask.is_on(1000, -3, coverage: 0.25) { Console.print("a 25% gray has a dot here") }

  inks = mask.inks([0.2, 0.1, 0.3])
  Console.print("{inks.map(ink => ink.count())}")  // [819, 410, 1228]
  Console.print(mask.clumping().to_fixed(2))  // 0.13
}
```

demo/main.stet draws a gray ramp and three inks in the terminal. Build it with `stet build demo/main.stet -o tmp/demo`, and run `tmp/demo`.

## Calls
| Call | What it gives |
|-|-|
| `Tile(width, height, reserved)` | A tile. Reserved cells are optional. They get no rank, and are never on. |
| `generate(tile, radius, edit rng)` | A mask. `rng` is a `random.Rng`. |
| `mask.size()` | The number of usable cells. Ranks start at 0. |
| `mask.rank_at(x, y)`, `mask.cell_with_rank(rank)` | A cell's rank or a rank's cell, or none. |
| `mask.pattern_with_count(count)` | A pattern with exactly that many cells on. |
| `mask.pattern(coverage)` | A pattern for a share of the usable cells, from 0 to 1. `mask.count_for(coverage)` is its count. |
| `mask.inks_with_counts(counts)`, `mask.inks(coverages)` | A pattern for each ink. |
| `mask.is_on(x, y, coverage)`, `mask.ink_at(x, y, coverages)` | The answer for one pixel, without making a pattern. |
| `pattern.is_on(x, y)`, `pattern.count()`, `pattern.cells()` | What's on in a pattern. |
| `pattern.clumping()` | A score: near 0 for evenly spaced dots, 1 on average for random ones, and more for clumps. It doesn't see fine, regular stripes. With reserved cells, a single dot on an outlying cell may score far more, and one scored 22. |
| `mask.clumping()` | The mean score at 15 evenly spaced coverages. |

A bad size, reserved cell, radius, count or coverage fails with a `Problem` that says why, and so do a mask's inks if they need more than the tile has.

**The radius** is the blur's standard deviation, in cells. 1.5 is usual, and even scatter is promised from 1 to 2. A smaller radius keeps dots apart: on 64 by 64 at a quarter coverage, about 6%, 30% and 50% of the dots share an edge with another at radius 1, 1.5 and 2. Two touching dots don't count as a clump. Radii outside 1 to 2 are accepted, but a larger one makes a large tile's middle tones grainier, and by about 8 they're no better than random. Where dots or holes are sparse, the blur widens by itself to reach their neighbors, across any reserved cells that lie between them.

**Small tiles,** whose shorter side is from 2 to 31 cells, also get a fine blur that keeps dots from touching, so that they don't join up into solid rows or columns. The radius makes less difference there, and on the smallest tiles it may make none. A tile that's one cell wide or high can't avoid lines, and nor can some layouts of reserved cells.

**Reserved cells** may be solid areas, or may leave just a thin grid, a line or a scatter of usable cells. Dots don't line their rims, in a mask or in a set. Reserving a tenth or a fifth of the cells at random makes thin parts, and such a mask scored 0.12 to 0.15 in light tones.

**Thin parts** beside a solid one get their share of the dots at every level, or of the holes above half coverage. Averaged over seeds, that's from two thirds to one and a half times the share, wherever it's at least 5, and it's usually within a fifth. The promise covers lines of any thickness, squares and dashes, and grids or scatters whose cells are up to 4 apart, also where they run through each other. Any wholly usable 5 by 5 box is a solid part.
- **What counts as one part:** cells that are about as thick, and have about as many usable cells around them, wherever they are on the tile. The limit of that rule is that two shapes share a quota where their cells look alike, as where they touch or overlap. So do the kinds of cell that would have just a dot or two. It's the quota that's kept, and each shape's share of it is less exact: in my trials of two shapes laid over each other, that was from 0.65 to 1.42 times.
- Cells that are farther apart are treated in the same way, and got their share in my trials too. But only one such grid is tested, so that isn't promised.
- A thin part's dots are well scattered, but less even than a solid part's. Scored by itself, a thin part got about 0.2 to 0.3, or up to 0.6 with just a few dots, where a solid one got about 0.1. The radius doesn't change how they're chosen.

Four things are outside that promise: rims, ragged fringes, solid strips under 5 cells wide, and tiles with no solid part.
- A line that lies along the very edge of a solid area is that area's rim, and sparse dots keep off it. A ragged fringe a few cells deep gets less too, which was 0.61 of its share at worst.
- A solid strip under 5 cells wide doesn't count as a solid part.
- With no solid part, a thin one may be starved. A line through a grid once got just 0.41 of its share. That one now gets 0.9, but a short hairline in a random scatter got under a tenth.

**If you store seeds:** a tile with reserved cells may get another mask or set from a seed than it did in earlier versions, including the last, even if it has just one reserved block. A tile with no reserved cells keeps its masks and sets, and every pattern keeps its score.

**A mask's inks** take consecutive runs of ranks, so together they make the pattern for their total. Only that total and the first ink are promised to be even, and the later ones are less so. A light ink that follows a much heavier one is little better than random: after a 30% ink, one of 5% scored 0.2, and one of 0.5% scored 0.9. Changing one ink also moves those after it. So put the most visible ink first, or else the lightest, or use an ink set.

**Time,** at radius 1.5, was 0.02 s for 64 by 64, 0.25 s for 256 by 256, 7 s for 1024 by 1024 and 40 s for 2048 by 2048, with about 50 bytes of memory for each cell. A larger radius takes longer: on 512 by 512, radius 30 took 25 times as long, and 100 took 160 times. Reserved cells can make it up to about five times as long, and thin parts take up to about 100 bytes for each cell in all.

## Ink sets
An ink set has from 2 to 8 inks. Each has its own evenly scattered cells, which stay put when the other inks change.

```stet
var rng = random.new(1)
set = voidcluster.generate_ink_set(Tile(64, 64), inks: 4, radius: 1.5, edit rng)

inks = set.inks([0.2, 0.01, 0.01, 0.01])
Console.print("{inks.map(ink => ink.count())}")  // [819, 41, 41, 41]

// For a photograph, give each pixel its own coverages.
if set.ink_at(1000, -3, [0.4, 0.35, 0.05, 0.2]) is some(ink) { Console.print("ink {ink}") }
```

| Call | What it gives |
|-|-|
| `generate_ink_set(tile, inks, radius, edit rng)` | A set. |
| `set.tile()`, `set.ink_count`, `set.size()` | Its tile, its number of inks and its number of usable cells. |
| `set.fair_share()` | The usable cells over the number of inks, rounded down. |
| `set.inks(coverages)`, `set.inks_with_counts(counts)` | A pattern for each ink. |
| `set.together(coverages)`, `set.together_with_counts(counts)` | The pattern of all of the inks. |
| `set.ink_at(x, y, coverages)`, `set.ink_at_with_counts(x, y, counts)` | The ink at one pixel, numbered from 0, or none. The work doesn't grow with the tile. |
| `set.counts_for(coverages)` | The counts that those coverages become. |

A `Problem` says why if the number of inks isn't from 2 to 8, if a list hasn't one amount for each ink, if a coverage isn't from 0 to 1, or if a mask would refuse the radius or the counts.

**Up to the fair share,** an ink's cells depend on its own count or coverage alone, however dark the color. Beyond it, the ink keeps those cells and borrows ones that no other ink is using, up to the whole tile. Only borrowed cells may move when another ink changes. Raising one count, with the others unchanged, keeps all of that ink's cells.

**Each coverage is rounded alone.** If the counts then overfill the tile, cells are taken back one at a time from the ink that has most, the last on a tie. If the coverages total 1, to within 1e-9, any blank cells go to the ink with the largest coverage, the first on a tie.

**A dark color,** whose coverages total over 1, is reduced until they total 1, so no usable cell is blank. Call 1 over the number of inks a fair part. An ink that asks for at most a fair part keeps its coverage. The others are multiplied by one factor, except that none goes below a fair part. So an even tint stays put where the picture darkens. Each of a set's calls that takes coverages does this.

The price is the hue, since only the heavy inks give way. To keep the hue, scale the color to a total of 1 yourself, by dividing each coverage by their total. Then its light inks fade too.

```stet
// A deep blue, of 90% cyan and 60% magenta, prints as 60% and 40%.
Console.print("{set.counts_for([0.9, 0.6, 0.0, 0.0])}")  // [2458, 1638, 0, 0]

// The second ink asks for twice as much as the third, and gets the same.
color = [1.0, 0.6, 0.3, 0.1]
Console.print("{set.counts_for(color)}")  // [1638, 1024, 1024, 410]

// This keeps the hue, but the last ink has half of the cells that 10% has elsewhere.
scaled = color.map(coverage => coverage / color.sum())
Console.print("{set.counts_for(scaled)}")  // [2048, 1229, 614, 205]
```

- The reduced coverages become counts as any that total 1 do, with the same ties. They're the nearest that floating point has for equal inks, decimals of up to six places, and the levels of an 8-bit or 16-bit picture. Others, such as sevenths, may be off in about the 15th place. Either way, one that's halfway between two counts may take the smaller, if floating point can't hold it exactly.
- On a small tile, the cells that rounding leaves blank can change the hue too. Eight equal inks on 7 by 5 get 7 cells for the first, and 4 each for the others.
- A total that's at most 1e-9 over 1 isn't reduced. Counts that don't fit are refused, and a mask refuses a dark color.

**Evenness** is promised on open tiles of 64 by 64 and up, at radii from 1 to 2. These are the mean and the worst scores on 64 by 64, over 50 seeds at radii 1, 1.5 and 2. The first three rows were as good or better on 256 by 256, to within 0.01.

| Pattern | Promised | 2 inks | 4 inks | 8 inks | A mask |
|-|-|-|-|-|-|
| Each ink, from 0.5% to 10% | Under 0.25 | 0.07, 0.12 | 0.08, 0.14 | 0.08, 0.16 | 0.09, 0.16 for its first |
| All of the set's inks together, equal at 0.5% to 2% | Under 0.2 | 0.09, 0.13 | 0.10, 0.13 | 0.10, 0.14 | |
| One ink alone, from 10% to 90%, borrowing as needed | Under 0.7 | 0.16, 0.46 | 0.23, 0.42 | 0.27, 0.41 | 0.15, 0.41 |
| Just two inks together, equal at 0.5% to 2% | | 0.09, 0.13 | 0.15, 0.19 | 0.16, 0.22 | |
| An ink of 60% that borrows, while the others share 30% | | 0.23, 0.33 | 0.27, 0.30 | 0.27, 0.29 | |
| Each of two inks of 40%, which borrow in a set of 4 or 8 | | 0.23, 0.34 | 0.42, 0.52 | 0.47, 0.56 | 0.30, 0.39 for its second |

These are the worst scores on small tiles, measured in the same way. Patterns of under 4 dots are left out, since on an open tile one dot scores 1 wherever it is.

| Tile | Each ink up to 10%, with 2, 4 and 8 inks | A mask | One ink alone from 10% to 90%, with 2, 4 and 8 inks | A mask |
|-|-|-|-|-|
| 32 by 32 | 0.25, 0.32, 0.32 | 0.41 | 0.50, 0.45, 0.46 | 0.43 |
| 16 by 16 | 0.19, 0.38, 0.40 | 0.46 | 0.26, 0.43, 0.46 | 0.22 |
| 8 by 8 | 0.31, 0.32, 0.66 | 0.26 | 0.46, 0.58, 0.72 | 0.36 |

**Thin parts** get their share of each ink, up to its fair share, as they do of a mask and with the same four exceptions.

**Two things aren't even** in a set:
- A nearly solid color's blanks. Four equal inks that total 99% scored 0.78 together on 256 by 256, where a mask scores 0.09, and at 99.9% they're no better than random. A thin part may get only a quarter of its share of those blanks.
- The very first dot, which falls near the top of the tile. On 256 by 256, the first ink's was never past row 4 in 100 seeds. That matters if you draw a few samples from each of many seeds.

**A plain mask is the better choice** in these cases:
- You print one ink at a time. A set's ink is grainier once it borrows, and more so the more inks the set has, so don't ask for more inks than you'll use.
- Only the total has to be even, as when the inks look alike. A mask's total is even for any amounts, and a set's is only promised for equal, light ones.
- The tile is under about 16 by 16. On one that's 2 cells wide, or on 3 by 5, an ink may be whole rows or columns, and so may two inks together on tiles up to about 6 by 8.
- You need more than 8 inks, or don't know how many.

**Time** to make a set was from 0.2 to 1.1 times that of a mask for each ink. With four inks, it took 3 times as long as one mask: 0.3 s for 256 by 256 and 7 s for 1024 by 1024. It needs about 60 bytes for each cell of an open tile. A million pixels took under 0.1 s, or 0.15 s in dark colors, on any tile.

## What's proved
The proofs are about counts, and about which cells may be shared or may move. That the cells are evenly scattered, and that thin parts get their share, is [only tested](#whats-only-tested).

**A mask**
- Every usable cell has a different rank, and no rank is skipped. Just the cells that you reserved have none.
- A request for a count from 0 to the mask's size succeeds, and turns on exactly that many cells, none of them reserved.
- A coverage turns on the nearest whole number of cells. `mask.is_on` agrees with that pattern.
- A larger count or coverage includes every cell of a smaller one.
- Outside thin and nearly thin parts, the search for a cluster or a gap finds the best cell by the blur that it's given. It's only tested that this is the right blur, and that the cell then gets the right rank.

**A mask's inks**
- They never share a cell.
- Counts are accepted whenever none is negative and they fit, and each ink gets exactly its count.
- Coverages are accepted whenever each is from 0 to 1 and they total at most 1e-9 over 1. Each ink gets its coverage to within 1.0001 cells plus a billionth of the tile, and one whose coverage is 0 gets nothing.
- Together the inks make the pattern for their total. If that's 1, no usable cell is blank.
- `mask.ink_at` names just the ink whose pattern has that pixel.

**An ink set, asked by counts**
- Counts are accepted whenever there's one for each ink, none is negative and they fit. Each ink gets exactly its count, and the inks never share a cell or take a reserved one.
- An ink whose count is within its fair share has the same cells whatever the other counts are, and any larger count includes them.
- Raising one count, with the others unchanged, never takes a cell from that ink.
- A pixel names just the ink whose pattern has it, and the pattern of them all has just the pixels that have an ink.

**An ink set, asked by coverages**
- Coverages are accepted just when there's one for each ink and each is from 0 to 1. The answer is the one for the counts that `set.counts_for` gives.
- If they total 1 or more, no usable cell is blank. An ink whose coverage is 0 gets nothing.
- In any color, dark ones included, an ink has all the cells of its coverage's nearest count, as far as its fair share.
- If that count is within its fair share, and the coverage is more than 1e-9 under a fair part, the ink has the same cells whatever the others ask for. It's only tested that one at just a fair part gains none, where that's a whole number of cells.
- A dark color, which totals more than 1e-9 over 1, prints as its reduced coverages do. An ink of at most a fair part keeps its coverage. Each of the others gets its coverage times one factor, or a fair part if that's more, and they all total 1. Both hold to within 1e-11.
- After any reduction, each ink gets the nearest count to its coverage, with two exceptions. If those counts overfill the tile, an ink may get fewer, but is never cut below the fair share. If the coverages total 1, to within 1e-9, an ink with the largest coverage may get more.
- In those two cases, it's only tested which ink gives or gains, and that it's just a few cells.

**Masks and sets alike**
- A pixel that's a whole number of tiles away from a cell is looked up as that cell.
- `pattern.cells()` lists each cell that's on just once, in reading order.
- Making a mask or a set always ends, and can only panic at [one check on the blur](#whats-checked-at-run-time). The proof doesn't say how long it takes, and assumes that there's enough memory, and that Stet's sort only looks at the items that it's given.
- No index is out of range and no sum overflows, in any call.

"Nearest" allows for floating-point rounding, so the proofs let a coverage that's halfway between two counts take either. It's only tested that it takes the larger. A decimal that floating point holds as slightly less may take the smaller: 0.145 of 100 cells gives 14.

The compiler also checks that making a mask or a set can't read the clock, the system's random numbers or anything else but its arguments.

## What's checked at run time
Each of a blur's weights has to be from 0 to the weight at its center, or making a mask, a set or a score panics. That's true of any Gaussian, but the prover can't follow `exp`. A test tries it on drawn sizes and radii of every magnitude.

## What's only tested
**Even scatter** is measured, and not proved. These tests draw the seed and a radius from 1 to 2. "Dots" means holes too, and "spacing" is how far apart a level's dots would be in a square grid.

| What's measured | On | The limit |
|-|-|-|
| Gaps, up to 1/8 coverage | Sides from 16 to 48 | Every cell is within 1.25 spacings of a dot |
| The closest dots, up to 1/25 coverage | The same | They're over half a spacing apart |
| Close pairs, at four levels from 1/16 to 1/8 | The same | No dot has two others within 0.4 spacings. The share that have one is 0 up to radius 1.25, at most 4% up to 1.5, and at most 25% up to 2 |
| Clumps, at 15 levels | The same | Each 6 by 6 window is within 7.5 dots of its share, across the seams too |
| Seams | 32 by 33 and 21 by 24 | Windows on a seam are 0.7 to 1.35 times as uneven as those in the middle |
| Whole rows or columns, at every level | Sides from 2 to 40 | No level is that, or close to it |
| Shorter stripes, at five levels from 1/4 to 3/4 | 64 by 64 | Runs of 2, 4 and 6 dots are rarer than by chance, and about as common in rows as in columns. A run may still be long: in 500 seeds, the longest was 18 |
| Shorter stripes, at half | Sides from 2 to 40, one of them under 32 | No run is over 6 dots |
| Beside reserved areas | A grid of bars, and drawn blocks | Neither dots nor holes line the rim, and every usable cell is within 1.5 spacings of a dot |
| Shares, at every level | Sides from 16 to 48, with a solid part and drawn lines, grids or scatters | Over 12 seeds, each part has from 2/3 to 1.5 times its share, wherever that's at least 5 |
| Shares, at every level | Hairlines through a grid, and dashes of up to 12 by 12, beside a solid part | The same, over 12 seeds and 6 |
| A solid part beside a thin one, at three levels up to 1/25 | 48 by 48, with five kinds of thin part | Its dots are over 0.45 spacings apart, and each of its cells is within 1.6 spacings of one |
| Thinly spread usable cells, at 3, 5 and 8 dots | 144 cells in a grid, in a line or at random | Over half of a dot's share of the cells are as near to it as the next dot is. The mask scores under 0.4 |

With a few fixed seeds, tests also measure diagonal stripes, tiles that are one cell wide, some long and narrow ones, and each ink's evenness. They measure the shares of eleven awkward shapes, of a 320 by 320 one, and of a hairline in a scatter and large squares on 256 by 256, how a thin part's dots are scattered, and the rims of a disc, a hole and thick lines. On tiles up to 14 by 9, they compare each choice of a cluster or a gap with a slow model. No test measures the evenness of a mask of over 4,096 cells.

**A set's evenness** is tested with a drawn seed, radius and number of inks. The three promised scores are checked on sides from 64 to 80, and with one seed on 256 by 256 and on 64 by 500. On sides from 16 to 48, each ink scores under 0.6 at four counts from 6 dots to its fair share. Thin parts' shares of each ink are checked at every count up to the fair share, on drawn lines, grids and scatters and on the awkward shapes. So are the rims of a disc, a hole and thick lines, and for an ink's first 32 dots, those of drawn lines, meshes and squares. The limit for a rim is 1.25 times its share, with an allowance for chance in the drawn ones. slow/large_shapes.stet checks shares and rims on tiles of up to 512 by 512, over 20 seeds, and has to be run by hand.

**Time** with reserved cells is at most 8 times the open tile's, for five shapes with five layouts each, and two mixes of solid and thin parts on 400 by 400, in test/speed.stet. To keep it so, a very wide blur takes reserved cells in blocks, and is tested to be within 1% of the exact one. In test/ink_speed.stet, making a set takes at most 3 times as long as a mask for each ink, on six tiles, and a million pixels take under 10 seconds, in light colors or dark ones.

**The mask that a seed gives** is pinned for fifteen cases in tests/pinned.tests, and the set for five, so a change to the method, or to Stet's random numbers, is noticed.

**The clumping score** is checked on known patterns, also where the usable cells are a thin grid, and to be 1 on average over every way to place dots on a small tile.
