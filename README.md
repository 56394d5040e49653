# voidcluster
This Stet package chooses an order for switching on the cells of a repeating tile, so that the cells that are on are always evenly scattered. Use it to halftone a picture, to dissolve one picture into another, or to pick sparse samples, without clumps, stripes or seams.

It makes two things:
- A **mask** ranks the cells by the void-and-cluster method. Use one for a single ink, or when only the total of several inks has to be even.
- An **ink set** gives each of 2 to 8 inks its own even cells. Use one for color.

A **coverage** is the fraction of the usable cells that are on, from 0 to 1. A cell is usable unless you've **reserved** it, and then it's never on.

Add the package to your project with `stet add PATH/TO/THIS/FOLDER local/voidcluster`. Each example below is a whole program.

## Make a mask, and halftone with it
```stet
import random
import local/voidcluster { Cell, Tile }

fn main() {
  tile = Tile(64, 64, reserved: [Cell { x: 0, y: 0 }])
  var rng = random.new(42)
  mask = voidcluster.generate(tile, radius: 1.5, edit rng)

  Console.print("{mask.pattern(0.25).count()}")  // 1024
  Console.print("{mask.inks([0.2, 0.1, 0.3]).map(ink => ink.count())}")  // [819, 410, 1228]

  // This draws a gray ramp. The tile repeats, so a picture can be any size.
  for y in 0..12 {
    var line = ""
    for x in 0..72 {
      darkness = F64(x) / 71.0
      line.add(if mask.is_on(x, y, darkness) { "#" } else { " " })
    }

    Console.print(line)
  }
}
```

The radius is the standard deviation, in cells, of the blur that finds clusters and gaps. A radius of 1.5 suits most uses, and a smaller one keeps more dots from touching. The same tile, radius and random numbers always give the same mask.

| Call | What it gives |
|-|-|
| `mask.is_on(x, y, coverage)`, `mask.ink_at(x, y, coverages)` | The answer for one pixel. Inks are numbered from 0. |
| `mask.pattern(coverage)`, `mask.pattern_with_count(count)` | The pattern of cells that are on |
| `mask.inks(coverages)`, `mask.inks_with_counts(counts)` | A pattern for each ink |
| `mask.size()`, `mask.count_for(coverage)` | The number of usable cells, and how many a coverage turns on |
| `mask.rank_at(x, y)`, `mask.cell_with_rank(rank)` | A cell's rank, from 0, or a rank's cell, or none |
| `pattern.is_on(x, y)`, `pattern.count()`, `pattern.cells()` | What's on in a pattern |
| `pattern.clumping()` | A score that's near 0 for even dots, 1 on average for random ones, and more for clumps |
| `mask.clumping()` | The mean score at 15 evenly spaced coverages |

A bad size, reserved cell, radius, number of inks, count or coverage fails with a `Problem` that says why. So do counts that don't fit, and a mask's coverages if they total over 1.

For a longer example, run `stet run demo/main.stet`.

## Make an ink set, and halftone in color
```stet
import random
import local/voidcluster { Tile }

fn main() {
  var rng = random.new(1)
  set = voidcluster.generate_ink_set(Tile(64, 64), inks: 4, radius: 1.5, edit rng)

  Console.print("{set.counts_for([0.2, 0.01, 0.01, 0.01])}")  // [819, 41, 41, 41]

  // A deep blue, of 90% cyan and 60% magenta, prints as 60% and 40%.
  Console.print("{set.counts_for([0.9, 0.6, 0.0, 0.0])}")  // [2458, 1638, 0, 0]

  // This fades from magenta to cyan, over an even tint of yellow.
  letters = ["C", "M", "Y", "K"]
  for y in 0..12 {
    var line = ""
    for x in 0..72 {
      color = [F64(x) / 100.0, F64(71 - x) / 100.0, 0.05, 0.0]
      line.add(if set.ink_at(x, y, color) is some(ink) { letters[ink] } else { " " })
    }

    Console.print(line)
  }
}
```

| Call | What it gives |
|-|-|
| `set.ink_at(x, y, coverages)`, `set.ink_at_with_counts(x, y, counts)` | The ink at one pixel, or none |
| `set.inks(coverages)`, `set.inks_with_counts(counts)` | A pattern for each ink |
| `set.together(coverages)`, `set.together_with_counts(counts)` | The pattern of all of the inks |
| `set.counts_for(coverages)` | The counts that those coverages become |
| `set.tile()`, `set.ink_count`, `set.size()`, `set.fair_share()` | Its tile, inks, usable cells and fair share |

The **fair share** is the usable cells over the number of inks, rounded down. Up to that count, an ink's cells stay put whatever the other inks ask for. Beyond it, the ink keeps those cells and borrows unused ones, and only the borrowed ones may move.

A **dark color** is one whose coverages total more than 1e-9 over 1, and a set reduces it to a total of 1. An ink keeps its coverage if it asks for at most a **fair part**, which is 1 over the number of inks. The others are multiplied by one factor, except that none goes below a fair part.

Each coverage is then rounded alone. If the counts overfill the tile, cells are taken back one at a time from the ink that has most, the last on a tie. If the coverages total 1, to within 1e-9, any blank cells go to the ink with the largest coverage, the first on a tie.

## Limits
- **Even scatter is promised for a radius from 1 to 2.** A larger radius is slower and grainier, and by about 8 it's no better than random. Two touching dots don't count as a clump.
- **Of a mask's inks, only the first and the total are promised to be even.** The inks take consecutive runs of ranks, so changing one moves those after it, and a light ink after a heavy one is little better than random.
- **A set's scores are promised on open tiles of 64 by 64 and up.** Each ink scores under 0.25 from 0.5% to 10%, and under 0.7 alone from 10% to 90%. If all of the inks are equal, at 0.5% to 2%, they score under 0.2 together. Under about 16 by 16, a mask does better.
- **A set's ink is grainier once it borrows,** so don't ask for more inks than you'll use. A nearly solid color's blanks aren't even, and a set's very first dot falls near the top of the tile.
- **A dark color may change its hue,** since only the heavy inks give way. To keep the hue, divide each coverage by their total first. On a small tile, rounding can change the hue too.
- **Narrow tiles may have lines.** A tile that's one cell wide or high can't avoid them, and nor can some layouts of reserved cells. A set's ink may be whole rows or columns on a tile that's 2 cells wide, or on 3 by 5, and so may two inks together on tiles up to about 6 by 8.
- **Thin shapes get only about their share.** On a tile that has a solid area, which is any wholly usable 5 by 5 box, a thin shape gets from two thirds to one and a half times its share, averaged over seeds, wherever that share is at least 5. That goes for a mask's dots and holes, and for a set's inks up to the fair share. It covers lines, squares, dashes, and grids or scatters whose cells are up to 4 apart. Their dots are less even than a solid area's. Two shapes that touch or overlap may be counted as one, and then either may fall just outside that range.
- **Some shapes may be starved.** They are the rims and ragged fringes of a solid area, solid strips under 5 cells wide, and the thin shapes of a tile that has no solid area.
- **A coverage that's halfway between two counts takes the larger,** unless floating point holds it as slightly less. So 0.125 of 100 cells gives 13, but 0.145 gives 14.
- **The clumping score doesn't see fine, regular stripes.** With reserved cells, a single dot on an outlying cell may score far over 1.
- **A large tile takes seconds to make.** A mask takes about 0.25 s for 256 by 256, and 7 s for 1024 by 1024. A set takes up to about as long as a mask for each ink. Reserved cells can make either take about six times as long, and at most eight. Making one needs 50 to 60 bytes for each cell, or about 100 with thin shapes. Halftoning a million pixels then takes under 0.2 s.
- **A stored seed may give another mask or set in another version,** if the tile has reserved cells.

## What's proved
The compiler proves these for every input. They're about counts, and about which cells may be shared or may move. The promises about several calls are in promises/, and the others are claims on the calls themselves.

**For a mask:**
- Every usable cell has a different rank, and no rank is skipped. Just the cells that you reserved have none.
- Any count from 0 to the mask's size turns on exactly that many usable cells, and a coverage turns on the nearest count. A larger request includes every cell of a smaller one.
- Inks that fit are accepted, and never share a cell. Each gets exactly its count, or its coverage to within 1.0001 cells plus a billionth of the tile.
- Together the inks make the pattern for their total. If that's 1, no usable cell is blank.

**For a set:**
- Counts that fit are accepted. Each ink gets exactly its count, and the inks never share a cell or take a reserved one.
- An ink whose count is within the fair share has the same cells whatever the other counts are, and any larger count includes them. Raising one count alone never takes a cell from that ink.
- Any coverages from 0 to 1 are accepted, given one for each ink, and they give what their counts do. If they total 1 or more, no usable cell is blank.
- In any color, an ink has all the cells of its coverage's nearest count, as far as the fair share. It has just those if that count is within the fair share, and the coverage is more than 1e-9 under a fair part.
- A dark color prints as its reduced coverages do, and those follow the rule above to within 1e-11.
- After any reduction, each ink gets its nearest count, with two exceptions. If those counts overfill the tile, an ink may be cut, but never below the fair share. If the coverages total 1, to within 1e-9, an ink with the largest coverage may get more.

**For both:**
- A pixel's answer agrees with the patterns, and is the same a whole number of tiles away.
- An ink whose coverage is 0 gets nothing.
- `pattern.cells()` lists each cell that's on just once, in reading order.
- No index is out of range, and no sum overflows.
- Making a mask or a set reads nothing but its arguments, and always ends. It can only panic if one of the blur's weights is negative or above its center's. No Gaussian has such a weight, but the prover can't follow `exp`, so that's checked on every call.

The proofs assume that there's enough memory, and that Stet's own library, such as its sort, works as it says. They let a coverage that's halfway between two counts take either.

## What's only tested
- **Even scatter is measured, and not proved.** With drawn seeds and radii, tests measure gaps, close pairs, clumps, seams and stripes on masks of up to 4,096 usable cells. They check a set's promised scores on sides from 64 to 80, and on three larger tiles.
- **Thin shapes get their share, and dots don't line the rims of reserved areas.** Tests check both on drawn and fixed shapes. slow/large_shapes.stet does so on tiles of up to 512 by 512, and has to be built and run by hand.
- **Each rank goes to the tightest cluster or the largest gap.** On small tiles, tests compare each choice with a slow model.
- **Rounding follows the rules above.** Tests check which way a half goes, and which ink gives or gains cells, and how many.
- **The clumping score means what it says.** It's checked on known patterns, and to average 1 over every way to place dots on a small tile.
- **Time stays within its limits.** Scripts in test/ check that reserved cells take at most 8 times as long as an open tile, and a set at most 3 times as long as a mask for each ink.
- **Some seeds' masks and sets are pinned** in tests/pinned.tests, so that a change to them is noticed.

To run the proofs and the tests, use `stet prove --thorough`, and then `stet test --thorough --scripts`.

## Finding your way in the code
voidcluster.stet is what users import. ranking.stet makes a mask, dealing.stet makes a set, and scatter.stet has what they share. The head of thin.stet explains how thin shapes are handled. coverage.stet has the rules on coverages, and bounds.stet says why the sums fit.
