# voidcluster
A Stet package that makes evenly scattered threshold masks, for halftones, dissolves and sparse sampling. It ranks the cells of a repeating tile by the void-and-cluster method. At a radius from 1 to 2, switching cells on in that order leaves no clumps, stripes or seams, and several inks can share one tile.

Add it to your project with `stet add PATH/TO/THIS/FOLDER local/voidcluster`, and then:

```stet
import random
import local/voidcluster { Cell, Tile }

fn main() {
  tile = Tile(64, 64, reserved: [Cell { x: 0, y: 0 }])
  var rng = random.new(42)
  mask = voidcluster.generate(tile, radius: 1.5, edit rng)

  samples = mask.pattern_with_count(100).cells()
  Console.print("{samples.size} samples")  // 100 samples

  // The tile repeats, so a pixel can be anywhere.
  if mask.is_on(1000, -3, coverage: 0.25) { Console.print("a 25% gray has a dot here") }

  inks = mask.inks([0.2, 0.1, 0.3])
  Console.print("{inks.map(ink => ink.count())}")  // [819, 410, 1228]
  Console.print(mask.clumping().to_fixed(2))  // 0.13
}
```

demo/main.stet draws a gray ramp and three inks in the terminal. Build it with `stet build demo/main.stet -o tmp/demo`, and run `tmp/demo`.

## Calls
| Call | What it gives |
|-|-|
| `Tile(width, height, reserved)` | A tile. Reserved cells are optional. They get no rank, and are never on. |
| `generate(tile, radius, edit rng)` | A mask. `rng` is a `random.Rng`. |
| `mask.size()` | The number of usable cells. Ranks start at 0. |
| `mask.rank_at(x, y)`, `mask.cell_with_rank(rank)` | A cell's rank or a rank's cell, or none. |
| `mask.pattern_with_count(count)` | A pattern with exactly that many cells on. |
| `mask.pattern(coverage)` | A pattern for a share of the usable cells, from 0 to 1. `mask.count_for(coverage)` is its count. |
| `mask.inks_with_counts(counts)`, `mask.inks(coverages)` | A pattern for each ink. |
| `mask.is_on(x, y, coverage)`, `mask.ink_at(x, y, coverages)` | The answer for one pixel, without making a pattern. |
| `pattern.is_on(x, y)`, `pattern.count()`, `pattern.cells()` | What's on in a pattern. |
| `pattern.clumping()` | A score: near 0 for evenly spaced dots, 1 on average for random ones, and more for clumps. It doesn't see fine, regular stripes. |
| `mask.clumping()` | The mean score at 15 evenly spaced coverages. |

A bad size, reserved cell, radius, count or coverage fails with a `Problem` that says why, and so do inks that need more than the tile has.

**The radius** is the blur's standard deviation, in cells. 1.5 is usual, and even scatter is promised from 1 to 2. Others are accepted, but a larger one makes a large tile's middle tones grainier, and by about 8 they're no better than random. Where dots or holes are sparse, the blur widens by itself to reach their neighbors.

**Small tiles,** whose shorter side is from 2 to 31 cells, also get a fine blur that keeps dots from touching, so that they don't join up into solid rows or columns. The radius makes less difference there, and on the smallest tiles it may make none. A tile that's one cell wide or high can't avoid lines, and nor can some layouts of reserved cells.

**Inks** take consecutive runs of ranks, so together they make the pattern for their total. The first ink alone is as even as any pattern, and the later ones are somewhat less so. Put the most visible ink first.

**Time,** at radius 1.5, was 0.02 s for 64 by 64, 0.25 s for 256 by 256, 7 s for 1024 by 1024 and 40 s for 2048 by 2048, with about 50 bytes of memory for each cell. A larger radius takes longer. Many reserved cells add time that grows with the number of cells times the longer side: with 44% reserved, 256 by 256 took 0.5 s, and 1024 by 1024 took 26 s.

## What's proved
These hold for every call that returns:
- Every usable cell has a different rank, and no rank is skipped. Just the cells that you reserved have none.
- A request for a count from 0 to the mask's size succeeds, and turns on exactly that many cells, none of them reserved.
- A coverage turns on the nearest whole number of cells, to within floating-point rounding. `mask.is_on` agrees with that pattern.
- A larger count or coverage includes every cell of a smaller one.
- Inks' patterns never share a cell. Counts are accepted whenever none is negative and they fit, and each ink gets exactly its count.

## What's only tested
- That the levels are evenly scattered. Tests measure the closest dots, the widest gaps, stripes and the cells beside reserved areas, and compare each choice of a cluster or a gap with a slow model.
- That no level is whole rows or whole columns, or close to that, on a tile of at least 2 by 2 with no reserved cells, at a radius from 1 to 2. Tests draw tiles up to 40 by 40, radii and seeds, and try some longer, narrow tiles.
- That the same tile, radius and random numbers give the same mask.
- Turning inks' coverages into counts, each within one cell, and that `ink_at` agrees with their patterns.
- The clumping score, and that lookups outside the tile wrap around.
- That generating a mask ends, and doesn't panic. The search's indexes and sums are checked at run time.
