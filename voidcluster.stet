// Threshold masks whose every fill level is evenly scattered, made by the void-and-cluster method.

pub module

// Every index, sum and contract in the package has to be proved, in code that's added later too.
must only panic explicitly

import random
import ./allotment
import ./blur { weight_at }
import ./dealing
import ./ink_set
import ./mask
import ./pattern
import ./problem
import ./ranking
import ./tile

pub type Cell = tile.Cell
pub type Tile = tile.Tile
pub type Mask = mask.Mask
pub type InkSet = ink_set.InkSet
pub type InkCount = allotment.InkCount
pub type Pattern = pattern.Pattern
pub type Problem = problem.Problem

// Ranks a tile's usable cells. The radius is the blur's standard deviation in cells, and 1.5 suits
// most uses. Even scatter is promised for radii from 1 to 2. The same tile, radius and random
// numbers give the same mask.
pub fn generate(tile: Tile, radius: F64, edit rng: random.Rng) -> Mask fails Problem uses nothing {
  claim succeeds == (radius.is_finite() and radius > 0.0)
  claim if succeeds { result.tile == tile }
  claim terminates
  claim never panics except [weight_at]

  if not (radius.is_finite() and radius > 0.0) { fail :bad_radius(radius) }
  ranking.rank_cells(tile, radius, edit rng)
}

// Gives each of 2 to 8 inks its own evenly scattered cells. The radius is as for a mask. The same
// tile, number of inks, radius and random numbers give the same set.
pub fn generate_ink_set(tile: Tile, inks: Int, radius: F64, edit rng: random.Rng) -> InkSet
    fails Problem uses nothing {
  claim succeeds == (2 <= inks <= 8 and radius.is_finite() and radius > 0.0)
  claim if succeeds { result.tile() == tile and result.ink_count == inks }
  claim terminates
  claim never panics except [weight_at]

  if not (2 <= inks <= 8) { fail :bad_ink_count(inks) }
  if not (radius.is_finite() and radius > 0.0) { fail :bad_radius(radius) }
  InkSet.of(dealing.deal_cells(tile, inks, radius, edit rng), inks)
}
