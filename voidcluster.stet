// Threshold masks whose every fill level is evenly scattered, made by the void-and-cluster method.

pub module

import ./mask
import ./pattern
import ./problem
import ./tile

pub type Cell = tile.Cell
pub type Tile = tile.Tile
pub type Mask = mask.Mask
pub type Pattern = pattern.Pattern
pub type Problem = problem.Problem
