// Scores how clumped a set of dots is.

import ./blur { Blur }
import ./spacing { Spacing }
import ./tile { Tile }

// Blurs the dots by half of their spacing, and adds up the squares of how far each cell is from an
// even gray. The score is that sum, over its mean for all the ways to place as many dots.
pub fn score(tile: Tile, on: [Bool]) -> F64 {
  proved require on.size == tile.usable.size
    and every index, is_on in on { tile.usable[index] or not is_on }

  usable = tile.usable.count(is_usable => is_usable)
  dots = on.count(is_on => is_on)
  if dots == 0 or dots == usable { return 0.0 }

  // Above half coverage, it's the holes that stand out.
  blur = Blur(tile, 0.5 * Spacing(tile).of(min(dots, usable - dots)))
  blurred_dots = blur.apply(on)

  blurred_reserved = blur.of_reserved(tile)
  whole_blur = blur.total_weight()
  coverage = F64(dots) / F64(usable)

  var unevenness = 0.0, usable_squares = 0.0
  for index, reserved in blurred_reserved {
    blurred_usable = F64(whole_blur - reserved)
    unevenness += (F64(blurred_dots[index]) - coverage * blurred_usable).powi(2)
    usable_squares += blurred_usable.powi(2)
  }

  // This is the variance of a weighted sum over a sample that's drawn without replacement.
  n = F64(usable)
  weight_squares = n * F64(blur.across.sum_of_squares()) * F64(blur.down.sum_of_squares())
  by_chance = coverage * (1.0 - coverage) * n / (n - 1.0) * (weight_squares - usable_squares / n)
  unevenness / by_chance
}
