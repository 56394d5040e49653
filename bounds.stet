// How large the numbers in a search for a cluster or a gap can be, which shows that none overflows.
//
// Each bound follows from those above it. The largest, `max_tightness` and `full_room`, have to
// stay under `max_adjustable`, and the proofs fail if they don't. No answer depends on their
// values.

import ./blur { max_blurred, max_weight, safe_limit }

// A main blur, and a fine one on a small tile.
pub const max_blurs = 2

// What they can add up to in one cell.
pub const max_sum = max_blurs * max_blurred

// A background is a share of the reserved cells' sum, and a byte of jitter. The share is at most 1,
// but the proofs leave a margin for rounding in it, and a larger one in the product.
pub const max_share = 1.001
pub const max_from_reserved = max_sum + max_sum / 100
pub const max_background = max_from_reserved + 255

// `set_aside` gives the rest this lead over scores of up to `most`. The blurs can't make it up.
pub fn lead_over(most: Int) -> Int {
  proved require 0 <= most < safe_limit

  most + max_sum + 1
}

// A mask's scores are its backgrounds.
pub const max_crowd_background = max_background + lead_over(max_background)

// A crowd adds this to each member's crowding. It's more than any crowding, so the peak is always a
// member.
pub const membership = max_crowd_background + max_sum + 1
pub const max_tightness = 2 * membership

// A set counts an ink's own dots in full, and all of the dots at half. So it has one and a half
// backgrounds, and as many sums. Its stronger jitter is far less than another half of a background.
pub const max_round_background = 2 * max_background
pub const max_crowding = max_round_background + max_sum + max_sum / 2

// A set's scores are its cells' room, which is how far under that their crowding is.
pub const max_room = max_crowding + lead_over(max_crowding)

// The gaps add this to each free cell's room. It outlasts a tile full of dots, so the peak is
// always a free cell.
pub const spare_room = max_sum + 1
pub const full_room = max_room + spare_room

// A weight can safely be added to a number of this size, or taken from it.
pub const max_adjustable = safe_limit - max_weight - 1
