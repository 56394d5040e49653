// The package's promises about several calls, in terms of what a user can see. Each is a
// `pub proof fn`, and proofs/proved.stet has the lemmas that are only steps toward them. A promise
// about one call is a claim on that function.

part promises/masks, promises/sets_by_count, promises/sets_by_coverage, proofs/proved

import ./allotment {
  Allotment, full_counts_give_every_rank, own_ranks_come_first, raising_keeps_ranks,
}
import ./coverage {
  are_coverages, can_share, darker_has_no_fewer, equal_coverages_round_alike, fair_part, is_dark,
  is_solid, just_dark_colors_are_too_much, light_inks_fit, nearest_count, nearly_all_is_all,
  rounding_allowance, running_total,
}
import ./dark { reduce }
import ./ink_counts { may_gain }
import ./ink_set { InkSet }
import ./mask { Mask, cells_for }
import ./pattern { Pattern }
import ./tile { Cell, Tile, max_cells }

// The claims share this constant with the code, so this is what holds them to the promised number.
pub proof fn the_allowance_is_a_billionth() { claim rounding_allowance == 1e-9 }
