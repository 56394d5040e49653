// Scales a dark color, whose coverages total over 1, down until they total 1.

part proofs/dark

import ./mask { can_share, running_total }

// A decimal of up to six places is a whole number of these parts, and so is a level of an 8-bit or
// 16-bit picture. Eight full inks have under 2^53 of them, so their sum is exact in floating point.
const parts_in_one = 1e6 * 65_535.0 * 16_384.0

// Dividing the coverages themselves would lose ties. It turns 0.6 and 1 into 0.37499999999999994
// and 0.625, and on 900 cells the first then rounds down, where 0.375 rounds up.
pub fn scaled_down(coverages: [F64]) -> List<F64> {
  spec total = running_total(coverages, coverages.size)

  proved require coverages.size <= 8 and are_coverages(coverages) and total >= 1.0
  claim never panics
  claim result.size == coverages.size and are_coverages(result)
  claim (running_total(result, result.size) - 1.0).abs() <= 1e-11
  claim every ink, coverage in coverages { is_share_of(result[ink], coverage, total) }

  var whole = 0.0
  for ink, coverage in coverages {
    invariant is_in_parts(whole, running_total(coverages, ink), ink)
    invariant every i in 0..ink { parts_in(coverages[i]) <= whole }

    proof one_more_in_parts(whole, running_total(coverages, ink), ink, coverage)
    whole += parts_in(coverage)
  }

  shares = coverages.map(coverage => parts_in(coverage) / whole)
  prove every ink, coverage in coverages { is_share_of(shares[ink], coverage, total) } by {
    parts_give_the_share(coverage, whole, total, coverages.size)
  }

  proof shares_add_up(shares, coverages, total, coverages.size)
  shares
}

fn parts_in(coverage: F64) -> F64 { (coverage * parts_in_one).round() }

// Whether each is from 0 to 1.
pub spec fn are_coverages(coverages: [F64]) -> Bool {
  every coverage in coverages { 0.0 <= coverage <= 1.0 }
}

// Whether the coverages total more than 1e-9 over 1.
pub spec fn is_dark(coverages: [F64]) -> Bool {
  running_total(coverages, coverages.size) > 1.0 + 1e-9
}

// Whether a share is a coverage over the total, to within floating-point rounding. 0 stays 0.
pub spec fn is_share_of(share: F64, coverage: F64, total: F64) -> Bool {
  0.0 <= share <= 1.0
    and (share * total - coverage).abs() <= 1e-13
    and (coverage > 0.0 or share == 0.0)
}
