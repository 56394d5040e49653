// Scales a dark color, whose coverages total over 1, down until they total 1.

// A decimal of up to six places is a whole number of these parts, and so is a level of an 8-bit or
// 16-bit picture. Eight full inks have under 2^53 of them, so their sum is exact in floating point.
const parts_in_one = 1e6 * 65_535.0 * 16_384.0

// Dividing the coverages themselves would lose ties. It turns 0.6 and 1 into 0.37499999999999994
// and 0.625, and on 900 cells the first then rounds down, where 0.375 rounds up.
pub fn scaled_down(coverages: [F64]) -> List<F64> {
  var whole = 0.0
  for coverage in coverages { whole += parts_in(coverage) }
  coverages.map(coverage => parts_in(coverage) / whole)
}

fn parts_in(coverage: F64) -> F64 { (coverage * parts_in_one).round() }

// Whether each is from 0 to 1.
pub spec fn are_coverages(coverages: [F64]) -> Bool {
  every coverage in coverages { 0.0 <= coverage <= 1.0 }
}
