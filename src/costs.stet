// Searches add up costs, which are negated logarithms of strengths, because the strength of a long
// path underflows.

// Costs are whole numbers, with this many to a halving of strength. So their sums are exact, and
// equally strong paths tie in whatever order their steps come. Otherwise a search would redo its
// work for each rounding error. A step's cost is right to 4 parts in 10^16, which keeps the
// comparison of two paths of a million steps within one part in 10^9.
pub const halving_cost = 1 << 52

// What a step costs. No two weights are 2^12 halvings apart, so it fits. A path's cost is an i128.
pub type StepCost = u64

// What it costs to divide a strength by `value`. The exponent is kept apart, since it would crowd
// out the last digits of the logarithm of a very large or small value.
pub fn scaled_log(value: F64) -> Int {
  (fraction, exponent) = value.frexp()
  rest =
    (fraction.log2() * F64(halving_cost)).round().to_int() else panic("it's finite and above 0")
  exponent * halving_cost + rest
}
