// Says when a path is too weak to spend any of the budget on.

import ./weighted { scaled_log }

// The cost of one part in 10^9, which is more than rounding can come to between two paths of a
// million nodes. Allowing for it keeps a path that's exactly at the cutoff.
const tolerance = scaled_log(1.0 + 1e-9)

// It compares costs, since strengths can underflow. It's no part of a `Question`, so that the
// searches can't see it, and find the same paths whatever it is.
pub type Cutoff {
  // How much more than the strongest path another may cost. A cutoff of 0 sets no limit.
  pub readonly margin: i128?,
}

// Returns none unless `fraction` is a number from 0 to 1.
pub fn Cutoff.of(fraction: F64) -> Cutoff? {
  claim (result is not none) == (0.0 <= fraction <= 1.0)
  claim if result is some(cutoff) { (cutoff.margin is none) == (fraction == 0.0) }

  if not (0.0 <= fraction <= 1.0) { return none }
  if fraction == 0.0 { return Cutoff { margin: none } }
  Cutoff { margin: i128(tolerance) - scaled_log(fraction) }
}

// Whether a path that costs `cost` falls below the cutoff, next to one that costs `earlier`.
pub fn Cutoff.rejects(self, cost: i128, earlier: i128) -> Bool {
  @margin is some(margin) and cost - earlier > margin
}
