// Adds up weights without losing the light ones.

// A sum of weights, and what rounding has taken from it. A weight that's too light to change a sum
// still counts, since a long path can pass a great many of them.
pub type Sum { rounded: F64, lost: F64 }

pub fn Sum.new() -> Sum { Sum { rounded: 0.0, lost: 0.0 } }

pub fn Sum.add(edit self, weight: F64) {
  rounded = @rounded + weight
  @lost += min(@rounded, weight) - (rounded - max(@rounded, weight))
  @rounded = rounded
}

// A sum that rounding kept just short of overflowing is left as it is.
pub fn Sum.corrected(self) -> F64 {
  corrected = @rounded + @lost
  if corrected.is_finite() { corrected } else { @rounded }
}
