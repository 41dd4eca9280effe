import math { pi }

// One sample for each ear.
pub data Frame { left: F64 = 0.0, right: F64 = 0.0 }

// How much of a sound goes to each ear.
pub type Pan { left: F64, right: F64 }

// `across` runs from 0 on the left to 1 on the right.
pub fn Pan.new(across: F64) -> Pan {
  Pan { left: (across * pi / 2.0).cos(), right: (across * pi / 2.0).sin() }
}

pub fn Frame.add(edit self, sample: F64, pan: Pan) {
  @left += sample * pan.left
  @right += sample * pan.right
}
