// The wave that a throat makes: a note's harmonics, weighted by three resonances that move as the
// mouth opens from "mmm" to "baa".
import math { tau }

const most_harmonics = 16
const highest_hertz = 3600.0

type Resonance { hertz: F64, width: F64, strength: F64 }
Resonance is vector

const closed = [
  Resonance { hertz: 250.0, width: 100.0, strength: 1.0 },
  Resonance { hertz: 950.0, width: 140.0, strength: 0.14 },
  Resonance { hertz: 2300.0, width: 200.0, strength: 0.06 },
]

const open = [
  Resonance { hertz: 740.0, width: 130.0, strength: 1.0 },
  Resonance { hertz: 1320.0, width: 140.0, strength: 0.7 },
  Resonance { hertz: 2750.0, width: 200.0, strength: 0.3 },
]

fn Resonance.response(self, hertz: F64) -> F64 {
  distance = (hertz - @hertz) / @width
  @strength / (1.0 + distance * distance)
}

pub type Throat { weights: [F64; most_harmonics] = [0.0; most_harmonics], phase: F64 = 0.0 }

pub fn Throat.new() -> Throat { Throat {} }

// `mouth` runs from 0, which is shut, to 1. The wave has the same power whatever its shape.
pub fn Throat.shape(edit self, hertz: F64, mouth: F64) {
  @weights.fill(0.0)
  for i in 0..closed.size {
    resonance = closed[i] + (open[i] - closed[i]) * mouth
    for index in 0..most_harmonics {
      harmonic = F64(index + 1)
      fade = (4.0 * (1.0 - harmonic * hertz / highest_hertz)).clamp(0.0, 1.0)
      @weights[index] += fade * resonance.response(harmonic * hertz) / harmonic
    }
  }

  // A firm fundamental keeps a low note from being taken for the octave above it.
  @weights[0] += 0.4
  size = @weights.sum(weight => weight * weight).sqrt()
  for edit weight in @weights { weight /= size }
}

// Moves on by a fraction of a cycle. Each harmonic's sine follows from the two below it.
pub fn Throat.next(edit self, cycles: F64) -> F64 {
  @phase += tau * cycles
  if @phase >= tau { @phase -= tau }

  twice_cosine = 2.0 * @phase.cos()
  var sine = @phase.sin(), below = 0.0, sample = 0.0
  for weight in @weights {
    sample += weight * sine
    above = twice_cosine * sine - below
    below = sine
    sine = above
  }

  sample
}
