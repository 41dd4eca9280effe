// Ways for a test to measure a sound.
import math { tau }

pub const rate = 16_000.0

pub fn peak(samples: [F64]) -> F64 { samples.map(sample => sample.abs()).max() else 0.0 }

pub fn rms(samples: [F64]) -> F64 {
  (samples.sum(sample => sample * sample) / F64(samples.size)).sqrt()
}

// The amplitude at one frequency, seen through a Hann window.
pub fn strength_at(samples: [F64], hertz: F64) -> F64 {
  var real = 0.0, imaginary = 0.0
  for i, sample in samples {
    windowed = sample * (1.0 - (tau * F64(i) / F64(samples.size)).cos())
    real += windowed * (tau * hertz * F64(i) / rate).cos()
    imaginary += windowed * (tau * hertz * F64(i) / rate).sin()
  }

  2.0 * real.hypot(imaginary) / F64(samples.size)
}

// The part of a recording between two times, in milliseconds.
pub fn between(samples: [F64], from_ms: Int, to_ms: Int) -> [F64] {
  samples[16 * from_ms..16 * to_ms]
}
