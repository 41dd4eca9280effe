// Keeps the sound soft. It turns a loud moment down as a whole, which doesn't buzz as clipping
// does.
import ./stereo { Frame }

const ceiling = 0.75
const recovery_seconds = 0.4

pub type Limiter { recovery: F64, gain: F64 = 1.0 }

pub fn Limiter.new(rate: F64) -> Limiter {
  claim result.gain == 1.0

  // At any rate that a browser allows, the gain takes 0.4 s to come all the way back.
  claim if 3_000.0 <= rate <= 768_000.0 {
    0.0 < result.recovery < 0.001 and (0.4 * rate * result.recovery - 1.0).abs() <= 1e-9
  }

  Limiter { recovery: 1.0 / (recovery_seconds * rate) }
}

pub fn Limiter.pass(edit self, frame: Frame) -> (F32, F32) {
  spec is_ordinary = frame.left.abs() <= 1e6
    and frame.right.abs() <= 1e6
    and 0.0 <= old @gain <= 1.0
    and 0.0 <= old @recovery <= 1.0

  // Both ears are scaled by one gain, so the cap never takes off more than a rounding error.
  claim if is_ordinary {
    (F64(result.0) - frame.left * @gain).abs() <= 1e-6
      and (F64(result.1) - frame.right * @gain).abs() <= 1e-6
  }

  // A clipper is a gain that springs back. This one can only creep.
  claim if is_ordinary { 0.0 <= @gain <= min(1.0, old @gain + @recovery) }

  // It's held down no further than the ceiling needs.
  claim if is_ordinary {
    @gain == min(1.0, old @gain + @recovery)
      or max(frame.left.abs(), frame.right.abs()) * @gain >= 0.749
  }

  peak = max(frame.left.abs(), frame.right.abs())
  @gain = min(1.0, @gain + @recovery)
  if peak * @gain > ceiling { @gain = ceiling / peak }
  (capped(frame.left * @gain), capped(frame.right * @gain))
}

// This only catches a rounding error, or a sample that isn't a number.
fn capped(sample: F64) -> F32 {
  claim result.abs() <= 0.75

  if sample.is_nan() { 0.0 } else { F32(sample.clamp(-ceiling, ceiling)) }
}
