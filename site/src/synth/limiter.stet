// Keeps the sound soft. It turns a loud moment down as a whole, which doesn't buzz as clipping
// does.
import ./stereo { Frame }

const ceiling = 0.75
const recovery_seconds = 0.4

pub type Limiter { recovery: F64, gain: F64 = 1.0 }

pub fn Limiter.new(rate: F64) -> Limiter { Limiter { recovery: 1.0 / (recovery_seconds * rate) } }

pub fn Limiter.pass(edit self, frame: Frame) -> (F32, F32) {
  peak = max(frame.left.abs(), frame.right.abs())
  @gain = min(1.0, @gain + @recovery)
  if peak * @gain > ceiling { @gain = ceiling / peak }
  (capped(frame.left * @gain), capped(frame.right * @gain))
}

// This only catches a rounding error, or a sample that isn't a number.
fn capped(sample: F64) -> F32 {
  claim result.abs() <= 0.75

  if sample.is_nan() { 0.0 } else { F32(sample.clamp(-ceiling, ceiling)) }
}
