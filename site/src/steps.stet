// The steps that a round is divided into, in strict time.
import ./phrase { Ball, Beat, Length }

const longest_step_ms = 200

// This is half of that. Only the claims use it, so it's written out and can't drift with the code.
pub const longest_move_ms = 100

// The round is halved until a step is short enough, and no further.
pub fn step_count(length_ms: Length) -> Int {
  claim result is 8 | 16 | 32 | 64 | 128 | 256
  claim 100 * result < length_ms <= 200 * result

  var count = 1
  while length_ms > longest_step_ms * count { count *= 2 }
  count
}

// A tie goes to the later step. Step number `count` is the end of the round.
fn nearest_step(ms: Beat, length_ms: Length, count: Int) -> Int {
  proved require ms < length_ms and count is 8 | 16 | 32 | 64 | 128 | 256
  claim 0 <= result <= count
  claim -length_ms < 2 * (result * length_ms - ms * count) <= length_ms

  (2 * ms * count + length_ms) / (2 * length_ms)
}

// When a ball is bowled. The end of the round counts as its top.
pub fn time_of(ball: Ball, length_ms: Length, is_strict: Bool) -> Beat {
  proved require ball.ms < length_ms
  claim result < length_ms and (is_strict or result == ball.ms)

  spec steps = step_count(length_ms)
  claim if is_strict {
    result == (nearest_step(ball.ms, length_ms, steps) % steps) * length_ms / steps
  }

  // No ball moves by more than half a step, but for the millisecond that rounding can take off.
  spec moved_ms = if result == 0 {
    min(ball.ms, length_ms - ball.ms)
  } else {
    (result - ball.ms).abs()
  }

  claim 2 * steps * (moved_ms - 1) < length_ms and moved_ms <= longest_move_ms

  if not is_strict { return ball.ms }
  count = step_count(length_ms)
  step = nearest_step(ball.ms, length_ms, count)
  if step == count { 0 } else { step * length_ms / count }
}
