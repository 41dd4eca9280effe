// A plain model of where strict time puts a ball, which shares no code with steps.stet.

// Halve the round, try every step, and let the later one win a tie. Halving is exact in floating
// point.
pub fn step_by_search(ms: Int, length_ms: Int) -> Int {
  var step_ms = F64(length_ms), best = 0.0, next = 0.0
  while step_ms > 200.0 { step_ms /= 2.0 }
  while next <= F64(length_ms) {
    if (next - F64(ms)).abs() <= (best - F64(ms)).abs() { best = next }
    next += step_ms
  }

  (best.floor().to_int() else panic("a step is in the round")) % length_ms
}
