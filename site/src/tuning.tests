expect Tuning.noon.hertz(0) == 196.0
expect Tuning.noon.hertz(7) == 490.0
expect Tuning.drizzle.hertz(4) == 343.0

test "each note is named for the nearest key of a piano" (tuning: Tuning, at: Position) {
  piano = ["A", "B♭", "B", "C", "C♯", "D", "E♭", "E", "F", "F♯", "G", "A♭"]
  semitones = (12.0 * (tuning.hertz(at) / 110.0).log2()).round().to_int_clamped()
  expect tuning.note_name(at) == piano[semitones % 12]
}

// The tests of the sound ask `hertz` where to listen, so they can't notice a slip in it.
test "each tuning is two octaves of pure intervals on G" (at: Position) {
  for (tuning, ratios) in [
    (Tuning.noon, [1.0, 9.0 / 8.0, 5.0 / 4.0, 3.0 / 2.0, 5.0 / 3.0]),
    (Tuning.drizzle, [1.0, 9.0 / 8.0, 4.0 / 3.0, 3.0 / 2.0, 7.0 / 4.0]),
    (Tuning.evensong, [1.0, 6.0 / 5.0, 4.0 / 3.0, 3.0 / 2.0, 9.0 / 5.0]),
  ] {
    expect (tuning.hertz(at) - [196.0, 392.0, 784.0][at / 5] * ratios[at % 5]).abs() < 1e-9
  }
}
