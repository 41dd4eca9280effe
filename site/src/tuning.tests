expect Tuning.noon.hertz(0) == 196.0
expect Tuning.noon.hertz(7) == 490.0
expect Tuning.drizzle.hertz(4) == 343.0

test "each note is named for the nearest key of a piano" (tuning: Tuning, at: Position) {
  piano = ["A", "B♭", "B", "C", "C♯", "D", "E♭", "E", "F", "F♯", "G", "A♭"]
  semitones = (12.0 * (tuning.hertz(at) / 110.0).log2()).round().to_int_clamped()
  expect tuning.note_name(at) == piano[semitones % 12]
}
