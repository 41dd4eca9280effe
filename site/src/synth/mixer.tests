import ./helpers/listening { between, peak, rate, rms, strength_at }
import ./helpers/recording { Tape, device_rates, record_for, record_take }

// Gives what's heard after a cue.
fn play(edit mixer: Mixer, cue: Cue, ms: Int) -> Tape {
  mixer.follow(cue)
  record_for(edit mixer, rate, ms)
}

fn notes_heard(sound: [F64], tuning: Tuning) -> List<Bool> {
  List.filled_by(11, at => strength_at(sound, tuning.hertz(at)) > 0.008)
}

test "each sheep hums its own note" {
  tuning = each(Tuning.noon, Tuning.drizzle, Tuning.evensong)
  at = each(0..11)
  var mixer = Mixer(rate), cue = Cue { ..silence, tuning }
  cue.parts[at] = :hum
  sound = play(edit mixer, cue, 2_000).mono()
  strengths =
    List.filled_by(11, note => strength_at(between(sound, 1_800, 2_000), tuning.hertz(note)))
  for other, strength in strengths { expect other == at or strengths[at] > 2.0 * strength }
}

test "every note of the whole flock can be heard, softly, with no help from the limiter" {
  set_time_limit(120s)
  tuning = each(Tuning.noon, Tuning.drizzle, Tuning.evensong)
  var mixer = Mixer(rate)
  cue = Cue { tuning, parts: [Part.hum; 11] }
  for _ in 0..12 {
    tape = play(edit mixer, cue, 800)
    expect tape.peak() < 0.75 and tape.rms() < 0.1
    expect notes_heard(play(edit mixer, cue, 200).mono(), tuning) == List.filled(11, true)
  }
}

test "a knock is in the first block after its cue, on its own note" {
  at = each(0..11)
  var mixer = Mixer(rate)
  sound = play(edit mixer, Cue { ..silence, tuning: :evensong, knocks: [at] }, 400).mono()
  expect peak(between(sound, 0, 1)) > 0.2
  expect notes_heard(sound, :evensong) == List.filled_by(11, note => note == at)
}

test "low notes are on the left, and high ones on the right" {
  var mixer = Mixer(rate)
  low = play(edit mixer, Cue { ..silence, knocks: [0] }, 800)
  high = play(edit mixer, Cue { ..silence, knocks: [10] }, 800)
  expect rms(low.left) > 2.0 * rms(low.right) and rms(high.right) > 2.0 * rms(high.left)
}

test "a forearm on the keys is turned down and not clipped, and then there's silence" {
  var mixer = Mixer(rate)
  knocks: List<Position> = [0, 1, 2, 3, 4, 5, 6, 7, 8, 9, 10]
  tape = play(edit mixer, Cue { tuning: :noon, parts: [Part.hum; 11], knocks }, 800)
  both = tape.left + tape.right
  expect peak(both) == 0.75 and both.count(sample => sample.abs() > 0.749) < 10
  expect peak(between(play(edit mixer, silence, 100).mono(), 50, 100)) == 0.0
}

test "on any device, a sheep fades in over a quarter of a second, and is gone in 50 ms" {
  device_rate = each(device_rates)
  var mixer = Mixer(device_rate), cue = silence
  cue.parts[4] = :hum
  mixer.follow(cue)
  entry = record_take(edit mixer, device_rate)
  expect 0.0 < entry.between(0, 25).peak() < 0.25 * entry.between(200, 300).peak()

  mixer.follow(silence)
  exit = record_take(edit mixer, device_rate)
  expect exit.between(20, 30).peak() > 0.0 and exit.between(50, 300).peak() == 0.0
}

test "on any device, a knock is immediate, on its note and dry" {
  (device_rate, tuning, at) = (each(device_rates), each(Tuning.all), each(0..11))
  var mixer = Mixer(device_rate)
  mixer.follow(Cue { ..silence, tuning, knocks: [at] })
  tape = record_take(edit mixer, device_rate)
  spectrum = tape.spectrum()
  expect tape.between(0, 1).peak() > 0.15 and 0.005 < tape.between(280, 300).peak() < 0.015
  expect spectrum.around(tuning.hertz(at)) > 0.9 * spectrum.above(0.0)
}
