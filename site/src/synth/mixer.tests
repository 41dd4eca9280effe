import ./helpers/listening { between, peak, rate, rms, strength_at }
import ./helpers/recording { device_rates, record_take }

// Gives what each ear hears after a cue.
fn record_ears(edit mixer: Mixer, cue: Cue, ms: Int) -> (List<F64>, List<F64>) {
  mixer.follow(cue)
  var left = List<F64>(), right = List<F64>(), block = [F32(0.0); 128]
  for _ in 0..ms / 4 {
    mixer.fill(edit block)
    for pair in block.chunks(2) {
      left.push(F64(pair[0]))
      right.push(F64(pair[1]))
    }
  }

  (left, right)
}

fn record(edit mixer: Mixer, cue: Cue, ms: Int) -> List<F64> {
  (left, right) = record_ears(edit mixer, cue, ms)
  List.filled_by(left.size, i => left[i] + right[i])
}

fn notes_heard(sound: [F64], tuning: Tuning) -> List<Bool> {
  List.filled_by(11, at => strength_at(sound, tuning.hertz(at)) > 0.008)
}

test "each sheep hums its own note" {
  tuning = each(Tuning.noon, Tuning.drizzle, Tuning.evensong)
  at = each(0..11)
  var mixer = Mixer(rate), cue = Cue { ..silence, tuning }
  cue.parts[at] = :hum
  sound = record(edit mixer, cue, 2_000)
  strengths =
    List.filled_by(11, note => strength_at(between(sound, 1_800, 2_000), tuning.hertz(note)))
  for other, strength in strengths { expect other == at or strengths[at] > 2.0 * strength }
}

test "every note of the whole flock can be heard, softly, with no help from the limiter" {
  set_time_limit(120s)
  tuning = each(Tuning.noon, Tuning.drizzle, Tuning.evensong)
  var mixer = Mixer(rate)
  cue = Cue { tuning, parts: [Part.hum; 11] }
  for _ in 0..12 {
    (left, right) = record_ears(edit mixer, cue, 800)
    expect max(peak(left), peak(right)) < 0.75 and max(rms(left), rms(right)) < 0.1
    expect notes_heard(record(edit mixer, cue, 200), tuning) == List.filled(11, true)
  }
}

test "a knock is in the first block after its cue, on its own note" {
  at = each(0..11)
  var mixer = Mixer(rate)
  sound = record(edit mixer, Cue { ..silence, tuning: :evensong, knocks: [at] }, 400)
  expect peak(between(sound, 0, 1)) > 0.2
  expect notes_heard(sound, :evensong) == List.filled_by(11, note => note == at)
}

test "low notes are on the left, and high ones on the right" {
  var mixer = Mixer(rate)
  low = record_ears(edit mixer, Cue { ..silence, knocks: [0] }, 800)
  high = record_ears(edit mixer, Cue { ..silence, knocks: [10] }, 800)
  expect rms(low.0) > 2.0 * rms(low.1) and rms(high.1) > 2.0 * rms(high.0)
}

test "a forearm on the keys is turned down and not clipped, and then there's silence" {
  var mixer = Mixer(rate)
  knocks: List<Position> = [0, 1, 2, 3, 4, 5, 6, 7, 8, 9, 10]
  (left, right) = record_ears(edit mixer, Cue { tuning: :noon, parts: [Part.hum; 11], knocks }, 800)
  both = left + right
  expect peak(both) == 0.75 and both.count(sample => sample.abs() > 0.749) < 10
  expect peak(between(record(edit mixer, silence, 100), 50, 100)) == 0.0
}

test "on any device, a sheep fades in over a quarter of a second, and is gone in 50 ms" {
  device_rate = each(device_rates)
  var mixer = Mixer(device_rate), cue = silence
  cue.parts[4] = :hum
  mixer.follow(cue)
  entry = record_take(edit mixer, device_rate)
  expect 0.0 < entry.between(0, 25).peak() < 0.25 * entry.between(200, 300).peak()

  mixer.follow(silence)
  exit = record_take(edit mixer, device_rate)
  expect exit.between(20, 30).peak() > 0.0 and exit.between(50, 300).peak() == 0.0
}

test "on any device, a knock is immediate, on its note and dry" {
  (device_rate, tuning, at) = (each(device_rates), each(Tuning.all), each(0..11))
  var mixer = Mixer(device_rate)
  mixer.follow(Cue { ..silence, tuning, knocks: [at] })
  tape = record_take(edit mixer, device_rate)
  spectrum = tape.spectrum()
  expect tape.between(0, 1).peak() > 0.15 and 0.005 < tape.between(280, 300).peak() < 0.015
  expect spectrum.around(tuning.hertz(at)) > 0.9 * spectrum.above(0.0)
}
