import ./helpers/listening { between, peak, rate, rms, strength_at }

fn record(edit voice: Voice, part: Part, hertz: F64, ms: Int) -> List<F64> {
  var sound = List<F64>()
  for _ in 0..ms / 4 {
    var frames = [Frame {}; 64]
    voice.add_to(edit frames, part, hertz, rate)
    for frame in frames { sound.push(frame.left) }
  }

  sound
}

test "a voice starts at once, never drops out, and stops within 50 ms" {
  part = each(Part.lullaby, Part.hum, Part.chorus, Part.solo)
  var voice = Voice(Pan(0.0), 0.0)
  expect peak(record(edit voice, :silent, 784.0, 100)) == 0.0

  sound = record(edit voice, part, 784.0, 7_200)
  expect peak(between(sound, 0, 4)) > 0.0
  for from in 200..7_200 by 100 { expect rms(between(sound, from, from + 100)) > 0.004 }
  expect peak(between(record(edit voice, :silent, 784.0, 200), 50, 200)) == 0.0
}

test "a hum is mostly its fundamental, and a solo opens into a vowel" {
  var voice = Voice(Pan(0.0), 0.5)
  hum = record(edit voice, :hum, 245.0, 2_500)
  solo = record(edit voice, :solo, 245.0, 500)
  (shut, open) = (between(hum, 2_400, 2_500), between(solo, 400, 500))
  expect strength_at(shut, 245.0) > 5.0 * strength_at(shut, 735.0)
  expect strength_at(open, 245.0) < 1.5 * strength_at(open, 735.0)
}
