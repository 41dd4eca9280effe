// Listens to a field with some sheep and some fielders, for notes that shouldn't be there.
import ../field { Position }
import ../innings { Part }
import ../tuning { Tuning }
import ./mixer { Cue, Mixer, silence }
import ./helpers/recording { Tape, record_take }

const rate = 48_000.0

// Every place is left out of at least one of these in which no sheep has an overtone on its note.
const flocks: List<List<Position>> = [
  [0, 2, 3, 5, 6, 8, 9, 10],
  [1, 4, 7],
  [0, 2, 5, 8, 10],
  [3, 4, 6, 9],
]

fn humming(tuning: Tuning, flock: [Position]) -> Cue {
  var cue = Cue { ..silence, tuning }
  for at in flock { cue.parts[at] = :hum }
  cue
}

fn is_sung(hertz: F64, tuning: Tuning, flock: [Position]) -> Bool {
  flock.any(
    at => [1.0, 2.0, 3.0, 4.0].any(
      harmonic => (harmonic * tuning.hertz(at) / hertz - 1.0).abs() < 0.06
    )
  )
}

// Waits for the opening bleats to die away, since they smear a note over most of a semitone.
fn settled(edit mixer: Mixer, cue: Cue) -> Tape {
  mixer.follow(cue)
  for _ in 0..8 { _ = record_take(edit mixer, rate) }
  record_take(edit mixer, rate)
}

// A sheep's overtone may lie on another place's note. No other note of any tuning may be heard.
fn expect_only(tape: Tape, tuning: Tuning, flock: [Position]) {
  spectrum = tape.spectrum()
  for at in flock { expect spectrum.around(tuning.hertz(at)) > 0.005 }
  for any_tuning in Tuning.all {
    for at in 0..11 {
      hertz = any_tuning.hertz(at)
      if is_sung(hertz, tuning, flock) { continue }

      // A wider band would take in the vibrato of a sheep who is a semitone away.
      expect spectrum.between(hertz / 1.015, hertz * 1.015) < 0.0002
    }
  }
}

test "the flocks leave each note in the clear at least once" {
  (tuning, at) = (each(Tuning.all), each(0..11))
  expect flocks.any(flock => not is_sung(tuning.hertz(at), tuning, flock))
}

test "a part flock leaves out the fielders' notes" {
  (tuning, flock) = (each(Tuning.all), each(flocks))
  var mixer = Mixer(rate)
  expect_only(settled(edit mixer, humming(tuning, flock)), tuning, flock)
}

test "a change of tuning leaves no old note, and wakes no sheep that has gone" {
  set_time_limit(120s)
  (first, second, flock) = (each(Tuning.all), each(Tuning.all), each(flocks))
  var mixer = Mixer(rate)
  _ = settled(edit mixer, Cue { tuning: first, parts: [Part.hum; 11] })

  knocks = List.filled_by(11, at => Position(at)).filter(at => not flock.has(at))
  for cue in [Cue { ..humming(first, flock), knocks }, humming(second, flock)] {
    mixer.follow(cue)
    for _ in 0..2 { _ = record_take(edit mixer, rate) }
    expect_only(record_take(edit mixer, rate), cue.tuning, flock)
  }
}

// The next two find a voice that hides behind an overtone, since each place has its own direction.
test "all of a lone sheep's sound comes from her own place" {
  at = each(0..11)
  var mixer = Mixer(rate)
  tape = settled(edit mixer, humming(each(Tuning.all), [at]))
  balance = (13.5 + 6.3 * F64(at)).to_radians().tan()
  expect tape.peak() > 0.01
  for i, left in tape.left { expect (tape.right[i] - balance * left).abs() < 1e-6 }
}

fn perform(cues: [Cue]) -> List<F64> {
  var mixer = Mixer(8_000.0), tape = Tape { rate: 8_000.0 }
  for cue in cues {
    mixer.follow(cue)
    for _ in 0..2 { tape.add_block(edit mixer) }
  }

  tape.left + tape.right
}

test "any flock is just the sum of its sheep, however they come and go" (
  changes: [(Tuning, [Part; 11]); 4],
) {
  var rest = perform(changes.map(((tuning, parts)) => Cue { tuning, parts }))
  for at in 0..11 {
    alone = changes.map(((tuning, parts)) => {
      var cue = Cue { ..silence, tuning }
      cue.parts[at] = parts[at]
      cue
    })

    for i, sample in perform(alone) { rest[i] -= sample }
  }

  expect rest.all(sample => sample.abs() < 1e-6)
}
