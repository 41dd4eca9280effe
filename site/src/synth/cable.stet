// Cues reach the audio thread as sound, down a cable into the mixer's input, so that sending one
// never waits for an answer. Each line of the cable holds a steady level. A place's line has its
// part and a running tally of its knocks, so a knock and its sheep's silence arrive together, and
// no knock is lost however many cues pass between two readings. The last line has the tuning.
import ../field { Position, place_count }
import ../innings { Part }
import ../tuning { Tuning }
import ./mixer { Cue, Mixer }

pub const line_count = place_count + 1
const tuning_line = place_count
const part_count = Part.all.size

// A tally goes round, so that every level is a whole number that an F32 holds exactly.
const lap = 1 << 20
type Tally = Int where 0 <= it < lap

// What a place's line says.
type Signal { tally: Tally, part: Part }

fn Signal.level(self) -> Int {
  claim 0 <= result < 1 << 24 and Signal.at_level(result) == self

  @tally * part_count + Int(@part)
}

fn Signal.at_level(level: Int) -> Signal {
  Signal { tally: level / part_count, part: Part.all[level % part_count] }
}

fn after_knocks(tally: Tally, knocks: Size) -> Tally {
  claim if knocks < lap / 2 { knocks_between(tally, result) == knocks }

  // A stale reading isn't taken for nearly a whole lap of new knocks.
  claim if knocks < lap / 2 { knocks_between(result, tally) == 0 }

  (tally + knocks) % lap
}

fn knocks_between(earlier: Tally, later: Tally) -> Size {
  ahead = (later - earlier).floor_mod(lap)
  if ahead < lap / 2 { ahead } else { 0 }
}

pub type Sender { tallies: [Tally; place_count] = [0; place_count] }

pub fn Sender.new() -> Sender { Sender {} }

// Gives the level that each line should now hold.
pub fn Sender.send(edit self, cue: Cue) -> [Int; line_count] {
  claim result[tuning_line] == Int(cue.tuning)
  claim every at in 0..place_count {
    @tallies[at] == after_knocks(old @tallies[at], cue.knocks_on(at))
      and result[at] == Signal { tally: @tallies[at], part: cue.parts[at] }.level()
  }

  var levels = [0; line_count]
  for at in 0..place_count {
    @tallies[at] = after_knocks(@tallies[at], cue.knocks_on(at))
    levels[at] = Signal { tally: @tallies[at], part: cue.parts[at] }.level()
  }

  levels[tuning_line] = Int(cue.tuning)
  levels
}

// Gives the level that each of these knocks would put on its place's line, if they came next.
pub fn Sender.foresee(self, knocks: [Position]) -> List<Int> {
  var tallies = @tallies, levels = List<Int>()
  for at in knocks {
    tallies[at] = after_knocks(tallies[at], 1)
    levels.push(Signal { tally: tallies[at], part: :silent }.level())
  }

  levels
}

type Reader { tallies: [Tally; place_count] = [0; place_count] }

// Gives the latest cue, with every knock since the last reading.
fn Reader.read(edit self, levels: [Int; line_count]) -> Cue {
  claim Int(result.tuning) == levels[tuning_line]
  claim every at in 0..place_count {
    signal = Signal.at_level(levels[at])
    result.parts[at] == signal.part
      and result.knocks_on(at) == knocks_between(old @tallies[at], signal.tally)
      and @tallies[at] == after_knocks(old @tallies[at], result.knocks_on(at))
  }

  var cue = Cue { ..mixer.silence, tuning: Tuning.all[levels[tuning_line]] }
  for at in 0..place_count {
    invariant every other in 0..place_count {
      due = knocks_between(old @tallies[other], Signal.at_level(levels[other]).tally)
      cue.knocks_on(other) == (if other < at { due } else { 0 })
        and @tallies[other] == after_knocks(old @tallies[other], cue.knocks_on(other))
    }

    signal = Signal.at_level(levels[at])
    knocks = knocks_between(@tallies[at], signal.tally)
    @tallies[at] = after_knocks(@tallies[at], knocks)
    cue.knocks.grow_by(knocks, at)
    cue.parts[at] = signal.part
  }

  cue
}

// However many cues pass between two readings, the reader gets the last one's parts and tuning, and
// the knocks of them all. The two ends are then in step again. This is only here to be proved.
pub fn cable_delivers(
  tallies: [Tally; place_count],
  earlier: [Cue],
  latest: Cue,
) -> ProofOnly<Bool> {
  proved require every at in 0..place_count {
    earlier.sum(cue => cue.knocks_on(at)) + latest.knocks_on(at) <= 500_000
  }

  claim result

  var sender = Sender { tallies }, reader = Reader { tallies }
  for sent, cue in earlier {
    invariant every at in 0..place_count {
      sender.tallies[at] == (tallies[at] + earlier[..sent].sum(it => it.knocks_on(at))) % lap
    }

    _ = sender.send(cue)
  }

  heard = reader.read(sender.send(latest))
  proof_only(
    heard.parts == latest.parts
      and heard.tuning == latest.tuning
      and reader.tallies == sender.tallies
      and (every at in 0..place_count {
        heard.knocks_on(at) == earlier.sum(cue => cue.knocks_on(at)) + latest.knocks_on(at)
      })
  )
}

// They start in step.
claim Sender().tallies == Reader {}.tallies

fn level_of(sample: F32) -> Int { F64(sample).to_int() else panic("a level is a whole number") }

// The mixer, at the audio thread's end of the cable.
pub type Receiver { mixer: Mixer, reader: Reader = Reader {}, stereo: List<F32> = [] }

pub fn Receiver.new(rate: F64) -> Receiver { Receiver { mixer: Mixer(rate) } }

// The block comes with a channel for each line, and leaves with the sound in the first two.
pub fn Receiver.fill(edit self, edit block: [F32]) {
  // So no level is ever passed on to the speakers.
  claim every sample in block { sample.abs() <= 0.75 }

  // The mixer follows the latest levels, once, before it makes any of this block's sound.
  claim Reader.read.calls.size == 1 and Mixer.follow.calls.size == 1 and Mixer.fill.calls.size == 1
  claim before Reader.read(_, levels) {
    every line, sample in (old block)[(old block).size - line_count..] {
      levels[line] == level_of(sample)
    }
  }

  claim before Mixer.fill(_, _) {
    last Reader.read returned cue and Mixer.follow(cue: cue) called
  }

  var levels = [0; line_count]
  for line, sample in block[block.size - line_count..] { levels[line] = level_of(sample) }

  @mixer.follow(@reader.read(levels))

  frame_count = block.size / line_count
  @stereo.clear()
  @stereo.grow_by(2 * frame_count, 0.0)
  @mixer.fill(edit @stereo)
  block.fill(0.0)
  for i, sample in @stereo { block[i / 2 * line_count + i % 2] = sample }
}
