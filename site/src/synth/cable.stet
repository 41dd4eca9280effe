// Cues reach the audio thread as sound, down a cable into the mixer's input, so that sending one
// never waits for an answer. Each line of the cable holds a steady level. A place's line has its
// part and a running tally of its knocks, so a knock and its sheep's silence arrive together, and
// no knock is lost however many cues pass between two readings. The last line has the tuning.
import ../field { Position, place_count }
import ../innings { Part }
import ../tuning { Tuning }
import ./mixer { Cue, Mixer }

pub const line_count = place_count + 1
const tuning_line = place_count
const part_count = Part.all.size

// A tally goes round, so that every level is a whole number that an F32 holds exactly.
const lap = 1 << 20
type Tally = Int where 0 <= it < lap

// What a place's line says.
type Signal { tally: Tally, part: Part }

fn Signal.level(self) -> Int {
  claim 0 <= result < 1 << 24 and Signal.at_level(result) == self

  @tally * part_count + Int(@part)
}

fn Signal.at_level(level: Int) -> Signal {
  Signal { tally: level / part_count, part: Part.all[level % part_count] }
}

fn after_knocks(tally: Tally, knocks: Size) -> Tally {
  claim if knocks < lap / 2 { knocks_between(tally, result) == knocks }

  // A stale reading isn't taken for nearly a whole lap of new knocks.
  claim if knocks < lap / 2 { knocks_between(result, tally) == 0 }

  (tally + knocks) % lap
}

fn knocks_between(earlier: Tally, later: Tally) -> Size {
  ahead = (later - earlier).floor_mod(lap)
  if ahead < lap / 2 { ahead } else { 0 }
}

pub type Sender { tallies: [Tally; place_count] = [0; place_count] }

pub fn Sender.new() -> Sender { Sender {} }

// Gives the level that each line should now hold.
pub fn Sender.send(edit self, cue: Cue) -> [Int; line_count] {
  var levels = [0; line_count]
  for at in 0..place_count {
    @tallies[at] = after_knocks(@tallies[at], cue.knocks.count(knock => knock == at))
    levels[at] = Signal { tally: @tallies[at], part: cue.parts[at] }.level()
  }

  levels[tuning_line] = Int(cue.tuning)
  levels
}

type Reader { tallies: [Tally; place_count] = [0; place_count] }

// Gives the latest cue, with every knock since the last reading.
fn Reader.read(edit self, levels: [Int; line_count]) -> Cue {
  var cue = Cue { ..mixer.silence, tuning: Tuning.all[levels[tuning_line]] }
  for at in 0..place_count {
    signal = Signal.at_level(levels[at])
    knocks = knocks_between(@tallies[at], signal.tally)
    @tallies[at] = after_knocks(@tallies[at], knocks)
    cue.knocks.grow_by(knocks, at)
    cue.parts[at] = signal.part
  }

  cue
}

// The mixer, at the audio thread's end of the cable.
pub type Receiver { mixer: Mixer, reader: Reader = Reader {}, stereo: List<F32> = [] }

pub fn Receiver.new(rate: F64) -> Receiver { Receiver { mixer: Mixer(rate) } }

// The block comes with a channel for each line, and leaves with the sound in the first two.
pub fn Receiver.fill(edit self, edit block: [F32]) {
  // So no level is ever passed on to the speakers.
  claim every sample in block { sample.abs() <= 0.75 }

  var levels = [0; line_count]
  for line, sample in block[block.size - line_count..] {
    levels[line] = F64(sample).to_int() else panic("a level is a whole number")
  }

  @mixer.follow(@reader.read(levels))

  frame_count = block.size / line_count
  @stereo.clear()
  @stereo.grow_by(2 * frame_count, 0.0)
  @mixer.fill(edit @stereo)
  block.fill(0.0)
  for i, sample in @stereo { block[i / 2 * line_count + i % 2] = sample }
}
