// Every sample that the page plays comes from here. It runs on the browser's audio thread.
import ../field { Position, place_count }
import ../innings { Part }
import ../tuning { Tuning }
import ./knock { Knock }
import ./limiter { Limiter }
import ./stereo { Frame, Pan }
import ./voice { Voice }

// What the flock should sing from now on, and which notes to knock.
pub data Cue { tuning: Tuning, parts: [Part; place_count], knocks: List<Position> = [] }

pub fn Cue.knocks_on(self, at: Position) -> Size { @knocks.count(knock => knock == at) }

pub const silence = Cue { tuning: :noon, parts: [Part.silent; place_count] }

pub type Mixer {
  rate: F64,
  cue: Cue,
  voices: List<Voice>,
  limiter: Limiter,
  knocks: List<Knock> = [],
  frames: List<Frame> = [],
}
  claim @voices.size == place_count
  claim every method except [follow] { @cue == old @cue }

// The notes rise from left to right, as they do on the green.
fn pan_of(at: Position) -> Pan { Pan(0.15 + 0.07 * F64(at)) }

pub fn Mixer.new(rate: F64) -> Mixer {
  claim result.cue == silence and identical(result.limiter, Limiter(rate))

  // Steps of the golden ratio give neighbours very different quirks.
  voices = List.filled_by(place_count, at => Voice(pan_of(at), (0.618 * F64(at)).floor_mod(1.0)))
  Mixer { rate, cue: silence, voices, limiter: Limiter(rate) }
}

pub fn Mixer.follow(edit self, cue: Cue) {
  claim @cue == cue and identical(@voices, old @voices)

  // Each knock is struck once on its own note, and none cuts another short.
  claim identical(
    @knocks,
    old @knocks + cue.knocks.map(at => Knock(cue.tuning.hertz(at), pan_of(at), @rate)),
  )

  for at in cue.knocks { @knocks.push(Knock(cue.tuning.hertz(at), pan_of(at), @rate)) }
  @cue = cue
}

// The block's samples alternate between the left and the right.
pub fn Mixer.fill(edit self, edit block: [F32]) {
  // However many keys and sheep sound at once, nothing comes near full scale.
  claim every sample in block { sample.abs() <= 0.75 }

  // The voices sing once in each block, and every frame goes by the limiter.
  claim Mixer.mix.calls.size == 1 and Limiter.pass.calls.size == block.size / 2

  @mix(block.size / 2)
  block.fill(0.0)
  for i in 0..block.size / 2 {
    (left, right) = @limiter.pass(@frames[i])
    block[2 * i] = left
    block[2 * i + 1] = right
  }
}

fn Mixer.mix(edit self, frame_count: Int) {
  // Each place in turn is given its own part to sing, on its own note.
  claim Voice.add_to.calls.size == place_count
  claim before Voice.add_to(voice, _, part, hertz, _) {
    at = Voice.add_to.calls.size
    at < place_count
      and identical(voice, old @voices[at])
      and part == old @cue.parts[at]
      and identical(hertz, (old @cue.tuning).hertz(at))
  }

  @frames.clear()
  @frames.grow_by(frame_count, Frame {})
  for at in 0..place_count {
    @voices[at].add_to(edit @frames, @cue.parts[at], @cue.tuning.hertz(at), @rate)
  }

  for edit knock in @knocks { knock.add_to(edit @frames) }
  @knocks.retain(knock => knock.is_ringing())
}
