// The knock of willow: a few tones of the note itself, under a crack that's the same for every
// note.
import math { tau }
import ./stereo { Frame, Pan }

const lifetime_seconds = 0.8

// A dying sine wave, which is one coordinate of a point that spirals in toward zero.
type Mode { x: F64, y: F64 = 0.0, turn_x: F64, turn_y: F64 }

fn Mode.new(hertz: F64, strength: F64, decay_seconds: F64, rate: F64) -> Mode {
  shrink = (-1.0 / (decay_seconds * rate)).exp()
  angle = tau * hertz / rate
  Mode { x: strength, turn_x: shrink * angle.cos(), turn_y: shrink * angle.sin() }
}

fn Mode.next(edit self) -> F64 {
  x = @x * @turn_x - @y * @turn_y
  @y = @x * @turn_y + @y * @turn_x
  @x = x
  @y
}

pub type Knock { modes: List<Mode>, pan: Pan, frames_left: F64 }

pub fn Knock.new(hertz: F64, pan: Pan, rate: F64) -> Knock {
  modes: List<Mode> = [
    Mode(hertz, 0.24, 0.095, rate),
    Mode(2.0 * hertz, 0.07, 0.05, rate),
    Mode(3.0 * hertz, -0.06, 0.03, rate),
    Mode(4.02 * hertz, 0.05, 0.018, rate),
    Mode(1130.0, 0.1, 0.007, rate),
    Mode(1870.0, -0.08, 0.005, rate),
    Mode(3310.0, 0.06, 0.002, rate),
  ]
  Knock { modes, pan, frames_left: lifetime_seconds * rate }
}

pub fn Knock.is_ringing(self) -> Bool { @frames_left > 0.0 }

pub fn Knock.add_to(edit self, edit frames: [Frame]) {
  for edit frame in frames {
    var sample = 0.0
    for edit mode in @modes { sample += mode.next() }
    frame.add(sample, @pan)
  }

  @frames_left -= F64(frames.size)
}
