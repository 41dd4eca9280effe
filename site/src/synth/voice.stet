// One sheep's singing. It enters with a bleat, thinks better of it, and settles into a hum.
import math { tau }
import ../innings { Part }
import ./stereo { Frame, Pan }
import ./throat { Throat }

const amplitude = 0.05
const entry_seconds = 0.25
const exit_seconds = 0.04

// How a part is sung. `swell` is how far its loudness sinks between one breath and the next.
type Manner { loudness: F64, mouth: F64, swell: F64 }
Manner is vector

table manner_of(part: Part) -> Manner {
  :lullaby        => Manner { loudness: 0.5, mouth: 0.0, swell: 0.6 }
  :hum or :silent => Manner { loudness: 1.0, mouth: 0.2, swell: 0.6 }
  :chorus         => Manner { loudness: 0.65, mouth: 0.45, swell: 0.3 }
  :solo           => Manner { loudness: 2.0, mouth: 1.0, swell: 0.0 }
}

// `quirk` runs from 0 to 1, and keeps any two sheep from breathing or wavering together. `age` is
// the seconds since this one began to sing, and `presence` fades it in and out.
pub type Voice {
  pan: Pan,
  quirk: F64,
  throat: Throat,
  manner: Manner,
  hertz: F64 = 0.0,
  age: F64 = 0.0,
  presence: F64 = 0.0,
  gain: F64 = 0.0,
}

pub fn Voice.new(pan: Pan, quirk: F64) -> Voice {
  Voice { pan, quirk, throat: Throat(), manner: manner_of(:hum) }
}

pub fn Voice.add_to(edit self, edit frames: [Frame], part: Part, hertz: F64, rate: F64) {
  // Once she has faded, a sheep with no part adds nothing at all.
  claim if part == :silent and old @presence == 0.0 {
    identical(frames, old frames) and identical(self, old self)
  }

  if @presence == 0.0 {
    if part == :silent { return }
    @draw_breath(hertz)
  }

  @follow(part, hertz, F64(frames.size) / rate)
  @throat.shape(@hertz, @mouth())
  cycles = @hertz * @waver() / rate

  // The gain slides across the block, since a step would be heard as a click.
  slope = (@loudness() - @gain) / F64(frames.size)
  for edit frame in frames {
    @gain += slope
    frame.add(@gain * @throat.next(cycles), @pan)
  }
}

// A singer comes at a note from a little below.
fn Voice.draw_breath(edit self, hertz: F64) {
  @age = 0.0
  @hertz = 0.96 * hertz
}

fn Voice.follow(edit self, part: Part, hertz: F64, seconds: F64) {
  fade = if part == :silent { -seconds / exit_seconds } else { seconds / entry_seconds }
  @presence = (@presence + fade).clamp(0.0, 1.0)
  @age += seconds

  ease = 1.0 - (-seconds / 0.11).exp()
  @hertz += (hertz - @hertz) * ease
  @manner = @manner + (manner_of(part) - @manner) * ease
}

fn Voice.wave(self, hertz: F64) -> F64 { (tau * hertz * @age).cos() }

// A breath takes from seven to twelve seconds, so the chord keeps turning.
fn Voice.breath(self) -> F64 { 0.5 + 0.5 * @wave(1.0 / (7.0 + 5.0 * @quirk)) }

// How much of the sheep is showing. It's all sheep at first, and a little at the top of each
// breath.
fn Voice.sheepishness(self) -> F64 { max((-@age / 0.55).exp(), 0.25 * @breath().powi(24)) }

fn Voice.bleat(self) -> F64 { @sheepishness() * @wave(7.5 + 2.0 * @quirk) }

fn Voice.mouth(self) -> F64 {
  max(@manner.mouth * (1.0 - @manner.swell * (1.0 - @breath())), @sheepishness())
}

fn Voice.waver(self) -> F64 {
  vibrato = @wave(4.7 + 0.9 * @quirk) * (0.002 + 0.003 * @breath())
  drift = 0.0008 * (@wave(0.37 + 0.3 * @quirk) + @wave(1.9 - 0.7 * @quirk))
  1.0 + vibrato + drift + 0.014 * @bleat()
}

// High voices carry, so they sing more softly.
fn Voice.loudness(self) -> F64 {
  swell = 1.0 - @manner.swell * (1.0 - @breath())
  balance = (250.0 / @hertz).pow(0.45)
  amplitude * @presence * @manner.loudness * swell * balance * (1.0 + 0.6 * @bleat())
}
