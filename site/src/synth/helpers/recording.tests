// Records a mixer as a device would run it, in blocks of 128 frames at the device's own rate.
import ./listening
import ../mixer { Mixer }
import ./spectrum { Spectrum }

// A headset on a call, the two usual rates, and a studio's.
pub const device_rates = [16_000.0, 44_100.0, 48_000.0, 96_000.0]

pub const block_frames = 128

pub data Tape { rate: F64, left: List<F64> = [], right: List<F64> = [] }

pub fn Tape.add_block(edit self, edit mixer: Mixer) {
  var block = [F32(0.0); 2 * block_frames]
  mixer.fill(edit block)
  for pair in block.chunks(2) {
    @left.push(F64(pair[0]))
    @right.push(F64(pair[1]))
  }
}

// A take lasts about a third of a second, which is enough to tell neighbouring notes apart.
pub fn blocks_in_take(rate: F64) -> Int {
  var blocks = 1
  while F64(blocks * block_frames) < 0.3 * rate { blocks *= 2 }
  blocks
}

pub fn record_take(edit mixer: Mixer, rate: F64) -> Tape {
  var tape = Tape { rate }
  for _ in 0..blocks_in_take(rate) { tape.add_block(edit mixer) }
  tape
}

// The tape may run over, to the end of a block.
pub fn record_for(edit mixer: Mixer, rate: F64, ms: Int) -> Tape {
  var tape = Tape { rate }
  while F64(tape.left.size) < rate * F64(ms) / 1000.0 { tape.add_block(edit mixer) }
  tape
}

// The sum of the two ears.
pub fn Tape.mono(self) -> List<F64> { List.filled_by(@left.size, i => @left[i] + @right[i]) }

pub fn Tape.peak(self) -> F64 { max(listening.peak(@left), listening.peak(@right)) }

pub fn Tape.rms(self) -> F64 { max(listening.rms(@left), listening.rms(@right)) }

pub fn Tape.spectrum(self) -> Spectrum { Spectrum(@left, @right, @rate) }

pub fn Tape.between(self, from_ms: Int, to_ms: Int) -> Tape {
  frames_a_second = @rate.to_int_clamped()
  (from, to) = (from_ms * frames_a_second / 1000, to_ms * frames_a_second / 1000)
  Tape { rate: @rate, left: @left[from..to], right: @right[from..to] }
}
