// Carries cues from the page to the mixer on the audio thread.
import browser
import sound
import ./forecast { Forecast }
import ./synth/cable { Receiver, Sender, line_count }
import ./synth/mixer { Cue }
import ./synth/timetable { Timetable }

// This is a port so that a test can listen in.
pub port Speaker {
  connect()
  is_connected() -> Bool

  // A browser only lets sound start during a key press, a click or the end of a touch.
  wake()
  play(cue: Cue, forecast: Forecast)
}

pub data BrowserSpeaker {}

pub BrowserSpeaker is Speaker {
  fn connect(self) { keep_mixer() }
  fn is_connected(self) -> Bool { keep_mixer.running }
  fn wake(self) { resume() }
  fn play(self, cue: Cue, forecast: Forecast) { send(cue, forecast) }
}

// The keys of a chord can be this far apart, and still all wait for the sound to wake.
const waking_chord = 250ms

// When the sound was asked to wake, and where its own clock had stopped. It isn't allowed to while
// the very first touch is still down.
type Waking { began: MonotonicTime, stopped_at: F64, is_allowed: Bool }

var audio: AudioContext? = none
var waking: Waking? = none

// The page's end of the cable, and what its lines were last set to.
var lines: List<ConstantSourceNode> = []
var sender = Sender()
var levels = [0; line_count]

// The book's next knocks, and the time on the sound's clock that they were booked from.
var bookings = Timetable()
var booked_at = 0.0

// The audio thread may be partway through a block, so it's too late to cancel a knock this close.
const block_ms = 10

// This mustn't wait for anything, since a page that's busy drawing may not come back for seconds.
fn send(cue: Cue, forecast: Forecast) {
  // The clock is read after the bookings are cancelled, so that none can sound unnoticed.
  booked_lines = Set.of(@bookings.booked.map(ball => Int(ball.at)))
  for i in booked_lines { _ = @lines[i].offset.cancel_scheduled_values(0.0) }
  heard_ms = (1000.0 * (sound_time() - @booked_at)).to_int_clamped() + block_ms
  knocks = if can_knock() {
    @bookings.revise(heard_ms, cue.knocks, forecast)
  } else {
    @bookings.revise(heard_ms, [], Forecast { ..forecast, is_held: true })
  }

  before = replace(edit @levels, @sender.send(Cue { ..cue, knocks }))
  for i, line in @lines {
    if @levels[i] != before[i] or booked_lines.has(i) { line.offset.value = @levels[i] }
  }

  @booked_at = sound_time()
  for i, level in @sender.foresee(@bookings.booked.map(ball => ball.at)) {
    ball = @bookings.booked[i]
    _ = @lines[ball.at].offset.set_value_at_time(level, @booked_at + F64(ball.in_ms) / 1000.0)
  }
}

fn sound_time() -> F64 { @audio?.current_time else 0.0 }

// The cable keeps each knock until it's read, so any that can't be heard would land in one thud.
fn can_knock() -> Bool {
  context = @audio else return false
  if @lines.is_empty() { return false }
  if context.state == :running { return true }
  Waking { began, stopped_at, .. } = @waking else return false

  // A busy page learns the new state late, but can see at once that the sound's clock is moving.
  Clock.monotonic() - began < waking_chord or context.current_time > stopped_at
}

// This runs for as long as there can be sound.
action keep_mixer() {
  skip if running

  if not window.supports("AudioContext") { return }
  context = AudioContext(latency_hint: :interactive)
  @audio = context
  rate = context.sample_rate
  var (node, kept) =
    await sound.keep(context, () => Receiver(rate), Receiver.fill, channels: line_count) else return
  first_two = GainNode(
    context,
    channel_count: 2,
    channel_count_mode: :explicit,
    channel_interpretation: :discrete,
  )
  lay_cable(context).connect(node).connect(first_two).connect(context.destination)

  // If the mixer has panicked, so does this, and the page then says that it has no sound.
  loop {
    await sleep(1s)
    await kept.run(_ => {})
  }
}

fn lay_cable(context: AudioContext) -> AudioNode {
  plug = ChannelMergerNode(context, number_of_inputs: line_count)
  for i, level in @levels {
    line = ConstantSourceNode(context, offset: level)
    line.connect(plug, output: 0, input: i)
    line.start()
    @lines.push(line)
  }

  plug
}

action resume() {
  overlap if running

  context = @audio else return
  if context.state == :running { return }
  if @waking?.is_allowed != true {
    is_allowed =
      not navigator.supports("userActivation") or navigator.user_activation.has_been_active
    @waking = Waking { began: Clock.monotonic(), stopped_at: context.current_time, is_allowed }
  }

  await context.resume()
  @waking = none
}
