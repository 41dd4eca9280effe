// Carries cues from the page to the mixer on the audio thread.
import browser
import sound
import ./synth/cable { Receiver, Sender, line_count }
import ./synth/mixer { Cue }

// This is a port so that a test can listen in.
pub port Speaker {
  connect()
  is_connected() -> Bool

  // A browser only lets sound start during a key press, a click or the end of a touch.
  wake()
  play(cue: Cue)
}

pub data BrowserSpeaker {}

pub BrowserSpeaker is Speaker {
  fn connect(self) { keep_mixer() }
  fn is_connected(self) -> Bool { keep_mixer.running }
  fn wake(self) { resume() }
  fn play(self, cue: Cue) { send(cue) }
}

var audio: AudioContext? = none

// The page's end of the cable, and what its lines were last set to.
var lines: List<ConstantSourceNode> = []
var sender = Sender()
var levels = [0; line_count]

// This mustn't wait for anything, since a page that's busy drawing may not come back for seconds.
fn send(cue: Cue) {
  before = replace(edit @levels, @sender.send(cue))
  for i, line in @lines {
    if @levels[i] != before[i] { line.offset.value = @levels[i] }
  }
}

// This runs for as long as there can be sound.
action keep_mixer() {
  skip if running

  if not window.supports("AudioContext") { return }
  context = AudioContext(latency_hint: :interactive)
  @audio = context
  plug = lay_cable(context)
  rate = context.sample_rate
  var (node, kept) =
    await sound.keep(context, () => Receiver(rate), Receiver.fill, channels: line_count) else return
  first_two = GainNode(
    context,
    channel_count: 2,
    channel_count_mode: :explicit,
    channel_interpretation: :discrete,
  )
  plug.connect(node).connect(first_two).connect(context.destination)

  // If the mixer has panicked, so does this, and the page then says that it has no sound.
  loop {
    await sleep(1s)
    await kept.run(_ => {})
  }
}

fn lay_cable(context: AudioContext) -> AudioNode {
  plug = ChannelMergerNode(context, number_of_inputs: line_count)
  for i, level in @levels {
    line = ConstantSourceNode(context, offset: level)
    line.connect(plug, output: 0, input: i)
    line.start()
    @lines.push(line)
  }

  plug
}

action resume() {
  overlap if running

  context = @audio else return
  if context.state != :running { await context.resume() }
}
