// Carries cues from the page to the mixer on the audio thread.
import browser
import sound
import ./synth/mixer { Cue, Mixer }

// This is a port so that a test can listen in.
pub port Speaker {
  connect()
  is_connected() -> Bool

  // A browser only lets sound start during a key press, a click or the end of a touch.
  wake()
  play(cue: Cue)
}

pub data BrowserSpeaker {}

pub BrowserSpeaker is Speaker {
  fn connect(self) { relay_cues() }
  fn is_connected(self) -> Bool { relay_cues.running }
  fn wake(self) { resume() }
  fn play(self, cue: Cue) { hold(cue) }
}

var audio: AudioContext? = none

// The latest cue, with every knock that hasn't been sent yet.
var latest = mixer.silence

fn hold(cue: Cue) {
  @latest.tuning = cue.tuning
  @latest.parts = cue.parts
  @latest.knocks.extend(cue.knocks)
}

// This runs for as long as there can be sound.
action relay_cues() {
  skip if running

  if not window.supports("AudioContext") { return }
  context = AudioContext(latency_hint: :interactive)
  @audio = context
  rate = context.sample_rate
  var (node, kept) =
    await sound.keep(context, () => Mixer(rate), Mixer.fill, channels: 2) else return
  node.connect(context.destination)

  loop {
    cue = @latest
    @latest.knocks = []
    await kept.run((edit it) => it.follow(cue))
    await until @latest != Cue { ..cue, knocks: [] }
  }
}

action resume() {
  overlap if running

  context = @audio else return
  if context.state != :running { await context.resume() }
}
