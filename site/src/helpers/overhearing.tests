// Lets a page test hear what the page sends to its speaker.
import ../forecast { Forecast }
import ../speaker { Speaker }
import ../synth/mixer { Cue }

pub data FakeSpeaker { is_working: Bool = true }

pub FakeSpeaker is Speaker {
  fn connect(self) {}
  fn is_connected(self) -> Bool { @is_working }
  fn wake(self) {}
  fn play(self, _cue: Cue, _forecast: Forecast) {}
}

pub fn last_cue() -> Cue { Speaker.play.calls.last()?.args.cue else mixer.silence }

pub fn droning() -> List<Int> {
  parts = last_cue().parts
  List.filled_by(11, at => at).filter(at => parts[at] != :silent)
}

// Every note that has been knocked so far.
pub fn knocks() -> List<Int> {
  Speaker.play.calls.flat_map(call => call.args.cue.knocks.map(at => Int(at)))
}
