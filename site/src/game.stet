// The session in progress. Every change to it goes through `play`, which cues the speaker.
import ./field { Patience, Position, place_count }
import ./motion { Motion }
import ./session { Choices, Move, Session }
import ./speaker { Speaker }
import ./tuning { Tuning }
import ./umpire { Habit }

const longest_frame_ms = 250

var state = Session()
pub var movement = Motion {}
pub var has_sound = true

pub live choices = @state.choices
pub live current = @state.innings
pub live parts = @current.parts(@choices.habit)
pub live duty = @current.duty(@choices.habit)
pub live sheep_count = @current.field.sheep_count()
pub live grazing = @current.grazing()

pub fn throw_to(at: Position) {
  claim before Speaker.play(_) { Speaker.wake called }
  claim Speaker.play.calls.size == 1 and last Speaker.play(cue) returned _ and cue.knocks == [at]

  Speaker.wake()
  play(:throw_to(at))
}

// A sheep on the field has to sing, so quiet comes by clearing it. The dog is out while this runs.
pub action call_dog() {
  restart if running

  claim play.calls.size == 1 and play(:call_dog) called

  play(:call_dog)
  await sleep(1.1s)
}

pub fn retune(tuning: Tuning) {
  claim Speaker.play.calls.size == 1
  claim after Session.apply(session, _) returned _ { session.choices.tuning == tuning }

  play(:choose(Choices { ..@choices, tuning }))
}

pub fn set_patience(patience: Patience) {
  claim Speaker.play.calls.size == 1
  claim after Session.apply(session, _) returned _ { session.choices.patience == patience }

  play(:choose(Choices { ..@choices, patience }))
}

pub fn set_habit(habit: Habit) {
  claim Speaker.play.calls.size == 1
  claim after Session.apply(session, _) returned _ { session.choices.habit == habit }

  play(:choose(Choices { ..@choices, habit }))
}

fn play(move: Move) {
  claim Session.apply.calls.size == 1 and Speaker.play.calls.size == 1
  claim before Session.apply(_, made) { made == move }
  claim after Session.apply(session, _) returned cue {
    Speaker.play(cue) called and session.sounds_like(cue)
  }

  // So no sheep is ever left silent, and no fielder droning.
  claim after Session.apply(session, _) returned _ {
    last Speaker.play(cue) returned _
      and (every at in 0..place_count {
        (cue.parts[at] != :silent) == session.innings.has_sheep(at)
      })
  }

  cue = @state.apply(move)
  Speaker.play(cue)
  @has_sound = Speaker.is_connected()
  if move is :wait(elapsed) { @movement.follow(@current.field, elapsed) }
  for at in cue.knocks { @movement.throw_to(at) }
}

// A hidden tab gets no frames, so the field waits for the player to come back.
task keep_time {
  // The mixer is loaded with the page, so that the first key doesn't have to wait for it.
  Speaker.connect()

  var last_ms = (await Window.next_frame()).round()
  loop {
    now_ms = (await Window.next_frame()).round()
    play(:wait(u32((now_ms - last_ms).to_int_clamped(0, longest_frame_ms))))
    last_ms = now_ms
  }
}
