// The session in progress. Every change to it goes through `play`, which cues the speaker.
import browser
import ./field { Patience, Position, place_count }
import ./forecast { Forecast }
import ./keeping
import ./motion { Motion }
import ./scorebook { Button }
import ./session { Choices, Move, Session }
import ./speaker { Speaker }
import ./synth/timetable
import ./tuning { Tuning }
import ./umpire { Habit }

// In a hold-up, the field goes just as far as the book's knocks were booked.
const longest_frame_ms = timetable.reach_ms

var state = Session(kept: keeping.kept.phrase, choices: keeping.kept.choices)
pub var movement = Motion {}
pub var has_sound = true

// The time on the page's clock that the session has reached.
var reached_ms = 0.0
var is_shown = true
var is_leaving = false

pub live choices = @state.choices
pub live book = @state.book
pub live current = @state.innings
pub live parts = @current.parts(@choices.habit)
pub live duty = @current.duty(@choices.habit)
pub live sheep_count = @current.field.sheep_count()
pub live grazing = @current.grazing()
live is_book_timing = @book.status is not :empty | :stopped

pub fn throw_to(at: Position) {
  claim before Speaker.play(_, _) { Speaker.wake called }
  claim play_now.calls.size == 1 and last Speaker.play(cue, _) returned _ and cue.knocks == [at]

  Speaker.wake()
  play_now(:throw_to(at))
}

pub fn press(button: Button) {
  claim before Speaker.play(_, _) { Speaker.wake called }
  claim play_now.calls.size == 1 and play_now(:press(button)) called

  Speaker.wake()
  play_now(:press(button))
}

// A sheep on the field has to sing, so quiet comes by clearing it. The dog is out while this runs.
pub action call_dog() {
  restart if running

  claim play_now.calls.size == 1 and play_now(:call_dog) called

  play_now(:call_dog)
  await sleep(1.1s)
}

pub fn retune(tuning: Tuning) {
  claim play_now.calls.size == 1
  claim last Session.apply(changed, _) returned _ and changed.choices.tuning == tuning

  play_now(:choose(Choices { ..@choices, tuning }))
}

pub fn set_patience(patience: Patience) {
  claim play_now.calls.size == 1
  claim last Session.apply(changed, _) returned _ and changed.choices.patience == patience

  play_now(:choose(Choices { ..@choices, patience }))
}

pub fn set_habit(habit: Habit) {
  claim play_now.calls.size == 1
  claim last Session.apply(changed, _) returned _ and changed.choices.habit == habit

  play_now(:choose(Choices { ..@choices, habit }))
}

pub fn set_strict(is_strict: Bool) {
  claim play_now.calls.size == 1
  claim last Session.apply(changed, _) returned _ and changed.choices.is_strict == is_strict

  play_now(:choose(Choices { ..@choices, is_strict }))
}

// The book keeps time to the millisecond, so it catches up first.
fn play_now(move: Move) {
  proved require move is not :wait(_)
  claim last play(made) returned _ and made == move
  claim before play(_) {
    every play(earlier) returned _ { earlier is :wait(_) }
  }

  if @is_book_timing or move is :press(_) { pass_time(window.performance.now()) }
  play(move)
}

// In a hidden tab no time passes, and in a hold-up only its first moments.
fn pass_time(now_ms: F64) {
  elapsed = (now_ms.round() - @reached_ms).to_int_clamped(0, longest_frame_ms)
  @reached_ms = max(@reached_ms, now_ms.round())
  var left = u32(if @is_shown { elapsed } else { 0 })
  loop {
    step = @state.book.next_step(left)
    play(:wait(step))
    left -= step
    if left == 0 { return }
  }
}

fn play(move: Move) {
  proved require if move is :wait(elapsed) { @state.book.can_wait(elapsed) }
  claim Session.apply.calls.size == 1 and Speaker.play.calls.size == 1
  claim before Session.apply(_, made) { made == move }
  claim after Session.apply(session, _) returned cue {
    Speaker.play(cue: cue) called and session.sounds_like(cue)
  }

  // So no sheep is ever left silent, and no fielder droning.
  claim after Session.apply(session, _) returned _ {
    last Speaker.play(cue, _) returned _
      and (every at in 0..place_count {
        (cue.parts[at] != :silent) == session.innings.has_sheep(at)
      })
  }

  // Whatever a move leaves in the book is handed on to be kept.
  claim after Session.apply(session, _) returned _ {
    keeping.keep(session.book.phrase, session.choices) called
  }

  cue = @state.apply(move)
  (finished, chosen) = (@state.book.phrase, @state.choices)

  passed_ms = if move is :wait(elapsed) { elapsed } else { 0 }
  balls = forecast.coming(@state.book)
  Speaker.play(cue, Forecast { passed_ms, balls, is_held: not @is_shown })
  @has_sound = Speaker.is_connected()
  keeping.keep(finished, chosen)
  if move is :wait(elapsed) { @movement.follow(@current.field, elapsed) }
  for at in @state.thrown { @movement.throw_to(at, is_from_book: false) }
  for at in @state.bowled { @movement.throw_to(at, is_from_book: true) }
}

// A hidden tab gets no frames, so the field waits for the player to come back.
task keep_time {
  // The mixer is loaded with the page, so that the first key doesn't have to wait for it.
  Speaker.connect()

  @reached_ms = (await Window.next_frame()).round()
  loop {
    // A frame's own time moves the picture more evenly, but is too stale for the book.
    frame_ms = await Window.next_frame()
    pass_time(if @is_book_timing { window.performance.now() } else { frame_ms })
  }
}

// The book stops just where it was hidden, and goes on from there.
task watch_tab {
  window.on_pagehide(_ => @is_leaving = true)
  window.on_pageshow(_ => @is_leaving = false)
  loop {
    await Window.wait_for(["visibilitychange"])

    // A page that's being left is hidden too, but then it's too late to make a move.
    has_round = @is_book_timing and not @is_leaving
    if has_round { pass_time(window.performance.now()) }
    @is_shown = Window.is_visible()
    if has_round { play(:wait(0)) }
  }
}
