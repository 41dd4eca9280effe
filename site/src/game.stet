// The innings in progress. Every change to it goes through here, and ends by cueing the speaker.
import ./field { Elapsed, Patience, Position }
import ./innings { Innings }
import ./motion { Motion }
import ./speaker { Speaker }
import ./synth/mixer { Cue }
import ./tuning { Tuning }
import ./umpire { Habit }

const longest_frame_ms = 250

pub data Choices { tuning: Tuning = :noon, patience: Patience = :polite, habit: Habit = :conducts }

pub var choices = Choices {}
pub var current = Innings()
pub var movement = Motion {}
pub var has_sound = true

pub live parts = @current.parts(@choices.habit)
pub live duty = @current.duty(@choices.habit)
pub live sheep_count = @current.field.sheep_count()
pub live grazing = @current.grazing()

pub fn throw_to(at: Position) {
  Speaker.wake()
  @current.throw_to(at)
  announce([at])
}

// A sheep on the field has to sing, so quiet comes by clearing it. The dog is out while this runs.
pub action call_dog() {
  restart if running

  @current = Innings()
  announce([])
  await sleep(1.1s)
}

pub fn retune(tuning: Tuning) {
  @choices.tuning = tuning
  announce([])
}

pub fn set_patience(patience: Patience) { @choices.patience = patience }

pub fn set_habit(habit: Habit) {
  @choices.habit = habit
  @current.interrupt_umpire()
  announce([])
}

fn announce(knocks: List<Position>) {
  Speaker.play(Cue { tuning: @choices.tuning, parts: @parts, knocks })
  @has_sound = Speaker.is_connected()
  for at in knocks { @movement.throw_to(at) }
}

fn pass_time(elapsed: Elapsed) {
  ball = @current.wait(elapsed, @choices.patience, @choices.habit)
  @movement.follow(@current.field, elapsed)
  announce(if ball is some(at) { [at] } else { [] })
}

// A hidden tab gets no frames, so the field waits for the player to come back.
task keep_time {
  // The mixer is loaded with the page, so that the first key doesn't have to wait for it.
  Speaker.connect()

  var last_ms = (await Window.next_frame()).round()
  loop {
    now_ms = (await Window.next_frame()).round()
    pass_time(u32((now_ms - last_ms).to_int_clamped(0, longest_frame_ms)))
    last_ms = now_ms
  }
}
