// What the umpire does once he is the last person left.
import ./field { Elapsed, Position, place_count }

pub table Habit | label: Str {
  conducts      | "Conducts"
  counts_sheep  | "Counts sheep"
  plays_on      | "Plays on"
}

pub type Duty =
  | standing
  | conducting(soloist: Position)
  | counting(reached: Position)
  | asleep
  | batting

const conducting_beat_ms = 520
const counting_beat_ms = 800
const taking_guard_ms = 2_500

const balls_in_over = 6
const ball_gaps_ms = [600, 300, 300, 600, 900]

const tunes: [[Position; balls_in_over]; 5] = [
  [5, 7, 8, 9, 8, 7],
  [10, 9, 8, 6, 7, 5],
  [3, 4, 5, 7, 6, 4],
  [8, 7, 5, 4, 2, 3],
  [2, 3, 4, 2, 1, 0],
]

type BallInOver = Int where 0 <= it < balls_in_over

// `waited_ms` runs from when he was left alone, or from the last ball of his over.
pub type Umpire { waited_ms: Int = 0, next_ball: BallInOver = 0, overs: Int = 0 }
  claim @waited_ms >= 0 and @overs >= 0

pub fn Umpire.new() -> Umpire { Umpire {} }

// The first ball of an over brings a fielder back, but he finishes what he has started.
pub fn Umpire.is_mid_over(self) -> Bool { @next_ball > 0 }

pub fn Umpire.interrupt(edit self) {
  claim not @is_mid_over()

  @waited_ms = 0
  @next_ball = 0
}

// Gives the place that he hits a ball to, if he does.
pub fn Umpire.wait(edit self, elapsed: Elapsed, habit: Habit, is_alone: Bool) -> Position? {
  if not is_alone and not @is_mid_over() {
    @waited_ms = 0
    return none
  }

  @waited_ms += elapsed
  due_ms = if @is_mid_over() { ball_gaps_ms[@next_ball - 1] } else { taking_guard_ms }
  if habit != :plays_on or @waited_ms < due_ms { return none }

  target = tunes[@overs % tunes.size][@next_ball]
  @waited_ms = 0
  @next_ball = (@next_ball + 1) % balls_in_over
  if @next_ball == 0 { @overs += 1 }
  target
}

pub fn Umpire.duty(self, habit: Habit, is_alone: Bool) -> Duty {
  if not is_alone {
    return if @is_mid_over() { :batting } else { :standing }
  }

  match habit {
    :conducts => :conducting(plain_hunt(@waited_ms / conducting_beat_ms))
    :counts_sheep => :counting(Position.of(@waited_ms / counting_beat_ms) else return :asleep)
    :plays_on => :batting
  }
}

// He rings the flock like the village's bells. The first row runs down the scale, and in each row
// after it every bell moves one step, out to the back of the row and in again to the front.
fn plain_hunt(beat: Int) -> Position {
  lap = 2 * place_count
  (row, turn) = (beat / place_count, beat % place_count)
  step = if (row + turn) % 2 == 0 { turn } else { lap - 1 - turn }
  first_step = (step - row).floor_mod(lap)
  place_count - 1 - min(first_step, lap - 1 - first_step)
}
