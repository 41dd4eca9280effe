// Plays a session a millisecond at a time, with strict time switched at any moment, and holds what
// it bowls to "Strict time" in README.md.
import ../phrase { Ball, Length, Phrase }
import ../session { Choices, Move, Session }
import ./step_search { step_by_search }

// Short waits put several switches and throws inside one step.
type Step = switch | wait(ms: u8) | linger | near_top(ms: u8) | throw | record | rub_out | restart

// Each ball goes to a place of its own, so that a knock says which ball it was.
type Trial {
  session: Session,
  length_ms: Int,
  thrown_ms: List<Int>,
  position_ms: Int = 0,
  is_strict: Bool = false,
  // The latest switch in this round.
  switched_ms: Int? = none,
  // The balls that have sounded in this round, and the latest that the book bowled.
  sounded: Set<Int> = Set(),
  latest: (Int, Int)? = none,
  // The balls that the player threw in this round.
  thrown: List<Int> = [],
}

fn Trial.time_of(self, at: Int, is_strict: Bool) -> Int {
  if is_strict { step_by_search(@thrown_ms[at], @length_ms) } else { @thrown_ms[at] }
}

fn Trial.make(edit self, move: Move) {
  _ = @session.apply(move)
  for at in @session.bowled {
    expect not @sounded.has(at)
    @sounded.add(at)

    // Only a switch that came after its time, or in its own step, leaves a ball where it was.
    due_ms = @time_of(at, @is_strict)
    if @position_ms != due_ms {
      switched_ms = @switched_ms else panic("a ball was out of time")
      expect @position_ms == @time_of(at, not @is_strict)
      expect due_ms <= switched_ms
        or (not @is_strict and step_by_search(switched_ms, @length_ms) == @position_ms)
    }

    if @latest is some((ms, earlier)) and 0 < ms < @position_ms {
      expect @thrown_ms[earlier] < @thrown_ms[at]
    }

    @latest = (@position_ms, at)
  }

  book = @session.book
  expect book.is_going() and book.position_ms == @position_ms
  expect book.phrase.length_ms == @length_ms
  expect book.balls().map(ball => Int(ball.ms)) == @thrown_ms
}

fn Trial.begin_round(edit self) {
  @position_ms = 0
  @switched_ms = none
  @sounded = Set()
  @latest = none
  @thrown = []
}

fn Trial.wait(edit self, ms: Int) {
  for _ in 0..ms {
    @position_ms += 1
    if @position_ms == @length_ms {
      for at in 0..@thrown_ms.size { expect @sounded.has(at) }

      // A throw whose step is the top that's just ahead counts as that ball's turn there.
      early =
        @thrown.filter(at => @thrown_ms[at] > @length_ms / 2 and @time_of(at, @is_strict) == 0)
      @begin_round()
      @sounded = Set.of(early)
    }

    @make(:wait(1))
  }
}

test "however it's switched, each round bowls each ball once, in order and in time" (
  drawn_ms: Length,
  steps: List<Step>,
) {
  set_time_limit(120s)
  length_ms = 1_000 + drawn_ms % 700
  thrown_ms: List<Int> = [0, 95, 110, 135, 150, length_ms - 20]
  balls = List.filled_by(6, at => Ball { ms: thrown_ms[at], at, begins_take: at == 0 })
  var trial = Trial { session: Session(kept: Phrase(length_ms, balls)), length_ms, thrown_ms }
  trial.make(:press(:play_or_stop))
  for step in steps {
    is_recording = trial.session.book.status == :recording
    match step {
      :switch => {
        trial.is_strict = not trial.is_strict
        trial.switched_ms = trial.position_ms
        trial.make(:choose(Choices { is_strict: trial.is_strict }))
      }
      :wait(ms) => trial.wait(ms)
      :linger => trial.wait(13)
      :near_top(ms) => trial.wait(max(0, length_ms - trial.position_ms - 1 - ms % 100))
      :throw => if is_recording and trial.thrown_ms.size < 11 {
        trial.thrown.push(trial.thrown_ms.size)
        trial.sounded.add(trial.thrown_ms.size)
        trial.thrown_ms.push(trial.position_ms)
        trial.make(:throw_to(trial.thrown_ms.size - 1))
      }
      :record => trial.make(:press(:record))
      :rub_out => if is_recording {
        trial.thrown_ms.truncate(trial.session.book.phrase.balls.size)
        trial.thrown.retain(at => at < trial.thrown_ms.size)
        trial.latest = none
        trial.make(:press(:rub_out))
      }
      :restart => {
        _ = trial.session.apply(:press(:play_or_stop))
        trial.begin_round()
        trial.make(:press(:play_or_stop))
      }
    }
  }

  trial.wait(2 * length_ms)
}

type Flourish = throw | switch | record

// The steps come a few hundredths apart, from just before the top of a round or a first take's end.
test "the book never echoes a throw: it waits a round for it, less half a step at most" (
  is_first_take: Bool,
  is_strict: Bool,
  start_ms: u8,
  steps: [(Flourish, u8); 8],
) {
  set_time_limit(120s)
  var session = Session(choices: Choices { is_strict })
  for move in [Move.press(:record), :throw_to(10)] { _ = session.apply(move) }
  if not is_first_take {
    for _ in 0..2 { _ = session.apply(:press(:record)) }
  }

  var moves = List.filled(850 + Int(start_ms), Move.wait(1)), will_be_strict = is_strict
  for at, (step, gap_ms) in steps {
    if step == :switch { will_be_strict = not will_be_strict }
    moves.push(match step {
      :throw => Move.throw_to(at)
      :switch => :choose(Choices { is_strict: will_be_strict })
      :record => :press(:record)
    })

    moves.extend(List.filled(gap_ms % 50, Move.wait(1)))
  }

  var now_ms = 0, thrown_ms = Map<Int, Int>()
  for move in moves + [Move.press(:record)] + List.filled(1_500, Move.wait(1)) {
    if move is :wait(_) { now_ms += 1 }
    if move is :throw_to(at) { thrown_ms[at] = now_ms }
    _ = session.apply(move)
    for at in session.bowled {
      if thrown_ms.get(at) is some(ms) { expect now_ms - ms >= session.book.phrase.length_ms - 100 }
    }
  }
}
