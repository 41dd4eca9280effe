// Compares any use of the scorebook with a model of "The scorebook" in README.md, a tenth of a
// second at a time.
import ../field { Position }
import ../scorebook { Button, Status }
import ../session { Choices, Move, Session }

type Step = throw_to(Position) | wait(tenths: u8) | call_dog | press(Button) | record | flurry

// A take is a list of times and places. If one is being recorded, it's the last.
type Model {
  takes: List<List<(Int, Position)>> = [],
  is_recording: Bool = false,
  length_ms: Int? = none,
  // The time since the round was started, if it's going.
  clock_ms: Int? = none,
}

fn Model.due(self) -> List<Position> {
  (some(clock_ms), some(length_ms)) = (@clock_ms, @length_ms) else return []
  @takes.flat_map(it => it).filter(ball => ball.0 == clock_ms % length_ms).map(ball => ball.1)
}

fn Model.throw_to(edit self, at: Position) {
  if not @is_recording or @takes.sum(it => it.size) == 128 { return }
  clock_ms = @clock_ms else 0
  @clock_ms = clock_ms
  @takes[@takes.size - 1].push((clock_ms % (@length_ms else 30_000), at))
}

fn Model.end_take(edit self) -> List<Position> {
  @is_recording = false
  @takes.retain(it => not it.is_empty())
  if @takes.is_empty() { self = Model {} }
  (some(clock_ms), none) = (@clock_ms, @length_ms) else return []
  @length_ms = max(1_000, clock_ms)
  if clock_ms >= 1_000 { @due() } else { [] }
}

fn Model.press(edit self, button: Button) -> List<Position> {
  var due = List<Position>()
  if button != :rub_out and @length_ms is not none and @clock_ms is none {
    @clock_ms = 0
    due = @due()
  } else if button == :play_or_stop {
    _ = @end_take()
    @clock_ms = none
  }

  if button == :rub_out {
    _ = @takes.pop()
    _ = @end_take()
  } else if button == :record {
    if @is_recording { return @end_take() }
    @takes.push([])
    @is_recording = true
  }

  due
}

fn Model.wait_a_tenth(edit self) -> List<Position> {
  @clock_ms = (@clock_ms else return []) + 100
  if @length_ms is none and @clock_ms == 30_000 { @end_take() } else { @due() }
}

fn Model.status(self) -> Status {
  if @is_recording {
    return if @clock_ms is none { :waiting } else { :recording }
  }

  if @takes.is_empty() { :empty } else if @clock_ms is none { :stopped } else { :playing }
}

// The book's session, beside one with no book, in which the player throws what the model bowls.
type Trial { model: Model = Model {}, session: Session, by_hand: Session }

fn Trial.make(edit self, move: Move) {
  var due = List<Position>()
  match move {
    :throw_to(at) => @model.throw_to(at)
    :wait(_) => due = @model.wait_a_tenth()
    :press(button) => due = @model.press(button)
    :call_dog => {
      if @model.is_recording { _ = @model.press(:rub_out) }
      @model.clock_ms = none
    }
    :choose(_) => {}
  }

  others = if move is :press(_) { [] } else { @by_hand.apply(move).knocks }
  for at in due { _ = @by_hand.apply(:throw_to(at)) }
  expect @session.apply(move).knocks == others + due
  expect @session.innings == @by_hand.innings and @session.book.status == @model.status()
  expect @session.book.balls().map(ball => (Int(ball.ms), ball.at))
    == @model.takes.flat_map(it => it)
}

// Each throw is held for a tenth. scorebook.tests has one in a first take's last millisecond.
test "the book bowls what a plain model does, and its balls act as throws" (steps: List<Step>) {
  set_time_limit(120s)
  var trial = Trial { session: Session(), by_hand: Session() }
  trial.make(:choose(Choices { patience: :peckish, habit: :plays_on }))
  for step in steps {
    match step {
      :throw_to(at) => {
        trial.make(:throw_to(at))
        trial.make(:wait(100))
      }
      :flurry => {
        for i in 0..50 { trial.make(:throw_to(i % 3)) }
        trial.make(:wait(100))
      }
      :wait(tenths) => for _ in 0..tenths { trial.make(:wait(100)) }
      :call_dog => trial.make(:call_dog)
      :press(button) => trial.make(:press(button))
      :record => trial.make(:press(:record))
    }
  }
}
