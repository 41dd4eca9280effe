// The scorebook writes down the player's throws, and bowls them again in every round.
import ./field { Elapsed, Position }
import ./phrase { Ball, Beat, Length, Phrase, most_balls, shortest_round_ms }
import ./round { Turn, round_after, switched_round, turns_of, turns_up_to }
import ./steps { time_of }

pub type Status = empty | waiting | recording | playing | stopped
pub type Button = record | play_or_stop | rub_out

// A ball that's on its way. `number` names its turn in one round, even if a switch then moves it.
pub data Due { number: Int, in_ms: Int, at: Position }

// `unfinished` is the take that's being recorded. While the book is going, `round` has a turn for
// each ball. Every turn up to `position_ms`, and at it, is over, so a throw that's written there
// repeats from the next round.
pub type Scorebook {
  pub readonly phrase: Phrase,
  pub readonly unfinished: List<Ball> = [],
  pub readonly status: Status,
  pub readonly position_ms: Beat = 0,
  pub readonly is_strict: Bool,
  pub readonly round: List<Turn> = [],
  rounds_ended: Size = 0,
}
  claim @phrase.balls.size + @unfinished.size <= most_balls
  claim @position_ms < @phrase.length_ms and (@is_going() or @position_ms == 0)
  claim (@status is :empty | :waiting) == (@phrase.balls.is_empty() and @unfinished.is_empty())
  claim @status == :recording or @unfinished.is_empty()
  claim every i, ball in @unfinished {
    ball.ms < @phrase.length_ms
      and ball.begins_take == (i == 0)
      and (not @phrase.balls.is_empty() or ball.ms <= @position_ms)
  }
  claim @round.map(turn => turn.ball) == if @is_going() { @balls() } else { [] }
  claim every turn in @round {
    turn.ms < @phrase.length_ms and turn.ball.ms < @phrase.length_ms
  }
  claim every turn in @round {
    turn.is_fair() and (not turn.is_live or turn.ms <= @position_ms)
  }
  // However the switch is used, a ball is only ever bowled where it was thrown or at its step.
  claim every turn in @round {
    turn.ms == turn.ball.ms
      or (not @phrase.balls.is_empty() and turn.ms == time_of(turn.ball, @phrase.length_ms, true))
  }
  claim every method except [set_strict] { @is_strict == old @is_strict }
  // Until the switch is touched, every ball is bowled just where it was thrown.
  claim every method except [set_strict] { not old @is_in_free_time() or @is_in_free_time() }

pub fn Scorebook.new(take phrase: Phrase, is_strict: Bool = false) -> Scorebook {
  claim result.phrase == phrase and result.status is :empty | :stopped
  claim result.is_strict == is_strict and result.is_in_free_time() == not is_strict

  Scorebook { phrase, status: if phrase.balls.is_empty() { :empty } else { :stopped }, is_strict }
}

pub fn Scorebook.balls(self) -> List<Ball> { @phrase.balls + @unfinished }

pub fn Scorebook.is_going(self) -> Bool { @status is :recording | :playing }

spec fn Scorebook.is_first_take(self) -> Bool { @is_going() and @phrase.balls.is_empty() }

// Strict time is off, and has left no turn away from where its ball was thrown.
spec fn Scorebook.is_in_free_time(self) -> Bool {
  not @is_strict and (every turn in @round { turn.ms == turn.ball.ms })
}

pub fn Scorebook.is_full(self) -> Bool { @phrase.balls.size + @unfinished.size == most_balls }

pub fn Scorebook.next_round(self) -> List<Turn> {
  round_after(@round, @phrase.length_ms, @is_strict)
}

pub spec fn Scorebook.turns_over(self) -> [Turn] { turns_up_to(@round, @position_ms) }

pub fn Scorebook.set_strict(edit self, is_strict: Bool) {
  claim self == Scorebook { ..old self, is_strict, round: @round }
  claim @turns_over() == old @turns_over()
  claim @round
    == if is_strict == old @is_strict {
      old @round
    } else {
      switched_round(old @round, @position_ms, @phrase.length_ms, is_strict)
    }

  if is_strict == @is_strict { return }
  @round = switched_round(@round, @position_ms, @phrase.length_ms, is_strict)
  @is_strict = is_strict
}

pub fn Scorebook.write(edit self, at: Position) {
  claim @phrase == old @phrase and @position_ms == old @position_ms
  claim if old @status is :waiting | :recording and (old @balls()).size < 128 {
    ball = Ball { ms: @position_ms, at, begins_take: (old @unfinished).is_empty() }
    @unfinished == old @unfinished + [ball]
      and @round == old @round + [Turn { ms: @position_ms, ball, is_live: true }]
      and @status == :recording
  } else {
    self == old self
  }

  if @status is not :waiting | :recording or @is_full() { return }
  thrown = Ball { ms: @position_ms, at, begins_take: @unfinished.is_empty() }
  @unfinished.push(thrown)
  @round.push(Turn { ms: @position_ms, ball: thrown, is_live: true })
  @status = :recording
}

// Gives the turns that are bowled at once.
pub fn Scorebook.press(edit self, button: Button) -> List<Turn> {
  claim @status == match (button, old @status) {
    (:record, :empty) => Status.waiting
    (_, :empty | :waiting) => :empty
    (:record, :stopped | :playing) => :recording
    (:record, :recording) | (:play_or_stop, :stopped) => :playing
    (:play_or_stop, _) => :stopped
    (:rub_out, _) if @phrase.balls.is_empty() => :empty
    (:rub_out, :stopped) => :stopped
    (:rub_out, _) => :playing
  }

  // Only rubbing out loses a ball, and only a first take sets the length.
  claim @unfinished == []
  claim if button != :rub_out {
    @phrase.balls == old @balls()
      and ((old @phrase).balls.is_empty() or @phrase.length_ms == old @phrase.length_ms)
  } else {
    @phrase
      == if old @status == :recording { old @phrase } else { (old @phrase).without_last_take() }
  }

  claim if button != :rub_out and old @is_first_take() {
    0 <= @phrase.length_ms - max(1_000, old @position_ms) <= 1
  }

  // It either starts from the top, or keeps its place and bowls nothing.
  claim if @is_going() and (not old @is_going() or old @position_ms == @phrase.length_ms) {
    @position_ms == 0
      and result == @turns_at(0)
      and @round
        == if old @is_going() {
          round_after(old @round, @phrase.length_ms, @is_strict)
        } else {
          turns_of(@balls(), @phrase.length_ms, @is_strict)
        }
  } else {
    result == []
      and (not @is_going() or @position_ms == old @position_ms)
      and @round.is_prefix_of(old @round)
  }

  match (button, @status) {
    (:record, :empty) => @status = :waiting
    (_, :empty | :waiting) => @status = :empty
    (:record | :play_or_stop, :stopped) => {
      @round = turns_of(@balls(), @phrase.length_ms, @is_strict)
      @status = if button == :record { :recording } else { :playing }
      return @turns_at(0)
    }
    (:record, :playing) => @status = :recording
    (:record, :recording) => return @finish_take()
    (:play_or_stop, :playing) => @abandon()
    (:play_or_stop, :recording) => {
      _ = @finish_take()
      @abandon()
    }
    (:rub_out, _) => @rub_out()
  }

  []
}

// Stops, and keeps only the finished takes.
pub fn Scorebook.abandon(edit self) { self = Scorebook(@phrase, is_strict: @is_strict) }

// A first take fixes the round's length. Unless that's padded, the round is then back at its top.
fn Scorebook.finish_take(edit self) -> List<Turn> {
  proved require @status == :recording

  // A ball that's thrown in the last millisecond still has to fall inside the round.
  taken_ms = if @unfinished.any(ball => ball.ms == @position_ms) {
    @position_ms + 1
  } else {
    @position_ms
  }

  length_ms = if @phrase.balls.is_empty() {
    max(shortest_round_ms, taken_ms)
  } else {
    @phrase.length_ms
  }

  @phrase = Phrase(length_ms, @balls())
  @unfinished = []
  @status = :playing
  if @position_ms < length_ms { return [] }

  // The top is reached from the round's last millisecond.
  @position_ms = length_ms - 1
  @go_round()
}

fn Scorebook.go_round(edit self) -> List<Turn> {
  proved require @is_going() and not @phrase.balls.is_empty()

  @round = @next_round()
  @position_ms = 0
  @rounds_ended += 1
  @turns_at(0)
}

fn Scorebook.rub_out(edit self) {
  phrase = if @status == :recording { @phrase } else { @phrase.without_last_take() }
  if phrase.balls.is_empty() or not @is_going() {
    self = Scorebook(phrase, is_strict: @is_strict)
    return
  }

  @round.truncate(phrase.balls.size)
  @phrase = phrase
  @unfinished = []
  @status = :playing
}

// The turns that the book bowls at this time.
pub fn Scorebook.turns_at(self, ms: Beat) -> List<Turn> {
  @round.filter(turn => turn.ms == ms and not turn.is_live)
}

// The balls that this round and the next will bowl, in order, unless something is pressed.
pub fn Scorebook.coming(self) -> List<Due> {
  spec ahead = @dues(@round, 0).filter(ball => ball.in_ms > 0) + @dues(@next_round(), 1)
  claim if @is_going() { is_permutation(result, ahead) } else { result == [] }
  claim every i in 1..result.size { result[i - 1].in_ms <= result[i].in_ms }

  if not @is_going() { return [] }
  var due = @dues(@round, 0).filter(ball => ball.in_ms > 0) + @dues(@next_round(), 1)
  due.sort_by(ball => ball.in_ms)
  due
}

fn Scorebook.dues(self, turns: [Turn], rounds_ahead: u8) -> List<Due> {
  first = most_balls * (@rounds_ended + rounds_ahead)
  top_ms = @phrase.length_ms * rounds_ahead - @position_ms
  List
    .filled_by(turns.size, i => i)
    .filter(i => not turns[i].is_live)
    .map(i => Due { number: first + i, in_ms: top_ms + turns[i].ms, at: turns[i].ball.at })
}

// Whether this much time can pass without going beyond a ball, or the end of the round.
pub spec fn Scorebook.can_wait(self, elapsed: Int) -> Bool {
  not @is_going()
    or (@position_ms + elapsed <= @phrase.length_ms
      and (every turn in @round { not (@position_ms < turn.ms < @position_ms + elapsed) }))
}

// As much of `elapsed` as can pass at once.
pub fn Scorebook.next_step(self, elapsed: Elapsed) -> Elapsed {
  claim @can_wait(result) and result <= elapsed and (result > 0 or elapsed == 0)
  claim @is_going() or result == elapsed

  if not @is_going() { return elapsed }
  var step = min(Int(elapsed), @phrase.length_ms - @position_ms)
  for turn in @round {
    if turn.ms > @position_ms { step = min(step, turn.ms - @position_ms) }
  }

  u32(step)
}

// Gives the turns that have come.
pub fn Scorebook.wait(edit self, elapsed: Elapsed) -> List<Turn> {
  proved require @can_wait(elapsed)
  claim @balls() == old @balls() and @phrase.length_ms == old @phrase.length_ms
  claim if old @is_going() and elapsed > 0 {
    @is_going()
      and result == @turns_at(@position_ms)
      and if old @position_ms + elapsed == @phrase.length_ms {
        @position_ms == 0 and @round == (old self).next_round()
      } else {
        @position_ms == old @position_ms + elapsed and @round == old @round
      }
  } else {
    result == [] and self == old self
  }

  // Time ends no take but the first, and that only at thirty seconds.
  claim if old @is_first_take() and old @position_ms + elapsed == 30_000 {
    @status == :playing
  } else {
    @status == old @status and @phrase == old @phrase
  }

  if not @is_going() or elapsed == 0 { return [] }
  if @position_ms + elapsed < @phrase.length_ms {
    @position_ms += elapsed
    return @turns_at(@position_ms)
  }

  if @phrase.balls.is_empty() {
    @phrase = Phrase(@phrase.length_ms, @unfinished)
    @unfinished = []
    @status = :playing
  }

  @go_round()
}

// How long it is until a turn comes round again, if the next round is like this one.
spec fn Scorebook.ms_until(self, turn: Turn) -> Int {
  turn.ms - @position_ms + (if turn.ms > @position_ms { 0 } else { @phrase.length_ms })
}

// Two rounds that have the same turns at a time, none of them live, bowl the same there.
proof fn same_when_bowled(round: [Turn], other: [Turn], ms: Int) {
  require round.size == other.size
  require every i, turn in round {
    turn.ms == other[i].ms and (turn.ms != ms or (turn == other[i] and not turn.is_live))
  }

  claim round.filter(turn => turn.ms == ms and not turn.is_live)
    == other.filter(turn => turn.ms == ms)

  if round.size > 0 { same_when_bowled(round[1..], other[1..], ms) }
}

// However a round's time is split up, and wherever it's counted from, it bowls each ball in the
// book once, at its turn, and nothing else. That's if the next round is like this one, as it always
// is until the switch is touched. This is only here to be proved.
pub fn round_is_exact(start: Scorebook, frames: fn(Int) -> u8) -> ProofOnly<Bool> {
  spec turns = start.round.map(turn => Turn { ..turn, is_live: false })
  proved require start.is_going() and (start.is_in_free_time() or start.next_round() == turns)
  claim result

  length_ms = start.phrase.length_ms
  var book = start, passed = 0, bowled = List<Turn>()
  while passed < length_ms {
    invariant 0 <= passed <= length_ms and book.is_going()
    invariant book.balls() == start.balls() and book.phrase.length_ms == length_ms
    invariant book.is_strict == start.is_strict
    invariant (book.position_ms - start.position_ms == passed and book.round == start.round)
      or (book.position_ms - start.position_ms == passed - length_ms and book.round == turns)
    invariant is_permutation(bowled, turns.filter(turn => start.ms_until(turn) <= passed))

    step = book.next_step(u32(min(1 + Int(frames(passed)), length_ms - passed)))
    passed += step
    due = book.wait(step)
    proof same_when_bowled(book.round, turns, book.position_ms)
    prove due == turns.filter(turn => turn.ms == book.position_ms)
    bowled.extend(due)
  }

  proof_only(is_permutation(bowled, turns) and book.position_ms == start.position_ms)
}

// From its top, a round sounds each ball in the book once, and nothing else, however often strict
// time is switched along the way. That counts the player's own throws that took a turn at the top.
// This is only here to be proved.
pub fn switched_round_is_exact(
  start: Scorebook,
  frames: fn(Int) -> u8,
  switches: fn(Int) -> Bool,
) -> ProofOnly<Bool> {
  proved require start.is_going() and start.position_ms == 0
  claim result

  last_ms = start.phrase.length_ms - 1
  var book = start, moves = 0
  var sounded = start.round.filter(turn => turn.is_live) + start.turns_at(0)
  while book.position_ms < last_ms {
    invariant book.is_going() and book.phrase == start.phrase and book.balls() == start.balls()
    invariant is_permutation(sounded, book.turns_over())

    book.set_strict(switches(moves))
    step = book.next_step(u32(min(Int(frames(moves)), last_ms - book.position_ms)))
    sounded.extend(book.wait(step))
    moves += 1
  }

  proof_only(
    is_permutation(sounded, book.round) and book.round.map(turn => turn.ball) == start.balls()
  )
}
