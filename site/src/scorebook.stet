// The scorebook writes down the player's throws, and bowls them again in every round.
import ./field { Elapsed, Position }
import ./phrase { Ball, Beat, Length, Phrase, most_balls, shortest_round_ms }
import ./round { Turn, round_after, switched_round, turns_of, turns_up_to }
import ./steps { time_of }

part scorebook_proofs

pub type Status = empty | waiting | recording | playing | stopped
pub type Button = record | play_or_stop | rub_out

// `unfinished` is the take that's being recorded. While the book is going, `round` has a turn for
// each ball. Every turn up to `position_ms`, and at it, is over, so a throw that's written there
// repeats from the next round.
pub type Scorebook {
  pub readonly phrase: Phrase,
  pub readonly unfinished: List<Ball> = [],
  pub readonly status: Status,
  pub readonly position_ms: Beat = 0,
  pub readonly is_strict: Bool,
  pub readonly round: List<Turn> = [],
  pub readonly rounds_ended: Size = 0,
}
  claim @phrase.balls.size + @unfinished.size <= most_balls
  claim @position_ms < @phrase.length_ms and (@is_going() or @position_ms == 0)
  claim (@status is :empty | :waiting) == (@phrase.balls.is_empty() and @unfinished.is_empty())
  claim @status == :recording or @unfinished.is_empty()
  claim every i, ball in @unfinished {
    ball.ms < @phrase.length_ms
      and ball.begins_take == (i == 0)
      and (not @phrase.balls.is_empty() or ball.ms <= @position_ms)
  }
  claim @round.map(turn => turn.ball) == if @is_going() { @balls() } else { [] }
  claim every turn in @round {
    turn.ms < @phrase.length_ms and turn.ball.ms < @phrase.length_ms
  }
  claim every turn in @round {
    turn.is_fair() and (not turn.is_live or turn.ms <= @position_ms)
  }
  // However the switch is used, a ball is only ever bowled where it was thrown or at its step.
  claim every turn in @round {
    turn.ms == turn.ball.ms
      or (not @phrase.balls.is_empty() and turn.ms == time_of(turn.ball, @phrase.length_ms, true))
  }
  claim every method except [set_strict] { @is_strict == old @is_strict }
  // Until the switch is touched, every ball is bowled just where it was thrown.
  claim every method except [set_strict] { not old @is_in_free_time() or @is_in_free_time() }

pub fn Scorebook.new(take phrase: Phrase, is_strict: Bool = false) -> Scorebook {
  claim result.phrase == phrase and result.status is :empty | :stopped
  claim result.is_strict == is_strict and result.is_in_free_time() == not is_strict

  Scorebook { phrase, status: if phrase.balls.is_empty() { :empty } else { :stopped }, is_strict }
}

pub fn Scorebook.balls(self) -> List<Ball> { @phrase.balls + @unfinished }

pub fn Scorebook.is_going(self) -> Bool { @status is :recording | :playing }

spec fn Scorebook.is_first_take(self) -> Bool { @is_going() and @phrase.balls.is_empty() }

// Strict time is off, and has left no turn away from where its ball was thrown.
spec fn Scorebook.is_in_free_time(self) -> Bool {
  not @is_strict and (every turn in @round { turn.ms == turn.ball.ms })
}

pub fn Scorebook.is_full(self) -> Bool { @phrase.balls.size + @unfinished.size == most_balls }

pub fn Scorebook.next_round(self) -> List<Turn> {
  round_after(@round, @phrase.length_ms, @is_strict)
}

pub spec fn Scorebook.turns_over(self) -> [Turn] { turns_up_to(@round, @position_ms) }

pub fn Scorebook.set_strict(edit self, is_strict: Bool) {
  claim self == Scorebook { ..old self, is_strict, round: @round }
  claim @turns_over() == old @turns_over()
  claim @round
    == if is_strict == old @is_strict {
      old @round
    } else {
      switched_round(old @round, @position_ms, @phrase.length_ms, is_strict)
    }

  if is_strict == @is_strict { return }
  @round = switched_round(@round, @position_ms, @phrase.length_ms, is_strict)
  @is_strict = is_strict
}

pub fn Scorebook.write(edit self, at: Position) {
  claim @phrase == old @phrase and @position_ms == old @position_ms
  claim if old @status is :waiting | :recording and (old @balls()).size < 128 {
    ball = Ball { ms: @position_ms, at, begins_take: (old @unfinished).is_empty() }
    @unfinished == old @unfinished + [ball]
      and @round == old @round + [Turn { ms: @position_ms, ball, is_live: true }]
      and @status == :recording
  } else {
    self == old self
  }

  if @status is not :waiting | :recording or @is_full() { return }
  thrown = Ball { ms: @position_ms, at, begins_take: @unfinished.is_empty() }
  @unfinished.push(thrown)
  @round.push(Turn { ms: @position_ms, ball: thrown, is_live: true })
  @status = :recording
}

// Gives the turns that are bowled at once.
pub fn Scorebook.press(edit self, button: Button) -> List<Turn> {
  claim @status == match (button, old @status) {
    (:record, :empty) => Status.waiting
    (_, :empty | :waiting) => :empty
    (:record, :stopped | :playing) => :recording
    (:record, :recording) | (:play_or_stop, :stopped) => :playing
    (:play_or_stop, _) => :stopped
    (:rub_out, _) if @phrase.balls.is_empty() => :empty
    (:rub_out, :stopped) => :stopped
    (:rub_out, _) => :playing
  }

  // Only rubbing out loses a ball, and only a first take sets the length.
  claim @unfinished == []
  claim if button != :rub_out {
    @phrase.balls == old @balls()
      and ((old @phrase).balls.is_empty() or @phrase.length_ms == old @phrase.length_ms)
  } else {
    @phrase
      == if old @status == :recording { old @phrase } else { (old @phrase).without_last_take() }
  }

  claim if button != :rub_out and old @is_first_take() {
    0 <= @phrase.length_ms - max(1_000, old @position_ms) <= 1
  }

  // It either starts from the top, or keeps its place and bowls nothing.
  claim if @is_going() and (not old @is_going() or old @position_ms == @phrase.length_ms) {
    @position_ms == 0
      and result == @turns_at(0)
      and @round
        == if old @is_going() {
          round_after(old @round, @phrase.length_ms, @is_strict)
        } else {
          turns_of(@balls(), @phrase.length_ms, @is_strict)
        }
  } else {
    result == []
      and (not @is_going() or @position_ms == old @position_ms)
      and @round.is_prefix_of(old @round)
  }

  match (button, @status) {
    (:record, :empty) => @status = :waiting
    (_, :empty | :waiting) => @status = :empty
    (:record | :play_or_stop, :stopped) => {
      @round = turns_of(@balls(), @phrase.length_ms, @is_strict)
      @status = if button == :record { :recording } else { :playing }
      return @turns_at(0)
    }
    (:record, :playing) => @status = :recording
    (:record, :recording) => return @finish_take(@position_ms)
    (:play_or_stop, :playing) => @abandon()
    (:play_or_stop, :recording) => {
      _ = @finish_take(@position_ms)
      @abandon()
    }
    (:rub_out, _) => @rub_out()
  }

  []
}

// Stops, and keeps only the finished takes.
pub fn Scorebook.abandon(edit self) { self = Scorebook(@phrase, is_strict: @is_strict) }

// A first take fixes the round's length. Unless that's padded, the round is then back at its top.
fn Scorebook.finish_take(edit self, ended_ms: Int) -> List<Turn> {
  proved require @status == :recording and @position_ms <= ended_ms <= @phrase.length_ms

  // A ball that's thrown in the last millisecond still has to fall inside the round.
  taken_ms = if @unfinished.any(ball => ball.ms == ended_ms) { ended_ms + 1 } else { ended_ms }
  length_ms = if @phrase.balls.is_empty() {
    max(shortest_round_ms, taken_ms)
  } else {
    @phrase.length_ms
  }

  @phrase = Phrase(length_ms, @balls())
  @unfinished = []
  @status = :playing
  if ended_ms < length_ms { return [] }

  // go_round moves the position on at once, but has to be given a book that keeps its claims. They
  // want a position that's inside the new round and not before any throw, as its last millisecond
  // is.
  @position_ms = length_ms - 1
  @go_round()
}

fn Scorebook.go_round(edit self) -> List<Turn> {
  proved require @is_going() and not @phrase.balls.is_empty()

  @round = @next_round()
  @position_ms = 0
  @rounds_ended += 1
  @turns_at(0)
}

fn Scorebook.rub_out(edit self) {
  phrase = if @status == :recording { @phrase } else { @phrase.without_last_take() }
  if phrase.balls.is_empty() or not @is_going() {
    self = Scorebook(phrase, is_strict: @is_strict)
    return
  }

  @round.truncate(phrase.balls.size)
  @phrase = phrase
  @unfinished = []
  @status = :playing
}

// The turns that the book bowls at this time.
pub fn Scorebook.turns_at(self, ms: Beat) -> List<Turn> {
  @round.filter(turn => turn.ms == ms and not turn.is_live)
}

// Whether this much time can pass without going beyond a ball, or the end of the round.
pub spec fn Scorebook.can_wait(self, elapsed: Int) -> Bool {
  not @is_going()
    or (@position_ms + elapsed <= @phrase.length_ms
      and (every turn in @round { not (@position_ms < turn.ms < @position_ms + elapsed) }))
}

// As much of `elapsed` as can pass at once.
pub fn Scorebook.next_step(self, elapsed: Elapsed) -> Elapsed {
  claim @can_wait(result) and result <= elapsed and (result > 0 or elapsed == 0)
  claim @is_going() or result == elapsed

  if not @is_going() { return elapsed }
  var step = min(Int(elapsed), @phrase.length_ms - @position_ms)
  for turn in @round {
    if turn.ms > @position_ms { step = min(step, turn.ms - @position_ms) }
  }

  u32(step)
}

// Gives the turns that have come.
pub fn Scorebook.wait(edit self, elapsed: Elapsed) -> List<Turn> {
  proved require @can_wait(elapsed)
  claim @balls() == old @balls() and @phrase.length_ms == old @phrase.length_ms
  claim if old @is_going() and elapsed > 0 {
    @is_going()
      and result == @turns_at(@position_ms)
      and if old @position_ms + elapsed == @phrase.length_ms {
        @position_ms == 0 and @round == (old self).next_round()
      } else {
        @position_ms == old @position_ms + elapsed and @round == old @round
      }
  } else {
    result == [] and self == old self
  }

  // Time ends no take but the first, and that only at thirty seconds.
  claim if old @is_first_take() and old @position_ms + elapsed == 30_000 {
    @status == :playing
  } else {
    @status == old @status and @phrase == old @phrase
  }

  if not @is_going() or elapsed == 0 { return [] }
  if @position_ms + elapsed < @phrase.length_ms {
    @position_ms += elapsed
    return @turns_at(@position_ms)
  }

  if @phrase.balls.is_empty() { @finish_take(@phrase.length_ms) } else { @go_round() }
}
