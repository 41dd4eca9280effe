// An innings, the scorebook and the player's choices, and what each move has the speaker play.
import ./field { Elapsed, Patience, Position, place_count }
import ./innings { Innings }
import ./phrase { Phrase }
import ./scorebook { Button, Scorebook }
import ./synth/mixer { Cue }
import ./tuning { Tuning }
import ./umpire { Habit }

pub data Choices {
  tuning: Tuning = :noon,
  patience: Patience = :polite,
  habit: Habit = :conducts,
  is_strict: Bool = false,
}

// These choices, with whichever have changed between `before` and `after`.
pub fn Choices.with_changes(self, before: Choices, after: Choices) -> Choices {
  Choices {
    tuning: if after.tuning == before.tuning { @tuning } else { after.tuning },
    patience: if after.patience == before.patience { @patience } else { after.patience },
    habit: if after.habit == before.habit { @habit } else { after.habit },
    is_strict: if after.is_strict == before.is_strict { @is_strict } else { after.is_strict },
  }
}

pub type Move = throw_to(Position) | wait(Elapsed) | call_dog | choose(Choices) | press(Button)

// Only `apply` changes it. Make any new change a move, so that the claims in app.stet cover it.
// In the latest move, the player or the umpire sent a ball to the places in `thrown`, and the book
// to those in `bowled`.
pub type Session {
  pub readonly innings: Innings,
  pub readonly choices: Choices,
  pub readonly book: Scorebook,
  pub readonly thrown: List<Position> = [],
  pub readonly bowled: List<Position> = [],
}
  claim @book.is_strict == @choices.is_strict

pub fn Session.new(take kept: Phrase = phrase.blank, choices: Choices = Choices {}) -> Session {
  claim result.book.phrase == kept and result.choices == choices
  claim result.innings == Innings() and result.book.status is :empty | :stopped

  // A mixer that has had no cue yet is already right, since silence is the same in any tuning.
  claim result.sounds_like(Cue { ..mixer.silence, tuning: choices.tuning })

  Session { innings: Innings(), choices, book: Scorebook(kept, is_strict: choices.is_strict) }
}

pub spec fn Session.sounds_like(self, cue: Cue) -> Bool {
  cue.parts == @innings.parts(@choices.habit) and cue.tuning == @choices.tuning
}

pub fn Session.apply(edit self, move: Move) -> Cue {
  // Time stops at each of the book's balls, so that it finds the field as a throw would.
  proved require if move is :wait(elapsed) { @book.can_wait(elapsed) }

  claim @sounds_like(result) and result.knocks == @thrown + @bowled
  claim @choices == if move is :choose(choices) { choices } else { old @choices }
  claim match move {
    :throw_to(at) => result.knocks == [at] and @innings.has_begun
    :wait(_) =>
      result.knocks == @bowled or (result.knocks.size > 0 and result.knocks[1..] == @bowled)
    :call_dog => result.knocks == [] and @innings == Innings()
    :choose(_) => result.knocks == []
    :press(_) => result.knocks == @bowled
  }

  claim if move is :wait(_) | :choose(_) | :press(_) {
    @innings.has_begun == (old @innings.has_begun or @bowled != [])
  }

  // The page never plays by itself unless it's been asked to.
  claim result.knocks == @bowled or move is :throw_to(_) or @choices.habit == :plays_on
  claim @bowled == [] or @book.is_going()

  // Time bowls just the balls whose turn it is, and only the player's own throws are written.
  claim match move {
    :throw_to(_) => @bowled == [] and @book.phrase == old @book.phrase
    :wait(elapsed) => {
      due = @book.turns_at(@book.position_ms)
      is_at_top = elapsed > 0 and @book.is_going() and @book.position_ms == 0
      @book.balls() == old @book.balls()
        and @book.round == (if is_at_top { (old @book).next_round() } else { old @book.round })
        and @book.is_going() == old @book.is_going()
        and (not @book.is_going()
          or @book.position_ms == (old @book.position_ms + elapsed) % @book.phrase.length_ms)
        and @bowled == if elapsed > 0 { due.map(turn => turn.ball.at) } else { [] }
    }
    :call_dog => @book.phrase == old @book.phrase and @book.status is :empty | :stopped
    :choose(_) => if @book.is_strict == old @book.is_strict {
      @book == old @book
    } else {
      @book.phrase == old @book.phrase
        and @book.unfinished == old @book.unfinished
        and @book.status == old @book.status
        and @book.position_ms == old @book.position_ms
        and @book.turns_over() == (old @book).turns_over()
    }
    :press(_) => @book.balls().is_prefix_of(old @book.balls())
  }

  claim if move is :throw_to(at) {
    Scorebook.write.calls.size == 1 and Scorebook.write(at: at) called
  }

  claim if move is :press(button) {
    Scorebook.press.calls.size == 1
      and last Scorebook.press(_, pressed) returned turns
      and pressed == button
      and @bowled == turns.map(turn => turn.ball.at)
  }

  // Apart from the dog, only time and a knock change a place, and every knock is a catch.
  claim if move != :call_dog {
    every at, place in old @innings.field.places {
      waited = match move {
        :wait(elapsed) if old @innings.has_begun => place.after_wait(elapsed, @choices.patience)
        else => place
      }

      @innings.field.places[at] == if result.knocks.has(at) { waited.after_catch() } else { waited }
    }
  }

  @thrown = []
  @bowled = []
  match move {
    :throw_to(at) => {
      @innings.throw_to(at)
      @book.write(at)
      @thrown.push(at)
    }
    :wait(elapsed) => {
      if @innings.wait(elapsed, @choices.patience, @choices.habit) is some(at) { @thrown.push(at) }
      @bowled = @book.wait(elapsed).map(turn => turn.ball.at)
    }
    :call_dog => {
      @innings = Innings()
      @book.abandon()
    }
    :choose(choices) => {
      if choices.habit != @choices.habit { @innings.interrupt_umpire() }
      @choices = choices
      @book.set_strict(choices.is_strict)
    }
    :press(button) => @bowled = @book.press(button).map(turn => turn.ball.at)
  }

  @innings.throw_to_each(@bowled)
  Cue { tuning: @choices.tuning, parts: @innings.parts(@choices.habit), knocks: @thrown + @bowled }
}
