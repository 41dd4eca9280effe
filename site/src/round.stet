// The turns of one round, which say when each of the book's balls sounds in it.
import ./phrase { Ball, Beat, Length }
import ./steps { longest_move_ms, time_of }

// When a ball sounds in one round. The ball itself stays as it was thrown. The book bowls it,
// unless the turn `is_live`, which means that the player's own throw has sounded it.
pub data Turn { ms: Beat, ball: Ball, is_live: Bool = false }

// A throw takes its turn where it fell, or at the top.
pub spec fn Turn.is_fair(self) -> Bool { not @is_live or @ms == @ball.ms or @ms == 0 }

// The round that Play begins.
pub fn turns_of(balls: [Ball], length_ms: Length, is_strict: Bool) -> List<Turn> {
  require balls.all(ball => ball.ms < length_ms)
  claim result.map(turn => turn.ball) == balls
  claim every turn in result {
    turn.ms == time_of(turn.ball, length_ms, is_strict) and not turn.is_live
  }

  balls.map(ball => Turn { ms: time_of(ball, length_ms, is_strict), ball })
}

// A throw whose step is the top that's just ahead counts as its ball's turn there.
pub fn round_after(round: [Turn], length_ms: Length, is_strict: Bool) -> List<Turn> {
  proved require every turn in round { turn.ball.ms < length_ms and turn.is_fair() }
  claim result.map(turn => turn.ball) == round.map(turn => turn.ball)
  claim every turn in result { turn.ms == time_of(turn.ball, length_ms, is_strict) }

  // The book never echoes a throw, and only leaves out a ball that has just been thrown.
  claim every i, turn in round {
    gap_ms = length_ms - turn.ms + result[i].ms
    if result[i].is_live {
      turn.is_live and is_strict and gap_ms <= longest_move_ms
    } else {
      not turn.is_live or gap_ms >= length_ms - longest_move_ms
    }
  }

  round.map(turn => {
    ms = time_of(turn.ball, length_ms, is_strict)
    Turn { ms, ball: turn.ball, is_live: turn.is_live and turn.is_just_ahead_of_top(ms, length_ms) }
  })
}

// A ball's step is also 0 if it fell just after the top, but that's early in the round.
fn Turn.is_just_ahead_of_top(self, step_ms: Beat, length_ms: Length) -> Bool {
  step_ms == 0 and 2 * @ms > length_ms
}

pub spec fn turns_up_to(round: [Turn], position_ms: Beat) -> [Turn] {
  round.filter(turn => turn.ms <= position_ms)
}

// The round once strict time is switched to `is_strict`, at `position_ms`. A turn that's over stays
// over. One that would be moved into the past stays where it is, and so do any that are due with
// it, so that none overtakes another. The rest take their new times.
pub fn switched_round(
  round: [Turn],
  position_ms: Beat,
  length_ms: Length,
  is_strict: Bool,
) -> List<Turn> {
  proved require every turn in round { turn.ball.ms < length_ms }
  claim result.size == round.size
  claim every i, turn in round {
    is_held = any other in round {
      other.ms == turn.ms and time_of(other.ball, length_ms, is_strict) <= position_ms
    }

    new_ms = time_of(turn.ball, length_ms, is_strict)
    result[i] == Turn { ..turn, ms: result[i].ms }
      and result[i].ms == if turn.ms <= position_ms or is_held { turn.ms } else { new_ms }
  }

  claim turns_up_to(result, position_ms) == turns_up_to(round, position_ms)

  var switched = List<Turn>()
  for done, turn in round {
    invariant turns_up_to(switched, position_ms) == turns_up_to(round[..done], position_ms)

    stays = turn.ms <= position_ms
      or round.any(it => it.ms == turn.ms and time_of(it.ball, length_ms, is_strict) <= position_ms)
    ms = if stays { turn.ms } else { time_of(turn.ball, length_ms, is_strict) }
    switched.push(Turn { ..turn, ms })
  }

  switched
}
