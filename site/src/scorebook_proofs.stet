// What's true of a whole round, however its time is split up. Nothing here runs.
part of scorebook

// How long it is until a turn comes round again, if the next round is like this one.
spec fn Scorebook.ms_until(self, turn: Turn) -> Int {
  turn.ms - @position_ms + (if turn.ms > @position_ms { 0 } else { @phrase.length_ms })
}

// Two rounds that have the same turns at a time, none of them live, bowl the same there.
proof fn same_when_bowled(round: [Turn], other: [Turn], ms: Int) {
  require round.size == other.size
  require every i, turn in round {
    turn.ms == other[i].ms and (turn.ms != ms or (turn == other[i] and not turn.is_live))
  }

  claim round.filter(turn => turn.ms == ms and not turn.is_live)
    == other.filter(turn => turn.ms == ms)

  if round.size > 0 { same_when_bowled(round[1..], other[1..], ms) }
}

// However a round's time is split up, and wherever it's counted from, it bowls each ball in the
// book once, at its turn, and nothing else. That's if the next round is like this one, as it always
// is until the switch is touched.
pub fn round_is_exact(start: Scorebook, frames: fn(Int) -> u8) -> ProofOnly<Bool> {
  spec turns = start.round.map(turn => Turn { ..turn, is_live: false })
  proved require start.is_going() and (start.is_in_free_time() or start.next_round() == turns)
  claim result

  length_ms = start.phrase.length_ms
  var book = start, passed = 0, bowled = List<Turn>()
  while passed < length_ms {
    invariant 0 <= passed <= length_ms and book.is_going()
    invariant book.balls() == start.balls() and book.phrase.length_ms == length_ms
    invariant book.is_strict == start.is_strict
    invariant (book.position_ms - start.position_ms == passed and book.round == start.round)
      or (book.position_ms - start.position_ms == passed - length_ms and book.round == turns)
    invariant is_permutation(bowled, turns.filter(turn => start.ms_until(turn) <= passed))

    step = book.next_step(u32(min(1 + Int(frames(passed)), length_ms - passed)))
    passed += step
    due = book.wait(step)
    proof same_when_bowled(book.round, turns, book.position_ms)
    prove due == turns.filter(turn => turn.ms == book.position_ms)
    bowled.extend(due)
  }

  proof_only(is_permutation(bowled, turns) and book.position_ms == start.position_ms)
}

// From its top, a round sounds each ball in the book once, and nothing else, however often strict
// time is switched along the way. That counts the player's own throws that took a turn at the top.
//
pub fn switched_round_is_exact(
  start: Scorebook,
  frames: fn(Int) -> u8,
  switches: fn(Int) -> Bool,
) -> ProofOnly<Bool> {
  proved require start.is_going() and start.position_ms == 0
  claim result

  last_ms = start.phrase.length_ms - 1
  var book = start, moves = 0
  var sounded = start.round.filter(turn => turn.is_live) + start.turns_at(0)
  while book.position_ms < last_ms {
    invariant book.is_going() and book.phrase == start.phrase and book.balls() == start.balls()
    invariant is_permutation(sounded, book.turns_over())

    book.set_strict(switches(moves))
    step = book.next_step(u32(min(Int(frames(moves)), last_ms - book.position_ms)))
    sounded.extend(book.wait(step))
    moves += 1
  }

  proof_only(
    is_permutation(sounded, book.round) and book.round.map(turn => turn.ball) == start.balls()
  )
}
