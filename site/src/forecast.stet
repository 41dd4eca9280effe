// What the book is about to bowl, which the sound is told ahead of time.
import ./field { Elapsed, Position }
import ./phrase { most_balls }
import ./round { Turn }
import ./scorebook { Scorebook }

// A ball that's on its way. `number` names its turn in one round, even if a switch then moves it.
pub data Due { number: Int, in_ms: Int, at: Position }

// `passed_ms` is the time since the last forecast. While it's held, time is standing still.
pub data Forecast { passed_ms: Elapsed = 0, balls: List<Due> = [], is_held: Bool = false }

// The balls that this round and the next will bowl, in order, unless something is pressed.
pub fn coming(book: Scorebook) -> List<Due> {
  spec ahead =
    dues(book, book.round, 0).filter(ball => ball.in_ms > 0) + dues(book, book.next_round(), 1)
  claim if book.is_going() { is_permutation(result, ahead) } else { result == [] }
  claim every i in 1..result.size { result[i - 1].in_ms <= result[i].in_ms }

  if not book.is_going() { return [] }
  var due =
    dues(book, book.round, 0).filter(ball => ball.in_ms > 0) + dues(book, book.next_round(), 1)
  due.sort_by(ball => ball.in_ms)
  due
}

fn dues(book: Scorebook, turns: [Turn], rounds_ahead: u8) -> List<Due> {
  first = most_balls * (book.rounds_ended + rounds_ahead)
  top_ms = book.phrase.length_ms * rounds_ahead - book.position_ms
  List
    .filled_by(turns.size, i => i)
    .filter(i => not turns[i].is_live)
    .map(i => Due { number: first + i, in_ms: top_ms + turns[i].ms, at: turns[i].ball.at })
}
