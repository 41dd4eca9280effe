// The finished takes of a scorebook, which are what a reload or a link gives back.
import ./field { Position }

pub const most_balls = 128
pub const shortest_round_ms = 1_000
pub const longest_round_ms = 30_000

pub type Length = Int where shortest_round_ms <= it <= longest_round_ms

// A time in the round, from its top.
pub type Beat = Int where 0 <= it < longest_round_ms

pub data Ball { ms: Beat, at: Position, begins_take: Bool = false }

// The balls are in the order that they were written. Until a first take fixes the round's length,
// it's as long as can be.
pub type Phrase { pub readonly length_ms: Length, pub readonly balls: List<Ball> }
  claim is_phrase(@length_ms, @balls)

pub const blank = Phrase { length_ms: longest_round_ms, balls: [] }

pub fn Phrase.new(length_ms: Length, take balls: List<Ball>) -> Phrase {
  proved require is_phrase(length_ms, balls)

  Phrase { length_ms, balls }
}

pub fn is_phrase(length_ms: Length, balls: [Ball]) -> Bool {
  balls.size <= most_balls
    and balls.all(ball => ball.ms < length_ms)
    and (if balls.is_empty() { length_ms == longest_round_ms } else { balls[0].begins_take })
}

pub fn Phrase.without_last_take(self) -> Phrase {
  claim result.balls.is_prefix_of(@balls)
  claim result.balls.is_empty() or result.length_ms == @length_ms

  // Exactly one take goes.
  claim every i in result.balls.size..@balls.size {
    @balls[i].begins_take == (i == result.balls.size)
  }

  claim @balls.is_empty() or result.balls.size < @balls.size

  start = @balls.find_last_where(ball => ball.begins_take) else return blank
  if start == 0 { blank } else { Phrase(@length_ms, @balls[..start]) }
}
