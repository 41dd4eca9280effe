// What a reload or a link gives back, and the code that both of them hold.
//
// A code is some bytes and their CRC-32, in the base64 that suits an address. The bytes are a
// version, the three choices, the round's length in two, and then three for each ball.
import codec { base64_url_safe }
import crc
import ./field { Patience, Position }
import ./phrase { Ball, Beat, Length, Phrase, is_phrase }
import ./session { Choices }
import ./tuning { Tuning }
import ./umpire { Habit }

const version = 1
const header_size = 6
const ball_size = 3
const check_size = 4

pub data Keepsake { phrase: Phrase = phrase.blank, choices: Choices = Choices {} }

pub fn Keepsake.code(self) -> Text {
  Choices { tuning, patience, habit } = @choices
  var bytes: List<u8> = [version, u8(Int(tuning)), u8(Int(patience)), u8(Int(habit))]
  bytes.put_be16(u16(@phrase.length_ms))
  for ball in @phrase.balls {
    bytes.put_be16(u16(ball.ms))
    bytes.push(u8(2 * ball.at + Int(ball.begins_take)))
  }

  sealed(bytes)
}

// Gives none if any of it is broken, or beyond the limits.
pub fn Keepsake.from_code(code: Str) -> Keepsake? {
  bytes = try unsealed(code)
  if bytes.size < header_size or bytes.size % ball_size != 0 or bytes[0] != version { return none }
  choices = Choices {
    tuning: try Tuning.all.get(bytes[1]),
    patience: try Patience.all.get(bytes[2]),
    habit: try Habit.all.get(bytes[3]),
  }

  length_ms = try Length.of(try bytes.be16(4))
  var balls = List<Ball>()
  for i in 0..(bytes.size - header_size) / ball_size {
    balls.push(try ball_at(bytes, header_size + i * ball_size))
  }

  if is_phrase(length_ms, balls) {
    Keepsake { phrase: Phrase(length_ms, balls), choices }
  } else {
    none
  }
}

fn ball_at(bytes: [u8], start: Int) -> Ball? {
  mark = try bytes.get(start + 2)
  Ball {
    ms: try Beat.of(try bytes.be16(start)),
    at: try Position.of(mark / 2),
    begins_take: mark % 2 == 1,
  }
}

fn sealed(take bytes: List<u8>) -> Text {
  bytes.put_be32(crc.crc32(0, bytes))
  codec.base64_with(bytes, base64_url_safe)
}

fn unsealed(code: Str) -> List<u8>? {
  bytes = try codec.from_base64_exact(code, base64_url_safe)
  end = bytes.size - check_size
  if end >= 0 and bytes.be32(end) == crc.crc32(0, bytes[..end]) { bytes[..end] } else { none }
}
