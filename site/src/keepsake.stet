// What a reload or a link gives back, and the code that both of them hold.
//
// A code is some bytes and their CRC-32, in the base64 that suits an address. The bytes are a
// version, the choices in three, the round's length in two, and then three for each ball.
import codec { base64_url_safe }
import crc
import ./field { Patience, Position }
import ./phrase { Ball, Beat, Length, Phrase, is_phrase }
import ./session { Choices }
import ./tuning { Tuning }
import ./umpire { Habit }

const version = 1
const header_size = 6
const ball_size = 3
const check_size = 4

// Strict time is the top bit of the umpire's byte, so an older code has it off.
const strict_bit = 128

pub data Keepsake { phrase: Phrase = phrase.blank, choices: Choices = Choices {} }

pub fn Keepsake.code(self) -> Text { sealed(@bytes()) }

// Gives none if any of it is broken, or beyond the limits.
pub fn Keepsake.from_code(code: Str) -> Keepsake? { Keepsake.from_bytes(try unsealed(code)) }

// A reload or a link gives back exactly what was kept.
pub proof fn comes_back(kept: Keepsake) { claim Keepsake.from_code(kept.code()) == some(kept) }

spec fn Keepsake.is_spelled_by(self, bytes: [u8]) -> Bool {
  bytes.size == header_size + ball_size * @phrase.balls.size
    and bytes[0] == version
    and bytes[1] == Int(@choices.tuning)
    and bytes[2] == Int(@choices.patience)
    and bytes[3] == Int(@choices.habit) + strict_bit * Int(@choices.is_strict)
    and 256 * bytes[4] + bytes[5] == @phrase.length_ms
    and (every i, ball in @phrase.balls { ball_at(bytes, i) == some(ball) })
}

fn Keepsake.bytes(self) -> List<u8> {
  claim @is_spelled_by(result)

  Choices { tuning, patience, habit, is_strict } = @choices
  var bytes: List<u8> = [version, u8(Int(tuning)), u8(Int(patience))]
  bytes.push(u8(Int(habit) + strict_bit * Int(is_strict)))
  bytes.put_be16(u16(@phrase.length_ms))
  for done, ball in @phrase.balls {
    invariant bytes.size == header_size + ball_size * done
    invariant every i in 0..done { ball_at(bytes, i) == some(@phrase.balls[i]) }

    bytes.put_be16(u16(ball.ms))
    bytes.push(u8(2 * ball.at + Int(ball.begins_take)))
  }

  bytes
}

fn Keepsake.from_bytes(bytes: [u8]) -> Keepsake? {
  claim every kept: Keepsake {
    if kept.is_spelled_by(bytes) { result == some(kept) }
  }

  if bytes.size < header_size or bytes.size % ball_size != 0 or bytes[0] != version { return none }
  choices = Choices {
    tuning: try Tuning.all.get(bytes[1]),
    patience: try Patience.all.get(bytes[2]),
    habit: try Habit.all.get(bytes[3] % strict_bit),
    is_strict: bytes[3] >= strict_bit,
  }

  length_ms = try Length.of(try bytes.be16(4))
  var balls = List<Ball>()
  for i in 0..(bytes.size - header_size) / ball_size { balls.push(try ball_at(bytes, i)) }
  if not is_phrase(length_ms, balls) { return none }
  Keepsake { phrase: Phrase(length_ms, balls), choices }
}

fn ball_at(bytes: [u8], index: Int) -> Ball? {
  start = header_size + ball_size * index
  mark = try bytes.get(start + 2)
  Ball {
    ms: try Beat.of(try bytes.be16(start)),
    at: try Position.of(mark / 2),
    begins_take: mark % 2 == 1,
  }
}

fn sealed(take bytes: List<u8>) -> Text {
  claim unsealed(result) == some(old bytes)

  bytes.put_be32(crc.crc32(0, bytes))
  codec.base64_with(bytes, base64_url_safe)
}

fn unsealed(code: Str) -> List<u8>? {
  bytes = try codec.from_base64_exact(code, base64_url_safe)
  end = bytes.size - check_size
  if end >= 0 and bytes.be32(end) == crc.crc32(0, bytes[..end]) { bytes[..end] } else { none }
}
