import ./helpers/links { five_balls, forged, refused_codes }

// The same book as five_balls, with strict time on.
const five_strict_balls = "AQEAgQfQAAABAfQEA-gIA-gMBdwR9zMw4g"

test "a code that has been given out still means the same" {
  balls: List<Ball> = [
    Ball { ms: 0, at: 0, begins_take: true },
    Ball { ms: 500, at: 2 },
    Ball { ms: 1_000, at: 4 },
    Ball { ms: 1_000, at: 6 },
    Ball { ms: 1_500, at: 8, begins_take: true },
  ]
  choices = Choices { tuning: :drizzle, patience: :peckish, habit: :counts_sheep }
  kept = Keepsake { phrase: Phrase(2_000, balls), choices }
  expect kept.code() == five_balls and Keepsake.from_code(five_balls) == kept

  strict = Keepsake { ..kept, choices: Choices { ..choices, is_strict: true } }
  expect strict.code() == five_strict_balls and Keepsake.from_code(five_strict_balls) == strict
}

test "each choice keeps its byte, and each place its mark" {
  (start, choices) = each(
    ([1, 0, 0, 0], Choices { tuning: :noon, patience: :peckish, habit: :conducts }),
    ([1, 1, 1, 1], Choices { tuning: :drizzle, patience: :polite, habit: :counts_sheep }),
    ([1, 2, 2, 2], Choices { tuning: :evensong, patience: :saintly, habit: :plays_on }),
    (
      [1, 2, 2, 130],
      Choices { tuning: :evensong, patience: :saintly, habit: :plays_on, is_strict: true },
    ),
  )
  code = forged(1_000, [(0, 15), (0, 19), (0, 21)], start: start.map(byte => u8(byte)))
  balls = [7, 9, 10].map(at => Ball { ms: 0, at, begins_take: true })
  expect Keepsake.from_code(code) == Keepsake { phrase: Phrase(1_000, balls), choices }
}

test "any book comes back from its code" (length_ms: Length, drawn: List<Ball>, choices: Choices) {
  var balls = drawn.map(ball => Ball { ..ball, ms: ball.ms % length_ms })
  balls.truncate(128)
  if not balls.is_empty() { balls[0].begins_take = true }
  kept = Keepsake {
    phrase: Phrase(if balls.is_empty() { 30_000 } else { length_ms }, balls),
    choices,
  }

  expect Keepsake.from_code(kept.code()) == kept
}

test "a code that's cut short, or has a character lost, added or changed, is refused" {
  for i in 0..five_balls.size {
    (before, after) = (five_balls[..i], five_balls[i + 1..])
    expect Keepsake.from_code(before) is none and Keepsake.from_code(before + after) is none
    for other in ["A", "z", "7", "-", "=", " ", "é"] {
      changed = before + other + after
      expect changed == five_balls or Keepsake.from_code(changed) is none
      expect Keepsake.from_code(before + other + five_balls[i..]) is none
    }
  }
}

test "a code is taken up to each limit, and refused beyond it" {
  for code in [forged(30_000, List.filled(128, (u16(29_999), u8(21)))), forged(1_000, [(999, 1)])] {
    expect Keepsake.from_code(code)?.code() == code
  }

  others: List<Text> = [
    forged(999, [(0, 1)]),
    forged(30_001, [(0, 1)]),
    forged(2_000, [(0, 1), (2_000, 0)]),
    forged(2_000, [(0, 0)]),
    forged(2_000, []),
    forged(2_000, [(0, 1)], start: [2, 0, 0, 0]),
    forged(2_000, [(0, 1)], start: [1, 3, 0, 0]),
    forged(2_000, [(0, 1)], start: [1, 0, 3, 0]),
    forged(2_000, [(0, 1)], start: [1, 0, 0, 3]),
    forged(2_000, [(0, 1)], start: [1, 0, 0, 131]),
  ]
  for code in refused_codes() + others { expect Keepsake.from_code(code) is none }
}

test "any bytes are either refused or understood exactly" (bytes: List<u8>) {
  code = sealed(concat([[1, 0, 0, 0, 117, 48], bytes]))
  if Keepsake.from_code(code) is some(kept) { expect kept.code() == code }
}
