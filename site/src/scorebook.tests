import ./forecast { coming }

// Each ball that's bowled in a stretch of time, as the milliseconds into it and the place.
fn listen(edit book: Scorebook, ms: Elapsed) -> List<(Int, Int)> {
  var heard = List<(Int, Int)>(), left = ms
  while left > 0 {
    step = book.next_step(left)
    left -= step
    for turn in book.wait(step) { heard.push((Int(ms - left), turn.ball.at)) }
  }

  heard
}

fn press(edit book: Scorebook, button: Button) -> List<Int> {
  book.press(button).map(turn => Int(turn.ball.at))
}

// A first take, with one ball in it so far.
fn begun() -> Scorebook {
  var book = Scorebook(phrase.blank)
  _ = book.press(:record)
  _ = listen(edit book, 5_000)
  book.write(0)
  book
}

// A round of two seconds, which has just bowled its first ball again.
fn going() -> Scorebook {
  var book = begun()
  _ = listen(edit book, 500)
  book.write(2)
  _ = listen(edit book, 500)
  book.write(6)
  book.write(4)
  _ = listen(edit book, 1_000)
  expect press(edit book, :record) == [0]
  book
}

test "a first take goes round at once, with a chord in the order that it was played" {
  var book = going()
  for _ in 0..100 {
    expect listen(edit book, 2_000) == [(500, 2), (1_000, 6), (1_000, 4), (2_000, 0)]
  }
}

test "a short round is padded to a second" {
  var book = begun()
  _ = listen(edit book, 400)
  expect press(edit book, :record) == []
  expect listen(edit book, 2_600) == [(600, 0), (1_600, 0), (2_600, 0)]
}

test "a first take ends itself at thirty seconds" {
  var book = begun()
  expect listen(edit book, 29_999) == [] and book.status == :recording
  book.write(3)
  expect listen(edit book, 30_001) == [(1, 0), (30_000, 3), (30_001, 0)]
  expect book.status == :playing and book.phrase.length_ms == 30_000
}

test "a ball that's thrown just as the first take ends isn't lost, or bowled twice" {
  var book = begun()
  _ = listen(edit book, 2_000)
  book.write(5)
  expect press(edit book, :record) == []
  expect listen(edit book, 2_001) == [(1, 0), (2_001, 5)]
}

test "a take with no throws is forgotten" {
  button = each(Button.all)
  var book = Scorebook(phrase.blank)
  _ = book.press(:record)
  expect book.press(button) == [] and book == Scorebook(phrase.blank)

  book = going()
  _ = book.press(:record)
  _ = book.press(button)
  expect book.phrase == going().phrase
}

test "a later take repeats from the next round, even before it's finished" {
  var book = going()
  book.write(7)
  _ = book.press(:record)
  book.write(8)
  expect listen(edit book, 2_000) == [(500, 2), (1_000, 6), (1_000, 4), (2_000, 0), (2_000, 8)]
  expect book.phrase == going().phrase
  expect press(edit book, :record) == []
  expect book.phrase.balls.size == 5 and book.phrase.length_ms == 2_000
}

test "Stop keeps the take, and Play or Record starts from the top" {
  (button, status) = each((Button.play_or_stop, Status.playing), (Button.record, Status.recording))
  var book = begun()
  _ = listen(edit book, 1_500)
  expect press(edit book, :play_or_stop) == [] and listen(edit book, 9_000) == []
  expect press(edit book, button) == [0] and book.status == status
  expect listen(edit book, 1_500) == [(1_500, 0)]
}

test "takes are rubbed out from the latest, and the first one empties the book" {
  var book = going()
  for at in [7, 8, 9] {
    _ = book.press(:record)
    book.write(at)
    book.write(at)
    if at < 9 { _ = book.press(:record) }
  }

  for left in [8, 6, 4] {
    expect book.press(:rub_out) == [] and book.balls().size == left and book.status == :playing
  }

  expect book == going()
  expect book.press(:rub_out) == [] and book == Scorebook(phrase.blank)
  expect book.press(:play_or_stop) == [] and book.status == :empty
}

test "the book holds the first 128 balls" {
  var book = begun()
  for i in 1..130 {
    expect book.is_full() == (i >= 128)
    _ = listen(edit book, 150)
    book.write(i % 11)
  }

  _ = book.press(:play_or_stop)
  expect book.phrase.balls.map(ball => Int(ball.at)) == List.filled_by(128, i => i % 11)
}

// A stopped round of two seconds, with a ball at each of these times to places 0, 1 and so on.
fn stopped(times: [Beat], is_strict: Bool) -> Scorebook {
  balls = List.filled_by(times.size, at => Ball { ms: times[at], at, begins_take: at == 0 })
  Scorebook(Phrase(2_000, balls), is_strict: is_strict)
}

// It's played for `ms`, and then switched. Gives all that's bowled in the first two rounds.
fn switched_at(ms: Elapsed, times: [Beat], to_strict: Bool) -> List<(Int, Int)> {
  var book = stopped(times, not to_strict)
  before = press(edit book, :play_or_stop).map(at => (0, at)) + listen(edit book, ms)
  book.set_strict(to_strict)
  before + listen(edit book, 3_999 - ms).map(((later, at)) => (ms + later, at))
}

test "strict time bowls each ball at its step, and switching off gives back what was played" {
  var book = stopped([0, 470, 980, 1_030, 1_950], false)
  played = book
  book.set_strict(true)
  expect press(edit book, :play_or_stop) == [0, 4]
  for _ in 0..3 {
    expect listen(edit book, 2_000) == [(500, 1), (1_000, 2), (1_000, 3), (2_000, 0), (2_000, 4)]
  }

  _ = book.press(:play_or_stop)
  book.set_strict(false)
  expect book == played
}

test "a switch moves the balls that are still to come at once" {
  expect switched_at(460, [470], true) == [(500, 0), (2_500, 0)]
  expect switched_at(460, [470], false) == [(470, 0), (2_470, 0)]
}

test "a switch doesn't give a ball a second turn in the round" {
  expect switched_at(480, [470], true) == [(470, 0), (2_500, 0)]
  expect switched_at(1_010, [1_030], false) == [(1_000, 0), (3_030, 0)]
  expect switched_at(700, [1_950], false) == [(0, 0), (3_950, 0)]
}

test "a ball whose new time has gone by keeps its old one for that round, and isn't overtaken" {
  expect switched_at(1_000, [1_030], true) == [(1_030, 0), (3_000, 0)]
  expect switched_at(700, [1_950], true) == [(1_950, 0), (2_000, 0)]
  expect switched_at(480, [470, 490], false) == [(500, 0), (500, 1), (2_470, 0), (2_490, 1)]
}

test "a throw repeats from the next round, even if its step in this one is yet to come" {
  var book = stopped([0], true)
  _ = book.press(:record)
  _ = listen(edit book, 1_460)
  book.write(8)
  expect listen(edit book, 490) == []
  book.write(9)
  expect listen(edit book, 2_050) == [(50, 0), (1_550, 8), (2_050, 0), (2_050, 9)]
}

test "a throw takes its turn at the top only if that's just ahead, and the switch is on there" {
  (thrown_ms, was_strict, is_strict, first_ms) = each(
    (1_938, true, true, 4_000),
    (1_937, true, true, 3_875),
    (20, true, true, 2_000),
    (1_960, false, true, 4_000),
    (1_960, true, false, 3_960),
  )
  var book = stopped([1_000], was_strict)
  _ = book.press(:record)
  _ = listen(edit book, u32(thrown_ms))
  book.write(8)
  book.set_strict(is_strict)
  expect coming(book).count(ball => ball.at == 8) == Int(first_ms < 4_000)
  expect listen(edit book, 4_000).first_where(((_, at)) => at == 8) == (first_ms - thrown_ms, 8)
}

test "so does one at the end of a first take, even if that's padded or ends itself" {
  (thrown_ms, ended_ms, length_ms) =
    each((950, 960, 1_000), (2_000, 2_000, 2_001), (29_960, 30_000, 30_000))
  var book = begun()
  book.set_strict(true)
  _ = listen(edit book, u32(thrown_ms))
  book.write(8)
  var heard = listen(edit book, u32(ended_ms - thrown_ms)).map(ball => ball.1)
  if book.status == :recording { heard += press(edit book, :record) }
  heard += listen(edit book, u32(2 * length_ms - ended_ms)).map(ball => ball.1)
  expect heard == [0, 0, 8] and book.phrase.balls[1].ms == thrown_ms
}

test "a first take finds its steps once it has a length, even if it's padded or ends itself" {
  (taken_ms, length_ms, step_ms) =
    each((160, 1_000, 125), (1_600, 1_600, 200), (30_000, 30_000, 117))
  var book = begun()
  _ = listen(edit book, 150)
  book.write(1)
  book.set_strict(true)
  _ = listen(edit book, u32(taken_ms - 150))
  if book.status == :recording { _ = book.press(:record) }
  expect listen(edit book, u32(length_ms - taken_ms)).all(((_, at)) => at == 0)
  expect listen(edit book, u32(length_ms)) == [(step_ms, 1), (length_ms, 0)]
}
