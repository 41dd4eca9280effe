// Each ball that's bowled in a stretch of time, as the milliseconds into it and the place.
fn listen(edit book: Scorebook, ms: Elapsed) -> List<(Int, Int)> {
  var heard = List<(Int, Int)>(), left = ms
  while left > 0 {
    step = book.next_step(left)
    left -= step
    for ball in book.wait(step) { heard.push((Int(ms - left), ball.at)) }
  }

  heard
}

fn press(edit book: Scorebook, button: Button) -> List<Int> {
  book.press(button).map(ball => Int(ball.at))
}

// A first take, with one ball in it so far.
fn begun() -> Scorebook {
  var book = Scorebook(phrase.blank)
  _ = book.press(:record)
  _ = listen(edit book, 5_000)
  book.write(0)
  book
}

// A round of two seconds, which has just bowled its first ball again.
fn going() -> Scorebook {
  var book = begun()
  _ = listen(edit book, 500)
  book.write(2)
  _ = listen(edit book, 500)
  book.write(6)
  book.write(4)
  _ = listen(edit book, 1_000)
  expect press(edit book, :record) == [0]
  book
}

test "a first take goes round at once, with a chord in the order that it was played" {
  var book = going()
  for _ in 0..100 {
    expect listen(edit book, 2_000) == [(500, 2), (1_000, 6), (1_000, 4), (2_000, 0)]
  }
}

test "a short round is padded to a second" {
  var book = begun()
  _ = listen(edit book, 400)
  expect press(edit book, :record) == []
  expect listen(edit book, 2_600) == [(600, 0), (1_600, 0), (2_600, 0)]
}

test "a first take ends itself at thirty seconds" {
  var book = begun()
  expect listen(edit book, 29_999) == [] and book.status == :recording
  book.write(3)
  expect listen(edit book, 30_001) == [(1, 0), (30_000, 3), (30_001, 0)]
  expect book.status == :playing and book.phrase.length_ms == 30_000
}

test "a ball that's thrown just as the first take ends isn't lost, or bowled twice" {
  var book = begun()
  _ = listen(edit book, 2_000)
  book.write(5)
  expect press(edit book, :record) == []
  expect listen(edit book, 2_001) == [(1, 0), (2_001, 5)]
}

test "a take with no throws is forgotten" {
  button = each(Button.all)
  var book = Scorebook(phrase.blank)
  _ = book.press(:record)
  expect book.press(button) == [] and book == Scorebook(phrase.blank)

  book = going()
  _ = book.press(:record)
  _ = book.press(button)
  expect book.phrase == going().phrase
}

test "a later take repeats from the next round, even before it's finished" {
  var book = going()
  book.write(7)
  _ = book.press(:record)
  book.write(8)
  expect listen(edit book, 2_000) == [(500, 2), (1_000, 6), (1_000, 4), (2_000, 0), (2_000, 8)]
  expect book.phrase == going().phrase
  expect press(edit book, :record) == []
  expect book.phrase.balls.size == 5 and book.phrase.length_ms == 2_000
}

test "Stop keeps the take, and Play or Record starts from the top" {
  (button, status) = each((Button.play_or_stop, Status.playing), (Button.record, Status.recording))
  var book = begun()
  _ = listen(edit book, 1_500)
  expect press(edit book, :play_or_stop) == [] and listen(edit book, 9_000) == []
  expect press(edit book, button) == [0] and book.status == status
  expect listen(edit book, 1_500) == [(1_500, 0)]
}

test "takes are rubbed out from the latest, and the first one empties the book" {
  var book = going()
  for at in [7, 8, 9] {
    _ = book.press(:record)
    book.write(at)
    book.write(at)
    if at < 9 { _ = book.press(:record) }
  }

  for left in [8, 6, 4] {
    expect book.press(:rub_out) == [] and book.balls().size == left and book.status == :playing
  }

  expect book == going()
  expect book.press(:rub_out) == [] and book == Scorebook(phrase.blank)
  expect book.press(:play_or_stop) == [] and book.status == :empty
}

test "the book holds the first 128 balls" {
  var book = begun()
  for i in 1..130 {
    expect book.is_full() == (i >= 128)
    _ = listen(edit book, 150)
    book.write(i % 11)
  }

  _ = book.press(:play_or_stop)
  expect book.phrase.balls.map(ball => Int(ball.at)) == List.filled_by(128, i => i % 11)
}
