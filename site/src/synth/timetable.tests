import ../field { Elapsed }
import ../forecast { coming }
import ../phrase { Ball, Phrase }
import ../session { Choices, Move, Session }

// A session and its timetable, with a count of the knocks that each has made on each place.
type Rig {
  session: Session,
  timetable: Timetable = Timetable(),
  bowled: [Int; 11] = [0; 11],
  sounded: [Int; 11] = [0; 11],
}

fn Rig.make(edit self, move: Move, heard_ms: Int, is_held: Bool = false) -> List<Position> {
  cue = @session.apply(move)
  passed_ms = if move is :wait(elapsed) { elapsed } else { 0 }
  forecast = Forecast { passed_ms, balls: coming(@session.book), is_held }
  knocks = @timetable.revise(heard_ms, cue.knocks, forecast)
  for at in cue.knocks { @bowled[at] += 1 }
  for at in knocks { @sounded[at] += 1 }
  knocks
}

fn Rig.pass(edit self, ms: Elapsed, heard_ms: Int, is_held: Bool = false) {
  var left = ms, ahead_ms = heard_ms
  loop {
    step = @session.book.next_step(left)
    _ = @make(:wait(step), ahead_ms, is_held: is_held)
    left -= step
    ahead_ms = 0
    if left == 0 { return }
  }
}

fn Rig.switch(edit self, heard_ms: Int) -> List<Position> {
  @make(:choose(Choices { is_strict: not @session.choices.is_strict }), heard_ms)
}

// A round of one second, halfway between its two balls, which are both to place 3.
fn going() -> Rig {
  var rig = Rig { session: Session() }
  for move in [Move.press(:record), :throw_to(3), :wait(100), :throw_to(3), :press(:play_or_stop)] {
    _ = rig.make(move, 0)
  }

  expect rig.make(:press(:play_or_stop), 0) == [3] and rig.make(:wait(50), 50) == []
  expect rig.timetable.booked == [Due { number: 1, in_ms: 50, at: 3 }]
  rig
}

type Step = throw_to(Position) | frame(ms: u8) | hide | record | switch

test "each ball sounds once, however the two clocks run" (steps: List<(Step, u8)>) {
  var rig = going()
  for _ in 0..4 {
    for (step, heard_ms) in steps {
      match step {
        :throw_to(at) => expect rig.make(:throw_to(at), heard_ms).last() == at
        :frame(ms) => rig.pass(min(ms, 250), heard_ms)
        :hide => rig.pass(0, heard_ms, is_held: true)
        :record => _ = rig.make(:press(:record), heard_ms)
        :switch => _ = rig.switch(heard_ms)
      }

      for at in 0..11 {
        early = rig.timetable.early.count(ball => ball.at == at)
        expect rig.sounded[at] == rig.bowled[at] + early
      }

      expect is_subset(rig.timetable.early, coming(rig.session.book))
    }
  }
}

fn is_subset(balls: [Due], others: [Due]) -> Bool { balls.all(ball => others.has(ball)) }

test "a ball that sounds just as it's called off doesn't cost a later one its knock" {
  move = each(Move.call_dog, :press(:play_or_stop), :press(:rub_out))
  var rig = going()
  expect rig.make(move, 50) == [3] and rig.timetable == Timetable()
  expect rig.make(:throw_to(3), 0) == [3]
}

test "a ball that's called off in time never sounds" {
  move = each(Move.call_dog, :press(:play_or_stop), :press(:rub_out))
  var rig = going()
  expect rig.make(move, 49) == [] and rig.make(:wait(250), 250) == []
}

// A round of one second, with a ball to place 3 at each of these times, that has gone on for `ms`.
fn played(times: [u16], is_strict: Bool, ms: Elapsed) -> Rig {
  balls = times.map(time => Ball { ms: Int(time), at: 3, begins_take: true })
  var rig = Rig { session: Session(kept: Phrase(1_000, balls), choices: Choices { is_strict }) }
  _ = rig.make(:press(:play_or_stop), 0)
  rig.pass(ms, 0)
  rig
}

test "a ball that sounds just as a switch puts it off doesn't sound again" {
  (ball_ms, is_strict, now_ms, knocks) =
    each((470, false, 465, 1), (520, true, 495, 1), (950, true, 995, 2))
  var rig = played([u16(ball_ms)], is_strict, u32(now_ms))
  expect rig.switch(10) == [3]
  for _ in 0..8 { rig.pass(120, 120) }
  expect rig.sounded[3] == knocks and rig.bowled[3] == knocks
}

test "a ball that joins one that has sounded, on the same place and step, is still booked" {
  var rig = played([470, 520], false, 465)
  expect rig.switch(10) == [3] and rig.timetable.booked == [Due { number: 1, in_ms: 35, at: 3 }]
}

test "a ball that ends one round and begins the next is booked for both" {
  var rig = played([950], false, 900)
  expect rig.switch(0) == [] and rig.timetable.booked.map(ball => ball.in_ms) == [50, 100]
}

test "nothing is booked while time stands still" {
  var rig = going()
  expect rig.make(:wait(0), 0, is_held: true) == [] and rig.make(:wait(0), 60_000) == []
  expect rig.timetable.booked == [Due { number: 1, in_ms: 50, at: 3 }]
}
