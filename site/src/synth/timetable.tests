import ../session { Move, Session }

// A session and its timetable, with a count of the knocks that each has made on each place.
type Rig {
  session: Session,
  timetable: Timetable = Timetable(),
  bowled: [Int; 11] = [0; 11],
  sounded: [Int; 11] = [0; 11],
}

fn Rig.make(edit self, move: Move, heard_ms: Int, is_held: Bool = false) -> List<Position> {
  cue = @session.apply(move)
  passed_ms = if move is :wait(elapsed) { elapsed } else { 0 }
  forecast = Forecast { passed_ms, balls: @session.book.coming(250), is_held }
  knocks = @timetable.revise(heard_ms, cue.knocks, forecast)
  for at in cue.knocks { @bowled[at] += 1 }
  for at in knocks { @sounded[at] += 1 }
  knocks
}

fn Rig.pass(edit self, ms: Elapsed, heard_ms: Int, is_held: Bool = false) {
  var left = ms, ahead_ms = heard_ms
  loop {
    step = @session.book.next_step(left)
    _ = @make(:wait(step), ahead_ms, is_held: is_held)
    left -= step
    ahead_ms = 0
    if left == 0 { return }
  }
}

// A round of one second, halfway between its two balls, which are both to place 3.
fn going() -> Rig {
  var rig = Rig { session: Session() }
  for move in [Move.press(:record), :throw_to(3), :wait(100), :throw_to(3), :press(:play_or_stop)] {
    _ = rig.make(move, 0)
  }

  expect rig.make(:press(:play_or_stop), 0) == [3] and rig.make(:wait(50), 50) == []
  expect rig.timetable.booked == [Due { in_ms: 50, at: 3 }]
  rig
}

type Step = throw_to(Position) | frame(ms: u8) | hide | record

test "each ball sounds once, however the two clocks run" (steps: List<(Step, u8)>) {
  var rig = going()
  for _ in 0..4 {
    for (step, heard_ms) in steps {
      match step {
        :throw_to(at) => expect rig.make(:throw_to(at), heard_ms).last() == at
        :frame(ms) => rig.pass(min(ms, 250), heard_ms)
        :hide => rig.pass(0, heard_ms, is_held: true)
        :record => _ = rig.make(:press(:record), heard_ms)
      }

      for at in 0..11 {
        early = rig.timetable.early.count(ball => ball.at == at)
        expect rig.sounded[at] == rig.bowled[at] + early
      }

      expect is_subset(rig.timetable.early, rig.session.book.coming(250))
    }
  }
}

fn is_subset(balls: [Due], others: [Due]) -> Bool { balls.all(ball => others.has(ball)) }

test "a ball that sounds just as it's called off doesn't cost a later one its knock" {
  move = each(Move.call_dog, :press(:play_or_stop), :press(:rub_out))
  var rig = going()
  expect rig.make(move, 50) == [3] and rig.timetable == Timetable()
  expect rig.make(:throw_to(3), 0) == [3]
}

test "a ball that's called off in time never sounds" {
  move = each(Move.call_dog, :press(:play_or_stop), :press(:rub_out))
  var rig = going()
  expect rig.make(move, 49) == [] and rig.make(:wait(250), 250) == []
}

test "nothing is booked while time stands still" {
  var rig = going()
  expect rig.make(:wait(0), 0, is_held: true) == [] and rig.make(:wait(0), 60_000) == []
  expect rig.timetable.booked == [Due { in_ms: 50, at: 3 }]
}
