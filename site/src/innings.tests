// Lets time pass in steps of 10 ms, and gives the places that the umpire hit the ball to.
fn play_for(edit innings: Innings, ms: Int, habit: Habit) -> List<Int> {
  var balls = List<Int>()
  for _ in 0..ms / 10 {
    if innings.wait(10, :polite, habit) is some(at) { balls.push(at) }
  }

  balls
}

// An innings in which the last fielder has just gone.
fn abandoned(habit: Habit) -> Innings {
  var innings = Innings()
  innings.throw_to(0)
  expect play_for(edit innings, 17_990, habit) == []
  expect innings.duty(habit) == :standing
  expect play_for(edit innings, 10, habit) == []
  innings
}

test "nothing happens before the first ball" (habit: Habit) {
  var innings = Innings()
  expect innings.wait(600_000, :peckish, habit) is none
  expect innings == Innings()
}

test "a conductor passes one solo down the scale" {
  var innings = abandoned(:conducts)
  for soloist in reverse 0..11 {
    parts = innings.parts(:conducts)
    expect parts[soloist] == :solo and parts.count(part => part == :chorus) == 10
    expect play_for(edit innings, 520, :conducts) == []
  }
}

test "each sheep that's counted is hushed, and after the last the umpire sleeps" {
  var innings = abandoned(:counts_sheep)
  for reached in 0..11 {
    expect innings.duty(:counts_sheep) == :counting(reached)
    expect innings.parts(:counts_sheep).count(part => part == :lullaby) == reached + 1
    expect play_for(edit innings, 800, :counts_sheep) == []
  }

  expect innings.duty(:counts_sheep) == :asleep
}

test "an umpire who plays on hits six balls, and six more when he's next alone" {
  var innings = abandoned(:plays_on)
  expect play_for(edit innings, 10_000, :plays_on) == [5, 7, 8, 9, 8, 7]
  expect innings.field.sheep_count() == 7 and innings.duty(:plays_on) == :standing
  expect play_for(edit innings, 10_000, :plays_on) == [10, 9, 8, 6, 7, 5]
}

test "the player's throw ends the umpire's over" {
  var innings = abandoned(:plays_on)
  expect play_for(edit innings, 3_200, :plays_on) == [5, 7]
  innings.throw_to(0)
  expect play_for(edit innings, 8_000, :plays_on) == []
}

test "the umpire's ball adds wool where it finds a sheep, and not where it finds a fielder" {
  var innings = abandoned(:plays_on)
  expect play_for(edit innings, 6_000, :plays_on) == [5, 7, 8, 9, 8, 7]
  expect innings.field.places.map(place => place.wool) == [0, 0, 0, 0, 0, 1, 0, 1, 1, 1, 0]
}
