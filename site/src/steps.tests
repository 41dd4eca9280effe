import ./models/step_search { step_by_search }

fn strict_time(ms: Beat, length_ms: Length) -> Int { time_of(Ball { ms, at: 0 }, length_ms, true) }

test "a round is halved until a step is no longer than 200 ms" {
  for (length_ms, count) in [(1_000, 8), (2_000, 16), (3_200, 16), (3_201, 32), (30_000, 256)] {
    expect step_count(length_ms) == count
  }
}

test "a ball goes to the nearest step, or the later of two, whose time is rounded down" {
  expect [0, 470, 980, 1_030].map(ms => strict_time(ms, 2_000)) == [0, 500, 1_000, 1_000]
  expect strict_time(299, 3_200) == 200 and strict_time(300, 3_200) == 400
  expect strict_time(300, 3_201) == 300 and strict_time(190, 1_000) == 250
  expect strict_time(10_000, 30_000) == 9_960

  // The first step is a little over 100 ms, so this is no tie.
  expect strict_time(50, 3_201) == 0
}

test "the end of the round counts as its top" {
  expect [1_937, 1_938, 1_950, 1_999].map(ms => strict_time(ms, 2_000)) == [1_875, 0, 0, 0]
}

test "any ball is at the step that a search finds" (length_ms: Length, drawn: Beat) {
  ms = drawn % length_ms
  expect strict_time(ms, length_ms) == step_by_search(ms, length_ms)
}

test "so is every ball, on each side of a halving" {
  length_ms = each(1_000, 1_600, 1_601, 3_200, 3_201)
  for ms in 0..length_ms {
    expect strict_time(ms, length_ms) == step_by_search(ms, length_ms)
  }
}
