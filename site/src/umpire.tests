fn row(number: Int) -> List<Int> {
  List.filled_by(11, turn => Int(plain_hunt(11 * number + turn)))
}

expect row(0) == [10, 9, 8, 7, 6, 5, 4, 3, 2, 1, 0]

test "each row of the changes swaps neighbouring pairs of the row before" (number: u8) {
  var expected = row(number)
  for turn in Int(number % 2)..10 by 2 { expected.swap(turn, turn + 1) }
  expect row(Int(number) + 1) == expected
}
