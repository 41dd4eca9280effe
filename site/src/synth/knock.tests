import ./helpers/listening { between, peak, rate, strength_at }

test "a knock is immediate, in tune and dry" {
  hertz = each(196.0, 392.0, 784.0)
  var knock = Knock(hertz, Pan(0.0), rate), frames = List.filled(12_800, Frame {})
  knock.add_to(edit frames)
  sound = frames.map(frame => frame.left)

  expect peak(between(sound, 0, 1)) > 0.2
  for off in [0.97, 1.03, 2.0] {
    expect strength_at(sound, hertz) > 5.0 * strength_at(sound, hertz * off)
  }

  expect peak(between(sound, 400, 800)) < 0.005
  expect not knock.is_ringing()
}
