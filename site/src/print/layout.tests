test "no two places overlap, and all are in the picture" {
  layout = each(Layout.all)
  for at in 0..11 {
    place = layout.place(at)
    expect place.x.abs() + place_radius < layout.green_width / 2.0
    expect place.y.abs() + place_radius < layout.green_height / 2.0
    for other in 0..at {
      expect (place - layout.place(other)).length() > 2.0 * place_radius + 30.0
    }
  }
}

test "the notes rise from left to right, or from bottom to top" {
  for at in 1..11 {
    expect Layout.wide.place(at).x > Layout.wide.place(at - 1).x
    expect Layout.squat.place(at).y < Layout.squat.place(at - 1).y
    expect Layout.round.place(at).y < Layout.round.place(at - 1).y
    expect Layout.tall.place(at).y < Layout.tall.place(at - 1).y
  }
}
