fn sheep_in(field: Field) -> List<Int> {
  List.filled_by(place_count, at => at).filter(at => field.places[at].has_sheep())
}

test "untouched fielders go one at a time, the root first and then the fifth" {
  var field = Field()
  field.wait(7_999, :polite)
  expect sheep_in(field) == []
  field.wait(1, :polite)
  expect sheep_in(field) == [0]
  field.wait(1_000, :polite)
  expect sheep_in(field) == [0, 3]
  for count in 3..=11 {
    field.wait(1_000, :polite)
    expect field.sheep_count() == count
  }
}

test "circling on three notes gathers the other eight as sheep" {
  patience = each(Patience.peckish, Patience.polite, Patience.saintly)
  var field = Field()
  for beat in 0..120 {
    field.throw_to([2, 3, 7][beat % 3])
    field.wait(400, patience)
  }

  expect sheep_in(field) == [0, 1, 4, 5, 6, 8, 9, 10]
  expect field.places.all(place => place.wool == 0)
}

test "two quick throws to a sheep add one layer of wool" {
  var field = Field()
  field.wait(60_000, :polite)
  field.throw_to(4)
  field.throw_to(4)
  expect field.places[4].wool == 1 and field.sheep_count() == 10
}

test "a change of patience applies to the part of the wait that's left" {
  var field = Field()
  field.throw_to(5)
  field.wait(10_000, :saintly)
  field.wait(1_999, :peckish)
  expect not field.places[5].has_sheep()
  field.wait(1, :peckish)
  expect field.places[5].has_sheep()
}
