import test_tabs { css, wait }
import ./helpers/overhearing { FakeSpeaker, droning, knocks }
import ./helpers/playing {
  Player, book_holds, book_says, fresh_page, home_row, keys_of, knocked_by, record_phrase,
}
import ./speaker { Speaker }

with test_tabs, Speaker = FakeSpeaker {}

test "a take waits for the first throw, and no sheep comes meanwhile" {
  tab = fresh_page()
  tab.set_frame_rate(5)
  expect book_says(tab) == "Empty. Record a phrase."
  tab.press("1")
  wait(40s)
  expect book_says(tab) == "Waiting for your first throw." and droning() == []
  tab.press("a")
  expect book_says(tab) == "Recording." and tab.attribute("Record", "aria-pressed") == "true"
  tab.click("Stop")
  expect book_says(tab) == "Stopped." and tab.attribute("Record", "aria-pressed") == "false"
  wait(4.3s)
  expect knocks() == [0] and droning() == [0]
}

test "a phrase goes round without drifting, and the flock hums the rest" {
  set_time_limit(3m)
  tab = fresh_page()
  player = record_phrase(tab)
  expect keys_of(knocks()) == "adgja" and book_says(tab) == "Playing."
  expect player.next_hears("d", 2_500) and player.next_hears("gj", 3_000)
  expect player.next_hears("a", 4_000)

  tab.set_frame_rate(7)
  expect player.hears_until(9_200) == "dgja".repeat(2) + "dgj"
  expect keys_of(droning()) == "sfhkl;'"
  expect player.hears_until(199_500) == "adgj".repeat(95)
  tab.set_frame_rate(60)
  expect player.next_hears("a", 200_000)
  expect keys_of(droning()) == "sfhkl;'" and tab.count(css(".tuft")) == 0
}

test "a throw over the phrase isn't written, and the phrase follows the tuning" {
  set_time_limit(3m)
  tab = fresh_page()
  player = record_phrase(tab)
  player.wait_until(10_200)
  expect knocked_by(() => tab.press("k")) == "k" and tab.count(css("#fielder-7 .tuft")) == 1
  expect player.next_hears("d", 10_500)
  expect player.hears_until(14_170) == "gjadgja" and not droning().has(7)
  expect player.hears_until(14_230) == "" and droning().has(7)

  tab.click("Evensong")
  expect player.next_hears("d", 14_500)
  tunings = Speaker.play.calls.map(call => call.args.cue).filter(cue => cue.knocks == [2])
  expect tunings.map(cue => cue.tuning.hertz(2).to_fixed(1))[tunings.size - 2..]
    == ["245.0", "261.3"]
}

test "a second take joins the round, and each take can be rubbed out" {
  set_time_limit(3m)
  tab = fresh_page()
  player = record_phrase(tab)
  player.press_at(20_100, "1")
  player.wait_until(21_500)
  expect knocked_by(() => tab.press("l")) == "l" and player.hears_until(23_400) == "adgj"
  expect player.next_hears("l", 23_500)
  player.press_at(23_800, "1")
  expect player.hears_until(25_400) == "adgj" and player.next_hears("l", 25_500)
  expect book_holds(tab) == "5 balls in 2.0 s"

  expect player.hears_until(26_020) == "a"
  tab.click("Rub out")
  expect player.hears_until(29_470) == "dgjadgj" and not droning().has(8)
  expect player.hears_until(29_530) == "" and droning().has(8)

  tab.click("Rub out")
  expect book_says(tab) == "Empty. Record a phrase." and tab.is_disabled("Play")
  heard = knocks()
  tab.press("2")
  wait(3s)
  expect knocks() == heard and book_says(tab) == "Empty. Record a phrase."
}

test "the book's ball stops the umpire's over, and his aren't written" {
  set_time_limit(3m)
  tab = fresh_page()
  tab.click("Plays on")
  tab.click("Record")
  player = Player(tab)
  tab.press("a")
  expect player.hears_until(9_030) == "" and droning().size == 11
  expect player.next_hears("h", 11_500)
  player.wait_until(11_800)
  expect knocked_by(() => tab.press("1")) == "a" and not droning().has(0)
  expect tab.count(css("#fielder-0 .tuft")) == 1 and player.hears_until(15_000) == ""
  expect book_holds(tab) == "1 ball in 11.8 s"
}

test "Record twice with no throw leaves the book empty" {
  tab = fresh_page()
  tab.click("Record")
  tab.click("Record")
  expect book_says(tab) == "Empty. Record a phrase."
}

test "a short round lasts a second" {
  tab = fresh_page()
  tab.click("Record")
  player = Player(tab)
  tab.press("a")
  player.press_at(400, "1")
  for ms in [1_000, 2_000, 3_000] { expect player.next_hears("a", ms) }
}

test "a first take that's left alone lasts thirty seconds" {
  set_time_limit(120s)
  tab = fresh_page()
  tab.click("Record")
  player = Player(tab)
  tab.press("a")
  for ms in [30_000, 60_000] {
    tab.set_frame_rate(5)
    expect player.hears_until(ms - 500) == ""
    tab.set_frame_rate(60)
    expect player.next_hears("a", ms) and book_says(tab) == "Playing."
  }
}

test "130 throws all sound, the book says that it's full, and the first 128 repeat" {
  set_time_limit(3m)
  tab = fresh_page()
  tab.set_frame_rate(5)
  tab.click("Record")
  player = Player(tab)
  keys = List.filled_by(130, i => home_row[i * i % 11])
  for i, key in keys {
    player.press_at(150 * i, key)
    expect book_says(tab) == if i < 127 { "Recording." } else { "Recording, but the book is full." }
  }

  player.press_at(20_000, "1")
  player.wait_until(39_700)
  expect keys_of(knocks()) == keys.join("") + keys[..128].join("")
}

test "the round stands still in a hidden tab, and the dog discards an unfinished take" {
  set_time_limit(3m)
  tab = fresh_page()
  player = record_phrase(tab)
  player.wait_until(10_700)
  tab.hide()
  expect player.hears_until(70_700) == "" and keys_of(droning()) == "sfhkl;'"
  tab.show()
  expect player.next_hears("gj", 71_000) and player.next_hears("a", 72_000)

  for key in ["1", "l", "escape"] { tab.press(key) }
  expect player.hears_until(82_000) == "" and droning() == [] and book_says(tab) == "Stopped."
  expect book_holds(tab) == "4 balls in 2.0 s"
  expect knocked_by(() => tab.click("Play")) == "a" and player.hears_until(86_200) == "dgjadgja"
}

test "a take stands still in a hidden tab, and after a quarter of a second of a hold-up" {
  tab = fresh_page()
  tab.click("Record")
  player = Player(tab)
  tab.press("a")
  player.wait_until(600)
  tab.hide()
  player.wait_until(60_600)
  tab.show()
  player.press_at(61_000, "s")
  player.press_at(62_000, "2")
  expect book_holds(tab) == "2 balls in 2.0 s"

  // Each frame is now a hold-up, so the second ball is four of them away.
  tab.set_frame_rate(1)
  wait(1s)
  tab.click("Play")
  expect player.hears_until(65_900) == "" and player.hears_until(68_100) == "s"
}

test "a ball that's due just before the sheep beats her, however slow the frames" {
  tab = fresh_page()
  tab.set_frame_rate(5)
  tab.click("Record")
  player = Player(tab)
  tab.press("a")
  player.press_at(3_990, "1")
  expect player.hears_until(25_000) == "aaaaa" and tab.count(css(".tuft")) == 0
}

test "a key that's held presses its button once" {
  key = each("1", "enter", "space")
  tab = fresh_page()
  tab.focus("Record")
  tab.key_down(key)
  tab.key_repeat(key)
  tab.key_up(key)
  expect book_says(tab) == "Waiting for your first throw."
}

test "Record acts once for a press, a bare click or a key, even after a press that slid off it" {
  set_time_limit(3m)
  tab = fresh_page()
  tab.hover("Record")
  tab.pointer_down()
  expect book_says(tab) == "Waiting for your first throw."
  tab.point_at(css("h1"), 5.0, 5.0)
  tab.pointer_up()
  tab.press_in("Record", "space")
  expect book_says(tab) == "Empty. Record a phrase."
  tab.fire_event("Record", "click")
  expect book_says(tab) == "Waiting for your first throw."
}

test "the book can be worked by touch, even with a finger on the green" {
  set_time_limit(3m)
  tab = fresh_page()
  tab.resize(390, 780)
  tab.tap("Record")
  tab.finger_down(css(".green"), 30.0, 535.0, finger: 2)
  tab.finger_down("Record", 10.0, 10.0)
  expect book_says(tab) == "Playing."
  tab.finger_up()
  tab.finger_up(finger: 2)
  for (button, words) in [
    ("Stop", "Stopped."),
    ("Play", "Playing."),
    ("Rub out", "Empty. Record a phrase."),
  ] {
    tab.tap(button)
    expect book_says(tab) == words
  }

  expect knocks() == [0, 0]
}

test "the book has a mark for each ball, by time and pitch, and shows our place in the round" {
  set_time_limit(3m)
  tab = fresh_page()
  expect tab.count(css(".marks circle, .bookmark")) == 0
  player = record_phrase(tab)
  player.press_at(2_100, "1")
  player.press_at(3_500, "l")
  expect tab.count(css(".marks circle")) == 5 and tab.count(css(".wet circle")) == 1

  paper = tab.bounding_box(css(".score svg"))
  for i, mark in tab.bounding_boxes(css(".marks circle")) {
    (time, pitch) = [(0.0, 0.0), (0.25, 0.2), (0.5, 0.4), (0.5, 0.6), (0.75, 0.8)][i]
    expect ((mark.x + mark.width / 2.0 - paper.x) / paper.width - time).abs() < 0.01
    expect (1.0 - (mark.y + mark.height / 2.0 - paper.y) / paper.height - pitch).abs() < 0.01
  }

  player.wait_until(4_800)
  expect ((tab.bounding_box(css(".bookmark")).x - paper.x) / paper.width - 0.4).abs() < 0.015
  tab.click("Stop")
  expect tab.bounding_box(css(".bookmark")).x == paper.x and tab.count(css(".wet circle")) == 0
}

test "the book's balls don't look like the player's" {
  tab = fresh_page()
  player = record_phrase(tab)
  expect tab.count(css(".leaf")) == 1 and tab.count(css(".ball")) == 0
  player.press_at(2_600, "k")
  expect tab.count(css(".leaf")) == 1 and tab.count(css(".ball")) == 1
}
