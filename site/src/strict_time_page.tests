// Strict time on the page: its switch, its marks, and when the book's balls knock.
import test_tabs { BrowserTab, css, open_tab, wait }
import ./helpers/links { address_of, link_to, visitor }
import ./helpers/overhearing { FakeSpeaker, droning, knocks }
import ./helpers/playing {
  Player, book_holds, book_says, fresh_page, home_row, knocked_by, record_phrase, strict_time,
}
import ./speaker { Speaker }

with test_tabs, Speaker = FakeSpeaker {}

const as_played = "a0 d470 g980 j1030"
const in_steps = "a0 d500 g1000 j1000"

// Each knock in the `ms` after a press, with the millisecond that the page made it for.
fn timed_knocks(ms: Int, press: fn()) -> Text {
  (before, began) = (Speaker.play.calls.size, Clock.monotonic())
  press()
  wait(began + Duration.from_ms(ms) - Clock.monotonic())

  // The page catches up with the clock before it makes the press's move.
  calls = Speaker.play.calls[before..]
  first = calls.find_where(call => call.args.forecast.passed_ms == 0) else panic("no move")
  var now_ms = 0, heard = List<Text>()
  for call in calls[first..] {
    now_ms += call.args.forecast.passed_ms
    for at in call.args.cue.knocks { heard.push("{home_row[at]}{now_ms}") }
  }

  heard.join(" ")
}

// Presses Play, listens for this long, and presses Stop.
fn played(tab: BrowserTab, ms: Int) -> Text {
  heard = timed_knocks(ms, () => tab.click("Play"))
  tab.click("Stop")
  heard
}

// How far across the page each mark is.
fn marks(tab: BrowserTab) -> Text {
  count = tab.count(css(".marks circle"))
  dry = count - tab.count(css(".wet circle"))
  List
    .filled_by(count, i => {
      (kind, nth) = if i < dry { (":not(.wet)", i + 1) } else { (".wet", i + 1 - dry) }
      tab.attribute(css(".marks{kind} circle:nth-of-type({nth})"), "cx") else "lost"
    })
    .join(" ")
}

test "strict time straightens a phrase and its marks, and switching off gives it back" {
  set_time_limit(3m)
  tab = fresh_page()
  _ = record_phrase(tab, notes: as_played)
  tab.click("Stop")
  expect not tab.is_checked(strict_time) and tab.texts(css(".strict .state")) == ["Off"]
  expect knocked_by(() => tab.click(strict_time)) == "" and book_says(tab) == "Stopped."
  expect tab.is_checked(strict_time) and tab.texts(css(".strict .state")) == ["On"]
  expect played(tab, 5_900) == "{in_steps} a2000 d2500 g3000 j3000 a4000 d4500 g5000 j5000"
  expect marks(tab) == "0% 25% 50% 50%" and book_holds(tab) == "4 balls in 2.0 s"

  tab.click(strict_time)
  expect played(tab, 1_900) == as_played and marks(tab) == "0% 23.5% 49% 51.5%"
}

test "the steps depend on the round's length" {
  set_time_limit(3m)
  (length_ms, thrown_ms, step_ms) = each(
    (3_200, 299, 200),
    (3_200, 300, 400),
    (3_201, 300, 300),
    (1_000, 190, 250),
    (30_000, 10_000, 9_960),
  )
  tab = open_tab(link_to(length_ms, "a{thrown_ms}"))
  tab.set_frame_rate(10)
  tab.press("3")
  expect played(tab, thrown_ms + 300) == "a{step_ms}"
}

test "a ball at the very end of the round knocks at its top" {
  set_time_limit(3m)
  tab = open_tab(link_to(2_000, "a0 s1950"))
  tab.press("3")
  expect played(tab, 4_100) == "a0 s0 a2000 s2000 a4000 s4000" and marks(tab) == "0% 0%"
}

test "the book keeps its place when it's switched, and a held key switches once" {
  set_time_limit(3m)
  tab = fresh_page()
  player = record_phrase(tab, notes: as_played)
  player.wait_until(3_500)
  expect timed_knocks(2_200, () => tab.key_down("3")) == "a500 d1000 g1500 j1500"
  tab.key_repeat("3")
  tab.key_up("3")
  expect tab.is_checked(strict_time) and book_says(tab) == "Playing."
  expect player.next_hears("a", 6_000)
}

test "a live throw knocks at once, and a written one repeats at its step" {
  set_time_limit(3m)
  tab = fresh_page()
  tab.press("3")
  player = record_phrase(tab, notes: as_played)
  player.wait_until(2_310)
  expect knocked_by(() => tab.press("k")) == "k"
  player.press_at(3_200, "1")
  player.wait_until(3_540)
  expect knocked_by(() => tab.press("l")) == "l" and marks(tab) == "0% 25% 50% 50% 75%"
  player.wait_until(3_900)
  expect timed_knocks(4_000, () => tab.press("1"))
    == "a100 d600 g1100 j1100 l1600 a2100 d2600 g3100 j3100 l3600"

  tab.click("Stop")
  tab.press("3")
  expect played(tab, 1_900) == "{as_played} l1540"
}

test "a throw just ahead of the top is its own turn there, and Play bowls it at once" {
  set_time_limit(3m)
  tab = open_tab(link_to(2_000, "a1000"))
  tab.press("3")
  heard = timed_knocks(6_500, () => {
    player = Player(tab)
    for (ms, key) in [(0, "2"), (500, "1"), (1_960, "l"), (3_900, "s")] { player.press_at(ms, key) }
  })

  expect heard == "a1000 l1960 a3000 s3900 l4000 a5000 s5875 l6000"
  tab.click("Stop")
  expect played(tab, 1_990) == "l0 a1000 s1875"
  tab.press("3")
  expect played(tab, 1_990) == "a1000 s1900 l1960"
}

test "a throw that took its turn at the top isn't bowled in that round, even after a switch" {
  set_time_limit(3m)
  tab = open_tab(link_to(2_000, "a1000"))
  tab.press("3")
  heard = timed_knocks(6_500, () => {
    player = Player(tab)
    for (ms, key) in [(0, "1"), (1_960, "l"), (2_500, "3")] { player.press_at(ms, key) }
  })

  expect heard == "a1000 l1960 a3000 a5000 l5960"
}

test "a first take that ends just after a throw doesn't stutter" {
  set_time_limit(3m)
  (keys, rounds) = each(
    ("3 1", "a0 l1960 a2000 a4000 l4000 a6000 l6000"),
    ("1", "a0 l1960 a2000 l3960 a4000 l5960 a6000"),
  )
  tab = fresh_page()
  for key in keys.words() { tab.press(key) }
  heard = timed_knocks(6_500, () => {
    player = Player(tab)
    for (ms, key) in [(0, "a"), (1_960, "l"), (2_000, "1")] { player.press_at(ms, key) }
  })

  expect heard == rounds
}

test "a switch leaves a take as it is, and a first take's marks wait for its length" {
  set_time_limit(3m)
  tab = fresh_page()
  for key in ["1", "3"] { tab.press(key) }
  expect book_says(tab) == "Waiting for your first throw."
  player = Player(tab)
  for (ms, key) in [(0, "a"), (100, "3"), (200, "3"), (300, "d")] { player.press_at(ms, key) }
  expect book_says(tab) == "Recording." and marks(tab) == "0% 1%"
  player.wait_until(2_000)
  expect timed_knocks(1_900, () => tab.press("1")) == "a0 d250" and marks(tab) == "0% 12.5%"
}

test "the dog leaves the switch alone, and a reload and a link keep it" {
  set_time_limit(3m)
  tab = fresh_page()
  _ = record_phrase(tab, notes: as_played)
  tab.click(strict_time)
  tab.click("Call the dog")
  expect tab.is_checked(strict_time)
  tab.reload()
  expect tab.is_checked(strict_time) and book_says(tab) == "Stopped."
  expect knocked_by(() => wait(5s)) == "" and droning() == []
  tab.click("Copy link")
  copied = tab.copied() else panic("nothing was copied")
  tab.close()

  other = visitor(address_of(copied))
  expect other.is_checked(strict_time) and played(other, 1_900) == in_steps
  other.click(strict_time)
  expect played(other, 1_900) == as_played
  other.click(strict_time)
  other.visit("/")
  expect book_holds(other) == "1 ball in 1.0 s" and not other.is_checked(strict_time)
}

test "the switch outlasts the other choices and an emptied book, and the keys play past it" {
  tab = fresh_page()
  tab.press_in(strict_time, "space")
  for key in ["1", "a", "2"] { tab.press(key) }
  for control in ["Drizzle", "20 s", "Plays on", "Rub out"] { tab.click(control) }
  tab.reload()
  expect tab.is_checked(strict_time) and knocks() == [0]
}

test "on a small phone the switch is in view, and one touch turns it on in silence" {
  set_time_limit(3m)
  tab = open_tab("/")
  tab.resize(375, 553)
  box = tab.bounding_box(css(".strict"))
  expect box.x + box.width <= 375.0 and box.y + box.height <= 553.0
  tab.tap(css(".strict .name"))
  wait(1s)
  expect tab.is_checked(strict_time) and book_says(tab) == "Empty. Record a phrase."
  expect knocks() == [] and droning() == []
}
