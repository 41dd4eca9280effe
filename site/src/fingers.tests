import test_tabs { BrowserTab, css, open_blank_tab, role, wait }
import ./keepsake { forged }
import ./overhearing { FakeSpeaker, knocks }
import ./scoring { book_holds, book_says, keys_of }
import ./speaker { Speaker }

with test_tabs, Speaker = FakeSpeaker {}

const strict_time = role(:switch, "Strict time")

// The round is so long that neither ball knocks during a test.
const two_takes = "/?book={forged(30_000, [(28_000, 1), (29_000, 3)])}"

fn phone(address: Str, width: Int = 375, height: Int = 553) -> BrowserTab {
  tab = open_blank_tab()
  tab.add_touch_screen()
  tab.visit(address)
  tab.set_frame_rate(4)
  tab.resize(width, height)
  wait(50ms)
  tab
}

// Finger 1 works the controls, and finger 2 plays F.
fn land_on(tab: BrowserTab, control: Str) {
  box = tab.bounding_box(control)
  tab.finger_down(control, box.width / 2.0, box.height / 2.0)
}

fn hold_f(tab: BrowserTab) { tab.finger_down(css(".green"), -415.0, 215.0, finger: 2) }

fn tap(tab: BrowserTab, control: Str) {
  land_on(tab, control)
  tab.finger_up()
}

test "the controls work while a finger is held on a fielder" {
  set_time_limit(3m)
  tab = phone(two_takes)
  tap(tab, "Play")
  hold_f(tab)
  for control in [strict_time, "Drizzle", "20 s", "Plays on", "Rub out", "Stop"] {
    tap(tab, control)
  }

  expect [strict_time, "Drizzle", "20 s", "Plays on"].all(choice => tab.is_checked(choice))
  expect book_holds(tab) == "1 ball in 30.0 s" and book_says(tab) == "Stopped."
  tap(tab, "Play")
  expect book_says(tab) == "Playing."
  tap(tab, "Call the dog")
  expect book_says(tab) == "Stopped."

  screen = tab.screen()
  tab.finger_up(finger: 2)
  wait(500ms)
  expect tab.screen() == screen and keys_of(knocks()) == "f"
}

test "a tap on the switch counts once, however briefly it overlaps a note" {
  set_time_limit(3m)
  tab = phone(two_takes)
  tap(tab, "Play")
  land_on(tab, strict_time)
  hold_f(tab)
  wait(30ms)
  tab.finger_up()
  tab.finger_up(finger: 2)
  expect keys_of(knocks()) == "f" and tab.is_checked(strict_time)

  hold_f(tab)
  land_on(tab, strict_time)
  wait(20ms)
  tab.finger_up(finger: 2)
  tab.finger_up()
  expect not tab.is_checked(strict_time)

  tap(tab, strict_time)
  expect tab.is_checked(strict_time)
  wait(1s)
  expect tab.is_checked(strict_time) and keys_of(knocks()) == "ff"
}
