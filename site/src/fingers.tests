import test_tabs { BrowserTab, css, open_blank_tab, wait }
import ./helpers/links { code_of, save_code }
import ./helpers/overhearing { FakeSpeaker, knocks }
import ./helpers/playing { book_holds, book_says, keys_of, strict_time }
import ./speaker { Speaker }

with test_tabs, Speaker = FakeSpeaker {}

// The round is so long that no ball knocks during a test.
const two_takes = code_of(30_000, ["a28000", "s29000"])
const full_book = code_of(30_000, List.filled(128, "a29000"))

fn phone(address: Str = "/", book: Str? = two_takes, browser: Str = "phone") -> BrowserTab {
  tab = open_blank_tab(browser: browser)
  tab.add_touch_screen()
  if book is some(code) { save_code(tab, code) }
  tab.visit(address)
  tab.set_frame_rate(4)
  tab.resize(375, 553)
  wait(50ms)
  tab
}

// Finger 1 works the controls, and finger 2 plays F.
fn land_on(tab: BrowserTab, control: Str, finger: Int = 1) {
  box = tab.bounding_box(control)
  tab.finger_down(control, box.width / 2.0, box.height / 2.0, finger: finger)
}

fn hold_f(tab: BrowserTab) { tab.finger_down(css(".green"), -415.0, 215.0, finger: 2) }

fn tap(tab: BrowserTab, control: Str) {
  land_on(tab, control)
  tab.finger_up()
}

test "the controls work while a finger is held on a fielder" {
  set_time_limit(3m)
  tab = phone()
  tap(tab, "Play")
  hold_f(tab)
  for control in [strict_time, "Drizzle", "20 s", "Plays on", "Rub out", "Stop"] {
    tap(tab, control)
  }

  expect [strict_time, "Drizzle", "20 s", "Plays on"].all(choice => tab.is_checked(choice))
  expect book_holds(tab) == "1 ball in 30.0 s" and book_says(tab) == "Stopped."
  tap(tab, "Play")
  expect book_says(tab) == "Playing."
  tap(tab, "Call the dog")
  expect book_says(tab) == "Stopped."

  screen = tab.screen()
  tab.finger_up(finger: 2)
  wait(500ms)
  expect tab.screen() == screen and keys_of(knocks()) == "f"
}

test "a tap on the switch counts once, however briefly it overlaps a note" {
  set_time_limit(3m)
  tab = phone()
  tap(tab, "Play")
  land_on(tab, strict_time)
  hold_f(tab)
  wait(30ms)
  tab.finger_up()
  tab.finger_up(finger: 2)
  expect keys_of(knocks()) == "f" and tab.is_checked(strict_time)

  hold_f(tab)
  land_on(tab, strict_time)
  wait(20ms)
  tab.finger_up(finger: 2)
  tab.finger_up()
  expect not tab.is_checked(strict_time)

  tap(tab, strict_time)
  expect tab.is_checked(strict_time)
  wait(1s)
  expect tab.is_checked(strict_time) and keys_of(knocks()) == "ff"
}

test "two fingers on two choices choose both" {
  set_time_limit(3m)
  first_lifted = each(1, 2)
  tab = phone(book: none)
  land_on(tab, "Drizzle")
  land_on(tab, "20 s", finger: 2)
  for finger in [first_lifted, 3 - first_lifted] { tab.finger_up(finger: finger) }
  expect tab.is_checked("Drizzle") and tab.is_checked("20 s")
}

test "a finger, a mouse and the keyboard can take turns at the switch" {
  set_time_limit(3m)
  tab = phone(book: none)
  tap(tab, strict_time)
  expect tab.is_checked(strict_time)
  tab.click(strict_time)
  expect not tab.is_checked(strict_time)
  tap(tab, strict_time)
  expect tab.is_checked(strict_time)
  tab.press_in(strict_time, "space")
  expect not tab.is_checked(strict_time)
}

test "a take goes on when the phone is turned on its side" {
  set_time_limit(3m)
  tab = phone(book: none)
  tab.resize(390, 664)
  tap(tab, "Record")
  tab.tap(css("#tag-0 .tag"))
  tab.resize(667, 331)
  wait(300ms)
  expect book_says(tab) == "Recording." and book_holds(tab) == "1 ball"

  tab.tap(css("#tag-7 .tag"))
  tap(tab, "Stop")
  expect book_says(tab) == "Stopped." and keys_of(knocks()) == "ak"
  tap(tab, "Play")
  wait(750ms)
  expect keys_of(knocks()) == "akak" and book_holds(tab) == "2 balls in 1.0 s"

  // They were one take, so they go together.
  tap(tab, "Rub out")
  expect book_says(tab) == "Empty. Record a phrase."
}

// What the two fingers do, in order.
type Motion = land | lift | hold_f | slide_f | lift_f

const overlaps: List<List<Motion>> = [
  [:land, :lift, :hold_f, :lift_f],
  [:hold_f, :land, :lift, :lift_f],
  [:hold_f, :land, :lift_f, :lift],
  [:land, :hold_f, :lift, :lift_f],
  [:land, :hold_f, :lift_f, :lift],
  [:land, :hold_f, :slide_f, :lift, :lift_f],
]

const every_control: List<Text> = [
  css(".toast button"), "Link to this book", "Close", "Play", "Record", "Rub out", strict_time,
  "Drizzle", "Evensong", "Noon", "4 s", "20 s", "8 s", "Counts sheep", "Plays on", "Conducts",
  "Call the dog", "Copy link",
]

// What the page shows after each control is worked. The broken link and the full storage bring up
// both kinds of notice, which have controls too. The book is full, so that no note is written in
// it.
fn tour(browser: Str, work: fn(BrowserTab, Str)) -> List<Text> {
  tab = phone(address: "/?book=x", book: full_book, browser: browser)
  tab.set_storage_full(true)
  tab.press("3")
  expect tab.count(css("button, input")) == every_control.size

  var shown = List<Text>()
  for control in every_control {
    work(tab, control)
    words = tab.texts(css(".book, .slip, .toast, label:has(:checked)"))
    shown.push("{words.join(" | ")}, with {tab.count(css(".dog"))} dogs")
  }

  tab.close()
  shown
}

test "a tap on any control does what one click does, whatever a finger on the green is doing" {
  set_time_limit(5m)
  overlap = each(overlaps)
  clicked = tour("mouse", (tab, control) => tab.click(control))
  tapped = tour("fingers", (tab, control) => {
    for motion in overlap {
      match motion {
        :land => land_on(tab, control)
        :lift => tab.finger_up()
        :hold_f => hold_f(tab)
        :slide_f => tab.finger_move(css(".green"), -100.0, -100.0, finger: 2)
        :lift_f => tab.finger_up(finger: 2)
      }
    }
  })

  for step, shown in tapped { expect shown == clicked[step] }
}

test "a drag from a control presses nothing, whether it scrolls or a finger on the green stops that" {
  set_time_limit(3m)
  has_note = each(false, true)
  tab = phone()
  tab.resize(375, 380)
  for control in ["Play", "Rub out", "Copy link", strict_time, "Drizzle"] {
    tab.reload()
    tab.scroll_by(css("h1"), 0.0, -100.0)
    top = tab.bounding_box(css("main")).y
    if has_note { hold_f(tab) }
    screen = tab.screen()

    // A page that scrolls carries the control along under the finger.
    tab.finger_down(control, 5.0, 5.0)
    tab.finger_move(control, 5.0, -25.0)
    tab.finger_up()
    expect tab.screen() == screen and (tab.bounding_box(css("main")).y == top) == has_note
    if has_note { tab.finger_up(finger: 2) }
  }
}
