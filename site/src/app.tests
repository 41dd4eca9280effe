import sim { always }
import test_tabs { BrowserTab, css, open_tab, role, wait }
import ./helpers/overhearing { FakeSpeaker, droning, knocks }
import ./helpers/playing { Player, book_says, keys_of, knocked_by }

with test_tabs, Speaker = FakeSpeaker {}

fn taken_places(tab: BrowserTab) -> List<Int> {
  List.filled_by(11, at => at).filter(at => tab.count(css("#place-{at}.taken")) == 1)
}

test "README.md's first tune goes as it says" {
  set_time_limit(120s)
  tab = open_tab("/")
  tab.set_frame_rate(5)
  tab.press("a")
  expect keys_of(knocks()) == "a"

  player = Player(tab)
  for i, key in ["1", "a", "d", "g", "1"] { player.press_at(500 * i, key) }
  expect book_says(tab) == "Playing." and player.hears_until(3_400) == "dg"
  player.wait_until(22_000)
  expect tab.is_visible("Eight sheep are humming the notes you left out.")
  expect keys_of(droning()) == "sfhjkl;'"

  tab.press("escape")
  expect player.hears_until(24_000) == "" and droning() == []
  expect knocked_by(() => tab.press("2")) == "a" and player.hears_until(25_400) == "dg"
}

test "the flock waits in silence for the first ball" {
  tab = open_tab("/")
  tab.set_frame_rate(5)
  wait(30s)
  expect taken_places(tab) == [] and droning() == []
  expect not tab.is_visible(role(:alert))
}

test "circling on three notes gathers a chord of the other eight, and a throw takes one out" {
  tab = open_tab("/")
  tab.set_frame_rate(10)
  for beat in 0..40 {
    tab.press(["s", "g", "k"][beat % 3])
    wait(500ms)
    expect droning() == taken_places(tab)
  }

  expect droning() == [0, 2, 3, 5, 6, 8, 9, 10]
  expect tab.name_of(css("#place-5")) == "Point, G, sheep"
  tab.key_down("h")
  expect tab.name_of(css("#place-5")) == "Point, G, fielder"
  expect droning() == [0, 2, 3, 6, 8, 9, 10] and taken_places(tab) == droning()
}

test "the page says so if the sound can't start" with Speaker = FakeSpeaker { is_working: false } {
  tab = open_tab("/")
  wait(100ms)
  expect tab.has_text(role(:alert), "There's no sound.")
}

test "the repeat of cricketers gradually becomes a repeat of sheep" {
  tab = open_tab("/")
  tab.set_frame_rate(4)
  (cricketers, sheep) = (css("use[href='#motif-0']"), css("use[href='#motif-5']"))
  figures = tab.count(css(".repeat use"))
  tab.press("a")
  wait(7s)
  expect figures > 100 and tab.count(cricketers) == figures
  wait(30s)
  expect tab.count(cricketers) > 0 and tab.count(sheep) > 0
  wait(40s)
  expect tab.count(sheep) == figures
}

test "the field waits while its tab is hidden" {
  tab = open_tab("/")
  tab.press("a")
  tab.hide()
  wait(5m)
  tab.show()
  wait(1s)
  expect droning() == [] and taken_places(tab) == []
}

test "the sheep in a hidden tab hum on" {
  tab = open_tab("/")
  tab.set_frame_rate(10)
  tab.press("a")
  wait(9.3s)
  tab.hide()
  wait(5m)
  expect droning() == [0, 3]
}

test "the drones match the picture after every event and frame, whichever control is used" {
  set_time_limit(120s)
  tab = open_tab("/")
  tab.set_frame_rate(4)
  always(
    () => droning() == taken_places(tab),
    () => {
      tab.click("4 s")
      tab.press("a")
      wait(9.5s)
      for control in ["Drizzle", "Counts sheep", "Plays on", "20 s"] {
        tab.click(control)
        wait(3s)
      }

      tab.press("s")
      tab.click(css("#place-2"))
      expect droning() == [0, 3, 4, 6, 10]
      tab.press("escape")
      expect droning() == []
    },
  )
}

test "the drones match the picture after every event and frame, with the book going round" {
  set_time_limit(3m)
  tab = open_tab("/")
  tab.set_frame_rate(5)
  tab.click("4 s")
  always(
    () => droning() == taken_places(tab),
    () => {
      // The round is long enough for sheep to take the places that are in it.
      for key in ["1", "a", "1", "1", "d", "2", "2"] {
        tab.press(key)
        wait(if key == "a" { 5s } else { 1.5s })
      }

      wait(5s)
      expect tab.count(css("#fielder-0 .tuft")) > 1
      tab.click("Rub out")
      wait(5s)
      expect droning().has(2)
    },
  )
}

test "random play leaves the drones matching the sheep" {
  set_time_limit(120s)
  tab = open_tab("/")
  tab.set_frame_rate(4)
  tab.press("a")
  wait(15s)
  tab.run_random_steps(30)
  wait(500ms)
  expect droning() == taken_places(tab)
}
