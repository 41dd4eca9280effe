import sim { always }
import test_tabs { BrowserTab, css, open_tab, role, wait }
import ./helpers/links { code_of, link_to }
import ./helpers/overhearing { FakeSpeaker, droning, knocks }
import ./helpers/playing { book_says, home_row, strict_time }

with test_tabs, Speaker = FakeSpeaker {}

fn taken_places(tab: BrowserTab) -> List<Int> {
  List.filled_by(11, at => at).filter(at => tab.count(css("#place-{at}.taken")) == 1)
}

test "each key of the home row knocks its own note as it goes down" {
  tab = open_tab("/")
  for at, key in home_row {
    expect tab.texts(css("#tag-{at} .key")).join("").lower_ascii() == key
    tab.key_down(key)
    expect knocks() == List.filled_by(at + 1, note => note)
  }
}

test "a key that's held knocks once, and the browser keeps its shortcuts" {
  tab = open_tab("/")
  tab.key_down("d")
  tab.key_repeat("d")
  tab.key_up("d")
  tab.press("ctrl+a")
  tab.press("q")
  expect knocks() == [2]
}

test "the book's keys do nothing with Ctrl, Alt or Meta held" {
  tab = open_tab(link_to(2_000, "a0"))
  for modifier in ["ctrl", "alt", "meta"] {
    for key in ["1", "2", "3"] {
      tab.press("{modifier}+{key}")
      expect book_says(tab) == "Stopped." and not tab.is_checked(strict_time)
      expect knocks() == []
    }
  }
}

test "the flock waits in silence for the first ball" {
  tab = open_tab("/")
  tab.set_frame_rate(5)
  wait(30s)
  expect taken_places(tab) == [] and droning() == []
  expect not tab.is_visible(role(:alert))
}

test "circling on three notes gathers a chord of the other eight, and a throw takes one out" {
  tab = open_tab("/")
  tab.set_frame_rate(10)
  for beat in 0..40 {
    tab.press(["s", "g", "k"][beat % 3])
    wait(500ms)
    expect droning() == taken_places(tab)
  }

  expect droning() == [0, 2, 3, 5, 6, 8, 9, 10]
  expect tab.name_of(css("#place-5")) == "Point, G, sheep"
  tab.key_down("h")
  expect tab.name_of(css("#place-5")) == "Point, G, fielder"
  expect droning() == [0, 2, 3, 6, 8, 9, 10] and taken_places(tab) == droning()
}

test "the page says so if the sound can't start" with Speaker = FakeSpeaker { is_working: false } {
  tab = open_tab("/")
  wait(100ms)
  expect tab.has_text(role(:alert), "There's no sound.")
}

test "a place knocks once for a click, for Enter and for Space" {
  tab = open_tab("/")
  tab.hover("Gully, D, fielder")
  tab.pointer_down()
  expect knocks() == [3]
  tab.pointer_up()
  tab.press_in("Cover, B, fielder", "enter")
  tab.press_in("Long on, G, fielder", "space")
  tab.right_click("Point, G, fielder")
  expect knocks() == [3, 7, 10]
}

test "Enter or Space, held on a place, knocks once" {
  key = each("enter", "space")
  tab = open_tab("/")
  tab.focus("Cover, B, fielder")
  tab.key_down(key)
  tab.key_repeat(key)
  tab.key_up(key)
  expect knocks() == [7]
}

test "two fingers play a chord, and lifting them wakes the speaker and plays nothing more" {
  tab = open_tab("/")
  tab.finger_down(css(".green"), -655.0, 70.0, finger: 1)
  tab.finger_down(css(".green"), 0.0, -295.0, finger: 2)
  expect knocks() == [0, 5] and Speaker.wake.calls.size == 2
  tab.finger_up(finger: 1)
  tab.finger_up(finger: 2)
  expect Speaker.wake.calls.size == 4
  tab.tap("Gully, D, fielder")
  expect knocks() == [0, 5, 3]
}

test "the repeat of cricketers gradually becomes a repeat of sheep" {
  tab = open_tab("/")
  tab.set_frame_rate(4)
  (cricketers, sheep) = (css("use[href='#motif-0']"), css("use[href='#motif-5']"))
  figures = tab.count(css(".repeat use"))
  tab.press("a")
  wait(7s)
  expect figures > 100 and tab.count(cricketers) == figures
  wait(30s)
  expect tab.count(cricketers) > 0 and tab.count(sheep) > 0
  wait(40s)
  expect tab.count(sheep) == figures
}

test "every place is on the screen, is big enough to touch, and stays put when play begins" {
  set_time_limit(120s)
  (width, height) = each((320, 640), (390, 780), (844, 370), (760, 1000), (1920, 1080))
  tab = open_tab("/")
  tab.resize(width, height)
  wait(50ms)
  cloth = tab.bounding_box(css(".cloth"))
  places = tab.bounding_boxes(css(".surround"))
  for place in places {
    expect place.width > 44.0
    expect cloth.x <= place.x and place.x + place.width <= F64(width)
    expect cloth.y <= place.y and place.y + place.height <= min(cloth.y + cloth.height, F64(height))
  }

  expect not tab.overflows_horizontally(css("html"))
  tab.press("a")
  expect tab.bounding_boxes(css(".surround")) == places
}

// These sizes lie on each side of every change of layout.
test "in any window, however far it's zoomed, each place can be seen and pointed at" {
  set_time_limit(5m)
  tab = open_tab("/")
  tab.set_frame_rate(4)
  for width in [320, 426, 559, 560, 640, 641, 1280] {
    for height in [120, 180, 256, 355, 356, 500, 501, 720] {
      tab.resize(width, height)
      wait(50ms)
      cloth = tab.bounding_box(css(".cloth"))
      for place in tab.bounding_boxes(css(".surround")) {
        expect place.width >= 24.0
        expect cloth.x <= place.x and place.x + place.width <= F64(width)
        expect cloth.y <= place.y and place.y + place.height <= cloth.y + cloth.height
      }

      controls = tab.bounding_box(css("footer"))
      expect controls.y >= cloth.y + cloth.height or controls.x + controls.width <= cloth.x
      expect not tab.overflows_horizontally(css("html"))
    }
  }
}

test "the field waits while its tab is hidden" {
  tab = open_tab("/")
  tab.press("a")
  tab.hide()
  wait(5m)
  tab.show()
  wait(1s)
  expect droning() == [] and taken_places(tab) == []
}

test "the sheep in a hidden tab hum on" {
  tab = open_tab("/")
  tab.set_frame_rate(10)
  tab.press("a")
  wait(9.3s)
  tab.hide()
  wait(5m)
  expect droning() == [0, 3]
}

test "the drones match the picture after every event and frame, whichever control is used" {
  set_time_limit(120s)
  tab = open_tab("/")
  tab.set_frame_rate(4)
  always(
    () => droning() == taken_places(tab),
    () => {
      tab.click("4 s")
      tab.press("a")
      wait(9.5s)
      for control in ["Drizzle", "Counts sheep", "Plays on", "20 s"] {
        tab.click(control)
        wait(3s)
      }

      tab.press("s")
      tab.click(css("#place-2"))
      expect droning() == [0, 3, 4, 6, 10]
      tab.press("escape")
      expect droning() == []
    },
  )
}

test "the drones match the picture after every event and frame, with the book going round" {
  set_time_limit(3m)
  tab = open_tab("/")
  tab.set_frame_rate(5)
  tab.click("4 s")
  always(
    () => droning() == taken_places(tab),
    () => {
      // The round is long enough for sheep to take the places that are in it.
      for key in ["1", "a", "1", "1", "d", "2", "2"] {
        tab.press(key)
        wait(if key == "a" { 5s } else { 1.5s })
      }

      wait(5s)
      expect tab.count(css("#fielder-0 .tuft")) > 1
      tab.click("Rub out")
      wait(5s)
      expect droning().has(2)
    },
  )
}

test "random play leaves the drones matching the sheep" {
  set_time_limit(120s)
  tab = open_tab("/")
  tab.set_frame_rate(4)
  tab.press("a")
  wait(15s)
  tab.run_random_steps(30)
  wait(500ms)
  expect droning() == taken_places(tab)
}

test "on a phone, the green has most of the screen, and each tag can be read and touched" {
  set_time_limit(3m)
  (width, height) = each((320, 640), (375, 553), (390, 780), (667, 331), (844, 370))
  tab = open_tab("/")
  tab.set_frame_rate(4)
  tab.resize(width, height)
  tab.click("Evensong")
  cloth = tab.bounding_box(css(".cloth"))
  expect cloth.width * cloth.height > F64(width * height) / 2.0
  for button in tab.bounding_boxes(css(".book button, .strict")) {
    expect button.width >= 44.0
      and button.height >= 32.0
      and button.y + button.height <= F64(height)
  }

  expect not tab.overflows_horizontally(css(".book button, .strict"))
  tags = tab.bounding_boxes(css(".tag rect"))
  for at, note in tab.bounding_boxes(css(".note")) {
    tag = tags[at]
    expect note.height >= 13.0 and note.x + note.width <= tag.x + tag.width
    expect tag.y + tag.height <= cloth.y + cloth.height
    expect tags.count(other => other.overlaps(tag)) == 1
    expect not tag.overlaps(tab.bounding_box(css("#fielder-{at}")))
  }

  tab.tap(css("#tag-9 .tag"))
  expect knocks() == [9]
}

// The tall green printed the names at these heights.
test "on a short phone, the green fills the cloth, and no tag covers a waiting sheep" {
  set_time_limit(3m)
  (width, height, name_height) = each((375, 553, 14.0), (360, 560, 15.0), (375, 624, 18.0))
  tab = open_tab("/")
  tab.set_frame_rate(4)
  tab.resize(width, height)
  wait(50ms)
  cloth = tab.bounding_box(css(".cloth"))
  (tags, flock) = (tab.bounding_boxes(css(".tag rect")), tab.bounding_boxes(css(".sheep")))
  expect flock.size == 11 and flock.any(sheep => sheep.x < 0.05 * cloth.width)
  for sheep in flock {
    expect cloth.x <= sheep.x and sheep.x + sheep.width <= cloth.x + cloth.width
    expect cloth.y <= sheep.y and sheep.y + sheep.height <= cloth.y + cloth.height
    expect not tags.any(tag => tag.overlaps(sheep))
  }

  for note in tab.bounding_boxes(css(".note")) { expect note.height >= name_height }
}

fn expect_fit_for_phone(tab: BrowserTab, width: Int, height: Int) {
  tab.resize(width, height)
  wait(50ms)
  (tags, flock) = (tab.bounding_boxes(css(".tag rect")), tab.bounding_boxes(css(".sheep")))
  covered = flock.count(sheep => tags.any(tag => tag.overlaps(sheep)))
  expect (width, height, flock.size, covered) == (width, height, 11, 0)

  // The flock stands round the green, which has to reach across most of the cloth, both ways.
  cloth = tab.bounding_box(css(".cloth"))
  for sheep in flock {
    expect cloth.x <= sheep.x and sheep.x + sheep.width <= cloth.x + cloth.width
    expect cloth.y <= sheep.y and sheep.y + sheep.height <= cloth.y + cloth.height
  }

  expect flock.any(sheep => sheep.x - cloth.x < 0.125 * cloth.width)
  expect flock.any(sheep => sheep.y - cloth.y < 0.125 * cloth.height)
  for tag in tags { expect tags.count(other => other.overlaps(tag)) == 1 }
  for button in tab.bounding_boxes(css(".book button, .strict")) {
    expect button.x + button.width <= F64(width) and button.y + button.height <= F64(height)
  }

  for note in tab.bounding_boxes(css(".note")) { expect note.height >= 13.0 }
}

test "on a taller phone, no tag covers a waiting sheep" {
  set_time_limit(3m)
  (width, height) = each((360, 640), (390, 664), (390, 780), (412, 785), (430, 930))
  tab = open_tab("/")
  tab.set_frame_rate(4)
  expect_fit_for_phone(tab, width, height)
}

// The heights are 29 pixels apart, and also lie on each side of every change of layout.
test "on any upright phone, the green fills the cloth, and no tag covers a waiting sheep" {
  set_time_limit(5m)
  width = each(360, 395, 430)
  tab = open_tab("/")
  tab.set_frame_rate(4)
  is_step = List.filled_by(
    931,
    height => Layout.for_window(width, height) != Layout.for_window(width, height + 1),
  )
  for height in 553..=930 {
    if is_step[height] or is_step[height - 1] or height is 640 | 641 or (height - 553) % 29 == 0 {
      expect_fit_for_phone(tab, width, height)
    }
  }
}

test "no message moves the green" {
  set_time_limit(5m)
  (width, height) = each((320, 640), (568, 320), (650, 800), (720, 800), (900, 600))
  tab = open_tab("/")
  tab.set_frame_rate(4)
  tab.resize(width, height)
  wait(50ms)
  cloth = tab.bounding_box(css(".cloth"))

  // The longest of the book's words come when it's full.
  full = code_of(30_000, List.filled(128, "a0"))
  for (address, keys) in [("/", "1 a 1 2"), ("/?book={full}", "1 3"), ("/?book=x", "a")] {
    tab.visit(address)
    tab.set_storage_full(true)
    for key in keys.words() {
      tab.press(key)
      expect tab.bounding_box(css(".cloth")) == cloth
      expect not tab.overflows_horizontally(css("html, .entry"))
    }
  }
}
