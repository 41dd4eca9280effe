// How the page fits windows and phones of every size.
import test_tabs { BrowserTab, css, open_tab, wait }
import ./helpers/links { code_of }
import ./helpers/overhearing { FakeSpeaker, knocks }
import ./print/layout { Layout }
import ./speaker { Speaker }

with test_tabs, Speaker = FakeSpeaker {}

test "every place is on the screen, is big enough to touch, and stays put when play begins" {
  set_time_limit(120s)
  (width, height) = each((320, 640), (390, 780), (844, 370), (760, 1000), (1920, 1080))
  tab = open_tab("/")
  tab.resize(width, height)
  wait(50ms)
  cloth = tab.bounding_box(css(".cloth"))
  places = tab.bounding_boxes(css(".surround"))
  for place in places {
    expect place.width > 44.0
    expect cloth.x <= place.x and place.x + place.width <= F64(width)
    expect cloth.y <= place.y and place.y + place.height <= min(cloth.y + cloth.height, F64(height))
  }

  expect not tab.overflows_horizontally(css("html"))
  tab.press("a")
  expect tab.bounding_boxes(css(".surround")) == places
}

// These sizes lie on each side of every change of layout.
test "in any window, however far it's zoomed, each place can be seen and pointed at" {
  set_time_limit(5m)
  tab = open_tab("/")
  tab.set_frame_rate(4)
  for width in [320, 426, 559, 560, 640, 641, 1280] {
    for height in [120, 180, 256, 355, 356, 500, 501, 720] {
      tab.resize(width, height)
      wait(50ms)
      cloth = tab.bounding_box(css(".cloth"))
      for place in tab.bounding_boxes(css(".surround")) {
        expect place.width >= 24.0
        expect cloth.x <= place.x and place.x + place.width <= F64(width)
        expect cloth.y <= place.y and place.y + place.height <= cloth.y + cloth.height
      }

      controls = tab.bounding_box(css("footer"))
      expect controls.y >= cloth.y + cloth.height or controls.x + controls.width <= cloth.x
      expect not tab.overflows_horizontally(css("html"))
    }
  }
}

// Any phone shows the book's buttons, and tags that can be read.
fn expect_fit_for_phone(tab: BrowserTab, width: Int, height: Int, name_height: F64 = 13.0) {
  tab.resize(width, height)
  wait(50ms)
  for button in tab.bounding_boxes(css(".book button, .strict")) {
    expect button.width >= 44.0 and button.height >= 32.0
    expect button.x + button.width <= F64(width) and button.y + button.height <= F64(height)
  }

  expect not tab.overflows_horizontally(css(".book button, .strict"))
  (cloth, tags) = (tab.bounding_box(css(".cloth")), tab.bounding_boxes(css(".tag rect")))
  for at, note in tab.bounding_boxes(css(".note")) {
    tag = tags[at]
    expect note.height >= name_height and note.x + note.width <= tag.x + tag.width
    expect tag.y + tag.height <= cloth.y + cloth.height
    expect tags.count(other => other.overlaps(tag)) == 1
  }
}

// The flock stands round the green, so it shows how far that reaches. `side_margin` is the share of
// the cloth's width that may lie between the window's left edge and the nearest sheep.
fn expect_flock_round_cloth(tab: BrowserTab, side_margin: F64 = 0.125) {
  (cloth, tags) = (tab.bounding_box(css(".cloth")), tab.bounding_boxes(css(".tag rect")))
  flock = tab.bounding_boxes(css(".sheep"))
  covered = flock.count(sheep => tags.any(tag => tag.overlaps(sheep)))

  // The cloth is there so that a failure shows which size it was.
  expect (cloth, flock.size, covered) == (cloth, 11, 0)
  for sheep in flock {
    expect cloth.x <= sheep.x and sheep.x + sheep.width <= cloth.x + cloth.width
    expect cloth.y <= sheep.y and sheep.y + sheep.height <= cloth.y + cloth.height
  }

  expect flock.any(sheep => sheep.x < side_margin * cloth.width)
  expect flock.any(sheep => sheep.y - cloth.y < 0.125 * cloth.height)
}

test "on a phone, the cloth has over half of the window, and each tag can be read and touched" {
  set_time_limit(3m)
  (width, height) = each((320, 640), (375, 553), (390, 780), (667, 331), (844, 370))
  tab = open_tab("/")
  tab.set_frame_rate(4)
  tab.resize(width, height)
  tab.click("Evensong")
  expect_fit_for_phone(tab, width, height)
  cloth = tab.bounding_box(css(".cloth"))
  expect cloth.width * cloth.height > F64(width * height) / 2.0
  for at, tag in tab.bounding_boxes(css(".tag rect")) {
    expect not tag.overlaps(tab.bounding_box(css("#fielder-{at}")))
  }

  tab.tap(css("#tag-9 .tag"))
  expect knocks() == [9]
}

// The three short ones have to do better, since their green is broader.
test "on common upright phones, the green fills the cloth, and no tag covers a waiting sheep" {
  set_time_limit(5m)
  (width, height, name_height, side_margin) = each(
    (375, 553, 14.0, 0.05),
    (360, 560, 15.0, 0.05),
    (375, 624, 18.0, 0.05),
    (360, 640, 13.0, 0.125),
    (390, 664, 13.0, 0.125),
    (390, 780, 13.0, 0.125),
    (412, 785, 13.0, 0.125),
    (430, 930, 13.0, 0.125),
  )
  tab = open_tab("/")
  tab.set_frame_rate(4)
  expect_fit_for_phone(tab, width, height, name_height: name_height)
  expect_flock_round_cloth(tab, side_margin: side_margin)
}

// The heights are 29 pixels apart, and also lie on each side of every change of layout.
test "on any upright phone, the green fills the cloth, and no tag covers a waiting sheep" {
  set_time_limit(5m)
  width = each(360, 395, 430)
  tab = open_tab("/")
  tab.set_frame_rate(4)
  is_step = List.filled_by(
    931,
    height => Layout.for_window(width, height) != Layout.for_window(width, height + 1),
  )
  for height in 553..=930 {
    if is_step[height] or is_step[height - 1] or height is 640 | 641 or (height - 553) % 29 == 0 {
      expect_fit_for_phone(tab, width, height)
      expect_flock_round_cloth(tab)
    }
  }
}

test "no message moves the green" {
  set_time_limit(5m)
  (width, height) = each((320, 640), (568, 320), (650, 800), (720, 800), (900, 600))
  tab = open_tab("/")
  tab.set_frame_rate(4)
  tab.resize(width, height)
  wait(50ms)
  cloth = tab.bounding_box(css(".cloth"))

  // The longest of the book's words come when it's full.
  full = code_of(30_000, List.filled(128, "a0"))
  for (address, keys) in [("/", "1 a 1 2"), ("/?book={full}", "1 3"), ("/?book=x", "a")] {
    tab.visit(address)
    tab.set_storage_full(true)
    for key in keys.words() {
      tab.press(key)
      expect tab.bounding_box(css(".cloth")) == cloth
      expect not tab.overflows_horizontally(css("html, .entry"))
    }
  }
}
