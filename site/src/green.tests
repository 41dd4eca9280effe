import test_tabs { css, open_tab }
import ./helpers/overhearing { FakeSpeaker, knocks }
import ./speaker { Speaker }

with test_tabs, Speaker = FakeSpeaker {}

test "a place knocks once for a click, for Enter and for Space" {
  tab = open_tab("/")
  tab.hover("Gully, D, fielder")
  tab.pointer_down()
  expect knocks() == [3]
  tab.pointer_up()
  tab.press_in("Cover, B, fielder", "enter")
  tab.press_in("Long on, G, fielder", "space")
  tab.right_click("Point, G, fielder")
  expect knocks() == [3, 7, 10]
}

test "Enter or Space, held on a place, knocks once" {
  key = each("enter", "space")
  tab = open_tab("/")
  tab.focus("Cover, B, fielder")
  tab.key_down(key)
  tab.key_repeat(key)
  tab.key_up(key)
  expect knocks() == [7]
}

test "two fingers play a chord, and lifting them wakes the speaker and plays nothing more" {
  tab = open_tab("/")
  tab.finger_down(css(".green"), -655.0, 70.0, finger: 1)
  tab.finger_down(css(".green"), 0.0, -295.0, finger: 2)
  expect knocks() == [0, 5] and Speaker.wake.calls.size == 2
  tab.finger_up(finger: 1)
  tab.finger_up(finger: 2)
  expect Speaker.wake.calls.size == 4
  tab.tap("Gully, D, fielder")
  expect knocks() == [0, 5, 3]
}
