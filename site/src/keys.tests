import test_tabs { css, open_tab }
import ./helpers/links { link_to }
import ./helpers/overhearing { FakeSpeaker, knocks }
import ./helpers/playing { book_says, home_row, strict_time }
import ./speaker { Speaker }

with test_tabs, Speaker = FakeSpeaker {}

test "each key of the home row knocks its own note as it goes down" {
  tab = open_tab("/")
  for at, key in home_row {
    expect tab.texts(css("#tag-{at} .key")).join("").lower_ascii() == key
    tab.key_down(key)
    expect knocks() == List.filled_by(at + 1, note => note)
  }
}

test "a key that's held knocks once, and the browser keeps its shortcuts" {
  tab = open_tab("/")
  tab.key_down("d")
  tab.key_repeat("d")
  tab.key_up("d")
  tab.press("ctrl+a")
  tab.press("q")
  expect knocks() == [2]
}

test "the book's keys do nothing with Ctrl, Alt or Meta held" {
  tab = open_tab(link_to(2_000, "a0"))
  for modifier in ["ctrl", "alt", "meta"] {
    for key in ["1", "2", "3"] {
      tab.press("{modifier}+{key}")
      expect book_says(tab) == "Stopped." and not tab.is_checked(strict_time)
      expect knocks() == []
    }
  }
}
