import test_tabs { BrowserTab, css, open_tab, role, wait }
import ./helpers/overhearing { FakeSpeaker, droning, knocks, last_cue }
import ./speaker { Speaker }

with test_tabs, Speaker = FakeSpeaker {}

// With the least patience, the last fielder goes after nine seconds.
fn leave_umpire_alone(habit: Str) -> BrowserTab {
  tab = open_tab("/")
  tab.set_frame_rate(10)
  tab.click("4 s")
  tab.click(habit)
  tab.press("a")
  wait(9.3s)
  tab
}

test "a new tuning renames the notes and retunes the sheep that are singing" {
  tab = leave_umpire_alone("Conducts")
  expect tab.texts(css(".note")).join("") == "♪G♪A♪B♪D♪E♪G♪A♪B♪D♪E♪G"
  tab.click("Evensong")
  expect tab.texts(css(".note")).join("") == "♪G♪B♭♪C♪D♪F♪G♪B♭♪C♪D♪F♪G"
  expect last_cue().tuning == :evensong and droning().size == 11
  expect tab.is_checked("Evensong") and not tab.is_checked("Noon")
}

test "the flock waits as long as its label says, while the beads count down" {
  seconds = each(4, 8, 20)
  tab = open_tab("/")
  tab.set_frame_rate(20)
  tab.click("{seconds} s")
  tab.press("k")
  expect tab.count(css("#place-7 .bead")) == 24
  wait(500ms * seconds + 75ms)
  expect tab.count(css("#place-7 .bead")) == 12
  wait(500ms * seconds - 275ms)
  expect not droning().has(7)
  wait(400ms)
  expect droning().has(7)
}

test "the umpire counts himself to sleep, the flock hums on, and a ball wakes him" {
  tab = leave_umpire_alone("Counts sheep")
  expect tab.texts(css(".call")) == ["One…"]
  wait(8s)
  expect tab.texts(css(".call")) == ["Eleven…"]
  wait(1s)
  expect tab.texts(css(".dusk .call")) == ["z z z"] and droning().size == 11
  tab.press("g")
  expect tab.count(css(".dusk, .call")) == 0 and droning().size == 10
}

test "an umpire who is given a new habit begins it from the start" {
  tab = leave_umpire_alone("Conducts")
  wait(10s)
  tab.click("Counts sheep")
  expect tab.texts(css(".call")) == ["One…"]
}

test "the umpire's own balls sound, and silence the sheep that they reach" {
  tab = leave_umpire_alone("Plays on")
  expect tab.texts(role(:status)) == ["The umpire has an over to himself."]
  wait(5.3s)
  expect knocks() == [0, 5, 7, 8, 9, 8, 7] and droning() == [0, 1, 2, 3, 4, 6, 10]
}

test "the dog silences the flock at once, and it stays away until the next ball" {
  by_key = each(true, false)
  tab = leave_umpire_alone("Plays on")
  wait(3s)
  expect tab.count(css(".tuft")) > 0
  if by_key { tab.press("escape") } else { tab.click("Call the dog") }
  expect droning() == [] and tab.count(css(".dog")) == 1

  knocked = knocks()
  wait(10s)
  expect droning() == [] and knocks() == knocked
  expect tab.count(css(".fielder")) == 11 and tab.count(css(".dog, .tuft")) == 0
  tab.press("a")
  wait(4.2s)
  expect droning() == [0]
}

test "Escape calls the dog with the pointer on his button, and again while he's out" {
  tab = leave_umpire_alone("Conducts")
  tab.hover("Call the dog")
  wait(1s)
  tab.press("escape")
  expect droning() == []
  tab.press("a")
  tab.press("escape")
  wait(10s)
  expect droning() == [] and tab.texts(css(".call")) == ["Play!"]
}

test "every tip that a mouse can find is shown to the keyboard too" {
  tab = open_tab("/")
  expect not tab.is_visible("Clear the field and start again (Esc)")
  var tips = List<Text>()
  for _ in 0..tab.count(css(".place, [type=radio]:checked, [role=switch], button")) {
    tab.press("tab")
    tip = tab.attribute(css(":focus"), "title") else continue
    if tab.is_visible(tip) { tips.push(tip) }
  }

  expect tips.size == tab.count(css("[title], svg title"))
  expect tips.has("Clear the field and start again (Esc)")
}

test "the dog's tip gets out of the way of play" {
  tab = open_tab("/")
  tab.press_in("Conducts", "tab")
  expect tab.is_visible(css(".tip"))
  tab.press("s")
  expect knocks() == [1] and not tab.is_visible(css(".tip"))
}
