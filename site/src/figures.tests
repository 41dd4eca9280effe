import test_tabs { BrowserTab, css, open_tab, role, wait }
import ./helpers/overhearing { FakeSpeaker, droning }
import ./speaker { Speaker }

with test_tabs, Speaker = FakeSpeaker {}

// Where something is drawn. Its transform begins "translate(X Y)".
fn spot_of(tab: BrowserTab, selector: Str) -> Point? {
  transform = try tab.attribute(css(selector), "transform")
  (x, y) = (try transform.strip_prefix("translate(")).cut(')').0.cut(' ')
  Point(try x.to_float(), try y?.to_float())
}

test "the ball flies to the hands of the fielder whose key was pressed" {
  tab = open_tab("/")
  tab.press("f")
  expect (spot_of(tab, ".ball") else panic("no ball")).length() < 100.0
  wait(300ms)
  expect spot_of(tab, ".ball") == Point(-294.0, -362.0)
  wait(300ms)
  expect tab.count(css(".ball")) == 0
}

test "a sheep walks in silently, hums once she has the place, and bolts from a ball" {
  (gate, place) = (Point(-480.0, -375.0), Point(-295.0, -270.0))
  tab = open_tab("/")
  tab.set_frame_rate(10)
  tab.press("f")
  wait(3.8s)
  expect spot_of(tab, "#sheep-3") == gate
  wait(4s)
  expect gate.x < (spot_of(tab, "#sheep-3") else gate).x < place.x and droning() == []
  wait(1.2s)
  expect spot_of(tab, "#sheep-3") == place and droning().has(3)
  expect tab.count(css("#fielder-3")) == 0 and tab.count(css("#sheep-3 .sings-hum")) == 1

  tab.key_down("f")
  expect tab.count(css("#fielder-3")) == 1 and tab.count(css("#sheep-3 .sings-silent")) == 1
  wait(600ms)
  expect spot_of(tab, "#sheep-3") == gate and spot_of(tab, "#fielder-3") == place
}

test "a fielder is woollier each time he comes back, and not for an ordinary catch" {
  tab = open_tab("/")
  tab.set_frame_rate(4)
  for returns in 0..4 {
    tab.press("j")
    tab.press("j")
    expect tab.count(css("#fielder-6 .tuft")) == returns and tab.count(css(".tuft")) == returns
    wait(9s)
  }
}

test "the umpire minds a cap for each sheep, and conducts once he has all eleven" {
  tab = open_tab("/")
  tab.set_frame_rate(10)
  expect tab.texts(css(".call")) == ["Play!"]
  tab.press("a")
  expect tab.count(css(".call")) == 0
  expect tab.texts(role(:status)) == ["Eleven men on the field. The sheep are watching."]
  wait(8.3s)
  expect tab.texts(role(:status)) == ["One sheep is humming the note you left out."]
  wait(9s)
  expect tab.texts(role(:status)) == ["Ten sheep are humming the notes you left out."]
  expect tab.count(css(".umpire .cap")) == 10 and tab.count(css(".sings-solo")) == 0
  wait(1s)
  expect tab.texts(role(:status)) == ["All out. The umpire conducts the flock."]
  expect tab.count(css("#sheep-10 .sings-solo")) == 1 and droning().size == 11

  tab.press("a")
  expect tab.count(css(".umpire .cap")) == 10 and tab.count(css(".sings-hum")) == 10
}

test "the umpire points his bat after the ball" {
  tab = open_tab("/")
  tab.press("h")
  expect tab.count(css(".bat[style*=' 0deg']")) == 1
  tab.press("a")
  expect tab.count(css(".bat[style*=' 96deg']")) == 1
  expect tab.attribute(css(".arms"), "transform") == "scale(-1 1)"
}

test "a fielder grows ears on his fourth return, and horns on his ninth" {
  tab = open_tab("/")
  tab.set_frame_rate(4)
  tab.click("4 s")
  for returns in 0..=13 {
    tab.press("j")
    expect tab.count(css("#fielder-6 .tuft")) == min(returns, 12)
    expect tab.count(css("#fielder-6 .black-wool")) == Int(returns >= 4)
    expect tab.count(css("#fielder-6 .horn")) == 2 * Int(returns >= 9)
    wait(4.5s)
  }
}

test "the umpire's balls fly too, and each sheep that they find leaves one tuft" {
  tab = open_tab("/")
  tab.set_frame_rate(10)
  tab.click("4 s")
  tab.click("Plays on")
  tab.press("a")
  wait(11s)
  expect tab.count(css(".ball")) == 0
  wait(700ms)
  expect tab.count(css(".ball")) == 1
  wait(3s)
  for at in [5, 7, 8, 9] { expect tab.count(css("#fielder-{at} .tuft")) == 1 }
  expect tab.count(css(".tuft")) == 4
}
