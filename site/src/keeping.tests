import test_tabs { BrowserTab, css, open_blank_tab, open_tab, role, wait }
import ./helpers/links {
  address_of, five_balls, link_to, refused_codes, save_code, saved_code, visitor, visitors_book,
}
import ./helpers/overhearing { FakeSpeaker, droning, knocks }
import ./helpers/playing { Player, book_holds, book_says, fresh_page, knocked_by, record_phrase }
import ./speaker { Speaker }

with test_tabs, Speaker = FakeSpeaker {}

const shared = "/?book={five_balls}"

fn chosen(tab: BrowserTab) -> Text { tab.texts(css("label:has(:checked)")).join(", ") }

fn record_one(tab: BrowserTab, key: Str) {
  for step in ["1", key, "2"] { tab.press(step) }
}

// The keys that a stopped book knocks, from Play until just short of a second later.
fn first_second_of(tab: BrowserTab) -> Text {
  knocked_by(() => {
    tab.press("2")
    wait(900ms)
    tab.press("2")
  })
}

fn expect_five_balls(tab: BrowserTab) {
  expect book_holds(tab) == "5 balls in 2.0 s" and book_says(tab) == "Stopped."
  expect chosen(tab) == "Drizzle, 4 s, Counts sheep"
  expect knocked_by(() => wait(5s)) == "" and droning() == []
  expect tab.count(css(".fielder")) == 11 and tab.count(css(".tuft")) == 0

  player = Player(tab)
  expect knocked_by(() => tab.click("Play")) == "a" and player.next_hears("d", 500)
  expect player.hears_until(1_400) == "gj" and player.next_hears("l", 1_500)
  expect player.next_hears("a", 2_000)
}

test "a reload and a copied link each give back the takes and choices, stopped and silent" {
  set_time_limit(3m)
  tab = fresh_page()
  player = record_phrase(tab)
  for (ms, key) in [(8_100, "1"), (9_500, "l"), (9_800, "1")] { player.press_at(ms, key) }
  tab.click("Drizzle")
  tab.click("Counts sheep")
  expect tab.count(css(".tuft")) == 1

  // This take isn't finished, so it isn't kept.
  tab.press("1")
  tab.press("k")
  tab.click("Copy link")
  expect tab.is_visible("Link copied.")
  copied = tab.copied() else panic("nothing was copied")
  tab.reload()
  expect_five_balls(tab)
  tab.click("Copy link")
  expect tab.copied() == copied and copied.starts_with("http")
  tab.close()
  expect_five_balls(visitor(address_of(copied)))
}

test "a link only replaces the visitor's book once they change its phrase" {
  tab = visitor(shared)
  for key in ["2", "s", "1", "1", "1", "s", "escape"] { tab.press(key) }
  tab.click("20 s")
  tab.reload()
  expect book_holds(tab) == "5 balls in 2.0 s" and chosen(tab) == "Drizzle, 20 s, Counts sheep"
  tab.visit("/")
  expect book_holds(tab) == "1 ball in 1.0 s" and chosen(tab) == "Evensong, 20 s, Plays on"

  tab.visit(shared)
  tab.click("Rub out")
  tab.reload()
  expect book_holds(tab) == "4 balls in 2.0 s" and chosen(tab) == "Drizzle, 4 s, Counts sheep"
  expect tab.address() == "/"
}

test "a link that's broken or beyond the limits gives a notice, and the visitor's own book" {
  code = each(refused_codes() + ["", "%E0%A4%A"])
  tab = visitor("/?book={code}")
  expect tab.is_visible("That link is broken, so this is your own book.")
  expect book_holds(tab) == "1 ball in 1.0 s" and chosen(tab) == "Evensong, 20 s, Plays on"
  tab.press("d")
  expect knocks() == [2] and saved_code(tab) == visitors_book

  record_one(tab, "f")
  tab.reload()
  expect book_holds(tab) == "2 balls in 1.0 s" and tab.count(css(".toast")) == 0
}

test "a first take that ends itself is kept, and so is an emptied book" {
  set_time_limit(120s)
  tab = fresh_page()
  tab.set_frame_rate(5)
  tab.press("1")
  tab.press("a")
  wait(31s)
  tab.reload()
  expect book_holds(tab) == "1 ball in 30.0 s"
  tab.click("Rub out")
  tab.reload()
  expect book_says(tab) == "Empty. Record a phrase." and tab.is_checked("4 s")
}

test "a choice in one tab doesn't undo a take in another" {
  (first, second) = (open_tab("/"), open_tab("/"))
  record_one(first, "a")
  second.click("Drizzle")
  second.click("20 s")
  first.reload()
  expect book_holds(first) == "1 ball in 1.0 s" and chosen(first) == "Drizzle, 20 s, Conducts"
}

test "a take in one tab doesn't undo a choice in another" {
  (first, second) = (open_tab("/"), open_tab("/"))
  first.click("Drizzle")
  record_one(second, "a")
  second.reload()
  expect book_holds(second) == "1 ball in 1.0 s" and chosen(second) == "Drizzle, 8 s, Conducts"
}

test "an older tab saves just its choice, and won't save over a phrase that it hasn't shown" {
  (first, second) = (open_tab("/"), open_tab("/"))
  first.click("20 s")
  for key in ["3", "1", "a", "d", "g", "2"] { first.press(key) }
  second.click("Drizzle")
  expect not second.is_visible(role(:alert))
  first.reload()
  expect book_holds(first) == "3 balls in 1.0 s"
  expect chosen(first) == "Strict time On 3, Drizzle, 20 s, Conducts"

  for key in ["1", "l", "1"] { second.press(key) }
  expect knocked_by(() => wait(2.1s)) == "ll"
  expect second.has_text(role(:alert), "isn't saved, because another tab has changed")
  copied = open_tab(address_of(second.value("Link to this book")), browser: "other")
  expect book_holds(copied) == "1 ball in 1.0 s" and knocked_by(() => copied.press("2")) == "l"

  second.click("Rub out")
  for tab in [first, second] {
    tab.reload()
    expect knocked_by(() => tab.press("2")) == "adg"
  }

  for key in ["1", "k", "1"] { second.press(key) }
  expect not second.is_visible(role(:alert))
  second.reload()
  expect book_holds(second) == "4 balls in 1.0 s"
}

test "a refused phrase stays refused through choices and a full storage, until a reload" {
  (first, second) = (open_tab("/"), open_tab(each("/", "/?book=broken")))
  record_one(first, "a")
  for key in ["s", "d"] { record_one(second, key) }
  second.set_storage_full(true)
  second.click("Drizzle")
  expect second.has_text(css(".slip"), "wouldn't save")
  second.set_storage_full(false)
  second.click("20 s")
  expect second.has_text(css(".slip"), "another tab")

  second.click("Close")
  second.click("Plays on")
  expect not second.is_visible(css(".slip"))
  second.reload()
  expect book_holds(second) == "1 ball in 1.0 s" and chosen(second) == "Drizzle, 20 s, Plays on"
}

test "if the browser won't save, the page says so, plays on and shows the link" {
  tab = visitor(each("/", shared))
  tab.set_storage_full(true)
  for key in ["1", "s", "1"] { tab.press(key) }
  expect tab.has_text(role(:alert), "wouldn't save") and book_says(tab) == "Playing."
  expect knocked_by(() => tab.press_in("Link to this book", "f")) == "f"
  holds = book_holds(tab)
  expect book_holds(open_tab(address_of(tab.value("Link to this book")), browser: "other")) == holds

  // The next change saves what was missed.
  tab.set_storage_full(false)
  tab.click("Noon")
  expect not tab.is_visible("Link to this book")
  tab.reload()
  expect book_holds(tab) == holds
}

test "a change to a link's phrase outlasts a reload, even if it can't be saved" {
  tab = visitor(shared)
  tab.set_storage_full(true)
  record_one(tab, "s")
  tab.reload()
  expect book_holds(tab) == "6 balls in 2.0 s" and saved_code(tab) == visitors_book
}

test "a saved book that can't be read is reported" {
  tab = open_blank_tab()
  save_code(tab, "moth-eaten")
  tab.visit("/")
  expect tab.is_visible("Your saved book couldn't be read.")
  expect book_says(tab) == "Empty. Record a phrase."
}

test "a tab that has emptied the book won't save over a phrase that another has recorded since" {
  (first, second) = (open_tab("/"), open_tab("/"))
  record_one(first, "a")
  first.click("Rub out")
  record_one(second, "l")
  expect not second.is_visible(role(:alert))

  record_one(first, "a")
  expect first.has_text(role(:alert), "isn't saved, because another tab has changed")
  first.reload()
  expect book_holds(first) == "1 ball in 1.0 s" and knocked_by(() => first.press("2")) == "l"
}

test "a link's changed phrase stays in the address until there's room to save it" {
  tab = visitor(link_to(2_000, "a0 d500"))
  tab.set_storage_full(true)
  record_one(tab, "s")
  expect tab.has_text(role(:alert), "wouldn't save")
  expect saved_code(tab) == visitors_book
  elsewhere = open_tab(tab.address(), browser: "other")
  expect book_holds(elsewhere) == "3 balls in 2.0 s" and first_second_of(elsewhere) == "asd"

  tab.set_storage_full(false)
  tab.click("Drizzle")
  expect not tab.is_visible(role(:alert)) and tab.address() == "/"
  tab.reload()
  expect book_holds(tab) == "3 balls in 2.0 s" and first_second_of(tab) == "asd"
  expect tab.is_checked("Drizzle")
}
