// Lets a page test play by the clock, and read the book.
import test_tabs { BrowserTab, css, open_tab, wait }
import ./overhearing { knocks }

pub const home_row = ["a", "s", "d", "f", "g", "h", "j", "k", "l", ";", "'"]

// Times are in milliseconds from the first throw.
pub type Player { pub readonly tab: BrowserTab, began: MonotonicTime }

pub fn Player.new(tab: BrowserTab) -> Player { Player { tab, began: Clock.monotonic() } }

pub fn Player.wait_until(self, ms: Int) { wait(@began + Duration.from_ms(ms) - Clock.monotonic()) }

pub fn Player.press_at(self, ms: Int, key: Str) {
  @wait_until(ms)
  @tab.press(key)
}

// The keys of the notes that knock from now until then.
pub fn Player.hears_until(self, ms: Int) -> Text {
  before = knocks().size
  @wait_until(ms)
  keys_of(knocks()[before..])
}

// Whether just these keys knock by then, and all within 30 ms of it.
pub fn Player.next_hears(self, keys: Str, ms: Int) -> Bool {
  @hears_until(ms - 30) == "" and @hears_until(ms + 30) == keys
}

// The keys of the notes that one step knocks.
pub fn knocked_by(step: fn()) -> Text {
  before = knocks().size
  step()
  keys_of(knocks()[before..])
}

pub fn keys_of(places: [Int]) -> Text { places.map(at => home_row[at]).join("") }

pub fn book_says(tab: BrowserTab) -> Text { tab.texts(css(".book [aria-live]")).join("") }

pub fn book_holds(tab: BrowserTab) -> Text { tab.texts(css(".entry span")).join("") }

pub fn fresh_page() -> BrowserTab {
  tab = open_tab("/")
  tab.click("4 s")
  tab
}

// A at 0, D at 0.5 s, and G and J at 1 s, in a round of 2 s that has just begun.
pub fn record_phrase(tab: BrowserTab) -> Player {
  tab.click("Record")
  player = Player(tab)
  for (ms, key) in [(0, "a"), (500, "d"), (1_000, "g"), (1_000, "j"), (2_000, "1")] {
    player.press_at(ms, key)
  }

  player
}
