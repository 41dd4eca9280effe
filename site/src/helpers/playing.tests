// Lets a page test play by the clock, and read the book.
import test_tabs { BrowserTab, css, open_tab, role, wait }
import ./overhearing { knocks }

pub const home_row = ["a", "s", "d", "f", "g", "h", "j", "k", "l", ";", "'"]
pub const strict_time = role(:switch, "Strict time")

// Times are in milliseconds from the first throw.
pub type Player { pub readonly tab: BrowserTab, began: MonotonicTime }

pub fn Player.new(tab: BrowserTab) -> Player { Player { tab, began: Clock.monotonic() } }

pub fn Player.wait_until(self, ms: Int) { wait(@began + Duration.from_ms(ms) - Clock.monotonic()) }

pub fn Player.press_at(self, ms: Int, key: Str) {
  @wait_until(ms)
  @tab.press(key)
}

// The keys of the notes that knock from now until then.
pub fn Player.hears_until(self, ms: Int) -> Text {
  before = knocks().size
  @wait_until(ms)
  keys_of(knocks()[before..])
}

// Whether just these keys knock by then, and all within 30 ms of it.
pub fn Player.next_hears(self, keys: Str, ms: Int) -> Bool {
  @hears_until(ms - 30) == "" and @hears_until(ms + 30) == keys
}

// The keys of the notes that one step knocks.
pub fn knocked_by(step: fn()) -> Text {
  before = knocks().size
  step()
  keys_of(knocks()[before..])
}

pub fn keys_of(places: [Int]) -> Text { places.map(at => home_row[at]).join("") }

pub fn book_says(tab: BrowserTab) -> Text { tab.texts(css(".book [aria-live]")).join("") }

pub fn book_holds(tab: BrowserTab) -> Text { tab.texts(css(".entry span")).join("") }

pub fn fresh_page() -> BrowserTab {
  tab = open_tab("/")
  tab.click("4 s")
  tab
}

// Reads "a0 d500" as each note's key and time.
pub fn notes_in(notes: Str) -> List<(Str, Int)> {
  notes.words()
    .list()
    .map(note => (note[..1], note[1..].to_int() else panic("a note needs a time")))
}

// Records a round of 2 s, and leaves it going round, at its top.
pub fn record_phrase(tab: BrowserTab, notes: Str = "a0 d500 g1000 j1000") -> Player {
  tab.click("Record")
  player = Player(tab)
  for (key, ms) in notes_in(notes) { player.press_at(ms, key) }
  player.press_at(2_000, "1")
  player
}
