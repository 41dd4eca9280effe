// Lets a test write the code of a book, whether it's valid or not, and open one.
import codec { base64_url_safe }
import crc
import test_tabs { BrowserTab, open_blank_tab }
import ../keepsake { Keepsake }
import ../phrase { Ball, Length, Phrase }
import ../session { Choices }
import ./playing { home_row, notes_in }

// A book with takes such as "a0 d500", which is A at the top and D 500 ms after it. Its flock has
// the least patience, as a fresh_page's does.
pub fn code_of(
  length_ms: Length,
  takes: [Text],
  choices: Choices = Choices { patience: :peckish },
) -> Text {
  var balls = List<Ball>()
  for notes in takes {
    for i, (key, ms) in notes_in(notes) {
      at = home_row.find(key) else panic("that key plays no note")
      balls.push(Ball { ms, at, begins_take: i == 0 })
    }
  }

  Keepsake { phrase: Phrase(length_ms, balls), choices }.code()
}

// The address of a book with one take.
pub fn link_to(length_ms: Length, notes: Str) -> Text { "/?book={code_of(length_ms, [notes])}" }

// The part of a whole link that a test's tab can visit.
pub fn address_of(url: Str) -> Text { "/?" + (url.cut('?').1 else panic("no query")) }

// The takes "a0 d500 g1000 j1000" and "l1500" in a round of 2 s, with Drizzle, 4 s and Counts
// sheep. The code was worked out apart from keepsake.stet, and people's links rely on it.
pub const five_balls = "AQEAAQfQAAABAfQEA-gIA-gMBdwRWVjWYw"

// A code from raw bytes, with a true checksum whatever else is wrong with it. A ball's mark is
// twice its place, and one more if it begins a take.
pub fn forged(length_ms: u16, balls: [(u16, u8)], start: [u8] = [1, 0, 0, 0]) -> Text {
  var bytes: List<u8> = start
  bytes.put_be16(length_ms)
  for (ms, mark) in balls {
    bytes.put_be16(ms)
    bytes.push(mark)
  }

  bytes.put_be32(crc.crc32(0, bytes))
  codec.base64_with(bytes, base64_url_safe)
}

// One is cut short, one has 129 balls, one has a twelfth place, and one has a round of 31 s.
pub fn refused_codes() -> List<Text> {
  [
    five_balls[..five_balls.size - 1],
    forged(2_000, List.filled(129, (u16(0), u8(1)))),
    forged(2_000, [(0, 1), (500, 22)]),
    forged(31_000, [(0, 1)]),
  ]
}

// People's saved books rely on this, so it isn't taken from keeping.stet.
const storage_key = "scorebook"

pub fn saved_code(tab: BrowserTab) -> Text? { tab.stored(:local, storage_key) }

pub fn save_code(tab: BrowserTab, code: Str) { tab.store(:local, storage_key, code) }

pub const visitors_book = code_of(1_000, ["k0"], choices: Choices {
  tuning: :evensong,
  patience: :saintly,
  habit: :plays_on,
})

// A browser that has a book of its own.
pub fn visitor(address: Str) -> BrowserTab {
  tab = open_blank_tab(browser: "visitor")
  save_code(tab, visitors_book)
  tab.visit(address)
  tab
}
