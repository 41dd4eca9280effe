# Reviews

Both bugs below have since been fixed, and the owner has answered the questions. README.md has the rules
and limits that came of them.

## 2027-01-08, of 272ab8b

I drove the built page in Chromium, and logged each knock and drone as it reached the audio thread.
I tried:

- Switching strict time in the middle of a round and of a take, a first take that ends itself, and a
  full book with all 128 balls on one step.
- 75 s of random switches, keys, tunings and hold-ups, a third of it slowed four times. Each ball
  knocked once a round, and at the end of each run the drones matched the sheep.
- Reloads, links, five broken or odd addresses, Back and Forward, a held Enter, and a browser that
  won't save.
- Nineteen sizes of screen, and touch with one finger and with two.

Nothing was tried on a real phone or with a screen reader, or judged by ear.

### Bug: with a finger on the green, a tap on Strict time, Stop or the dog does nothing

- **Input.** On a 375 by 553 touch screen, have a phrase going round, with Strict time off. Put one
  finger on a fielder. Tap Strict time with another, and then lift the first.
- **Right answer.** The switch turns on. TICKET.md says "I can use the switch at any time" and "It
  must work by touch", and the book is there to be played over, which on a phone takes two thumbs.
  README.md gives no such limit, and Record does take that same tap.
- **What it did.** The switch stayed off, and the page said nothing. A brief overlap is enough: the
  tap was also lost when the note's finger lifted 20 ms after the tap began, and when it landed 30 ms
  before the tap ended. Stop, Rub out, Call the dog and Drizzle ignored such a tap too, so the book
  played on. Each of them works when it's tapped alone.

### For the owner to decide

README.md names most of these, and none is counted as a bug.

1. **Should taller phones get the broader green too?** At 390 by 664, tags hide about half or more of
   four waiting sheep, while wide bands of cloth go unused on both sides. It's the blemish that was
   mended at 375 by 553.
2. **Is "over half of a phone's screen" the green, or the whole cloth?** The test measures the cloth,
   border and all. That has 54% at 375 by 553, and 45% at 320 by 454. At 568 by 320 it has 50%, but the
   oval itself has under a quarter.
3. **Should a throw that's just ahead of the top knock twice?** In strict time, record a throw at
   1.98 s in a round of 2.01 s. It knocks as it's played, and again 40 ms later at the top. Being a
   little early for the first beat is just the slip that the switch is meant to hide.
4. **Should a switch double or drop a ball, to the ear?** In case 3's book, switching on mid-round
   plays S at 1.95 s and again 50 ms later. Switching off leaves 3.95 s between one S and the next.
5. **Should a link warn before it replaces a visitor's own book?** Keep a book, open a link that has
   one take, and press Rub out. The plain address now opens empty, and nothing brings the book back.
   The page never says that the phrase on show is a link's. This was accepted with the scorebook.
6. **May one sheep's overtone cancel another's note for a moment?** Under a conducting umpire, the
   low B's octave met the high B out of phase. For about a tenth of a second, that pitch fell to between
   an eighth and a quarter of its strength in the sum of the ears, though both voices sang on. It's the
   beating of pure intervals, and was seen in 1 run of 27.

## 2027-01-08, a second look, of a311c0d

The page hasn't changed since the review above, so its bug and its questions stand. I drove the built
page in Chromium too, and tried what it didn't:

- Where a finger lands, on the tags at eight sizes of screen and on the fielders at three.
- 1,200 random throws and presses of Record, Play, Stop, Rub out, the switch and the dog. After each 60,
  nothing knocked by itself, every key knocked once, and two rounds matched the saved book.
- Nine minutes of a full book, with the umpire playing on and the window changing shape. The page's
  memory didn't grow, and nor did its work.
- Sound at 8, 22.05 and 192 kHz, and with buffers of 40 and 100 ms.
- Two tabs, Back to a book that was left playing, storage that can't even be read, the focus after a
  notice is closed, the accessibility tree, dark mode, large type and two Turkish keys.

Touch was Chromium's emulation. Nothing was tried on a real phone or with a screen reader, or judged
by ear.

### Bug: a finger on one fielder's tag can play his neighbour's note

- **Input.** On a 375 by 553 touch screen, press Record, throw once, and let the flock gather. Touch
  K's tag at (67, 168), which is between its letter and its note, 4 pixels inside its lower edge.
- **Right answer.** K knocks, and his sheep goes, as they do for a mouse at that very pixel. The tag
  names his key and his note, and green.stet says that it's "part of the place to a finger". A test in
  app.tests is named for "each tag can be read and touched".
- **What it did.** H knocked, H's sheep went, and H was written in the book. K's sheep hummed on.
- **How often.** It happened at all eight sizes, in the lower half of a tag that has a neighbour close
  by. At 390 by 664, 28 of 330 touches spread evenly over the tags went wrong, with 7 of the 30 on J's,
  such as (286, 268), which plays G. A few played nothing at all. At 667 by 331, a touch of radius 12
  on the very middle of S's tag, at (309, 130), plays A. All 396 touches on the fielders' own bodies
  were right.

### For the owner to decide

None is counted as a bug.

1. **Should an older tab undo a newer one's work, with no warning?** Open two tabs. In the first, turn
   Strict time on and record a phrase. In the second, which still says "Empty", choose Drizzle. The
   first now reloads with Strict time off. Record in the second, and the first phrase is gone for good.
   README.md says that the later change to the book is kept, but nothing of a choice that wasn't touched.
2. **May one notice hide another, or the fielders?** The notice of a broken link stays until it's
   closed. At 375 by 553, it covers "This browser wouldn't save your book" and the link to copy by
   hand, so that warning can't be read. Three taps on Copy link stack three notices over five of the
   fielders, for up to 3 s.
3. **Should the book fit larger type?** With the browser's type at 24 pixels, the page of marks shrinks
   to nothing at 900 by 700. At 375 by 553, "Rub out" runs into "Copy link".
