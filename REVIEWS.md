# Reviews

## 2027-01-08, of 272ab8b

I drove the built page in Chromium, and logged each knock and drone as it reached the audio thread.
I tried:

- Switching strict time in the middle of a round and of a take, a first take that ends itself, and a
  full book with all 128 balls on one step.
- 75 s of random switches, keys, tunings and hold-ups, a third of it slowed four times. Each ball
  knocked once a round, and at the end of each run the drones matched the sheep.
- Reloads, links, five broken or odd addresses, Back and Forward, a held Enter, and a browser that
  won't save.
- Nineteen sizes of screen, and touch with one finger and with two.

Nothing was tried on a real phone or with a screen reader, or judged by ear.

### Bug: with a finger on the green, a tap on Strict time, Stop or the dog does nothing

- **Input.** On a 375 by 553 touch screen, have a phrase going round, with Strict time off. Put one
  finger on a fielder. Tap Strict time with another, and then lift the first.
- **Right answer.** The switch turns on. TICKET.md says "I can use the switch at any time" and "It
  must work by touch", and the book is there to be played over, which on a phone takes two thumbs.
  README.md gives no such limit, and Record does take that same tap.
- **What it did.** The switch stayed off, and the page said nothing. A brief overlap is enough: the
  tap was also lost when the note's finger lifted 20 ms after the tap began, and when it landed 30 ms
  before the tap ended. Stop, Rub out, Call the dog and Drizzle ignored such a tap too, so the book
  played on. Each of them works when it's tapped alone.

### For the owner to decide

README.md names most of these, and none is counted as a bug.

1. **Should taller phones get the broader green too?** At 390 by 664, tags hide about half or more of
   four waiting sheep, while wide bands of cloth go unused on both sides. It's the blemish that was
   mended at 375 by 553.
2. **Is "over half of a phone's screen" the green, or the whole cloth?** The test measures the cloth,
   border and all. That has 54% at 375 by 553, and 45% at 320 by 454. At 568 by 320 it has 50%, but the
   oval itself has under a quarter.
3. **Should a throw that's just ahead of the top knock twice?** In strict time, record a throw at
   1.98 s in a round of 2.01 s. It knocks as it's played, and again 40 ms later at the top. Being a
   little early for the first beat is just the slip that the switch is meant to hide.
4. **Should a switch double or drop a ball, to the ear?** In case 3's book, switching on mid-round
   plays S at 1.95 s and again 50 ms later. Switching off leaves 3.95 s between one S and the next.
5. **Should a link warn before it replaces a visitor's own book?** Keep a book, open a link that has
   one take, and press Rub out. The plain address now opens empty, and nothing brings the book back.
   The page never says that the phrase on show is a link's. This was accepted with the scorebook.
6. **May one sheep's overtone cancel another's note for a moment?** Under a conducting umpire, the
   low B's octave met the high B out of phase. For about a tenth of a second, that pitch fell to between
   an eighth and a quarter of its strength in the sum of the ears, though both voices sang on. It's the
   beating of pure intervals, and was seen in 1 run of 27.
