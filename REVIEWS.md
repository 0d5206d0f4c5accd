# Reviews

## 9 January 2027, at 1c66cfe

I played the built site in Chromium with real clicks, taps and keys, from 360 by 640 to 1920 by
1080. I didn't try another browser, a real phone or a screen reader.

### Bugs, worst first

**1. Pressing Hint again can start the river over, and lose a word for good.**

- Input: open river 3 at 1280 by 800, and type WOE. Click the middle of Hint three times, without
  moving the pointer. I left over half a second between clicks.
- Right answer: WOE stays, and Spring 2 gets D, DA and DAM, as it does at 390 by 844. A hint gives
  one letter, so asking again is its ordinary use, and it should cost none of the player's words.
- What it did: after the first click, Start over is where Hint was, so the second drains the river.
  Then Hint is back, and the third puts D in Spring 1. Undo now leaves D and D, and WOE is gone.
  README.md says that Undo skips only a pool where you've typed something else, and I typed
  nothing.
- It's the same at 1920 by 1080, and by touch at 844 by 390. In river 11 at 1280 by 800, with TOE
  and TOWEL typed, the second click drains both. In river 15, after four hints, that spot has Take
  back a letter, and in river 5 it has Check. At 390 by 844, Start over is there once a hint
  finishes a river.

**2. On a phone, How to play opens past the rule of the game.** The last ticket's note saw this too.

- Input: tap How to play at 360 by 640, 390 by 664 or 844 by 390.
- Right answer: it opens at its start, which says that two streams make one longer word.
- What it did: it opens scrolled to its end. At 360 by 640 the first words are "it shows.", and the
  title, the rule and TEA + RIP → PIRATE are out of sight above. At 844 by 390, over half of it is.

**3. Enter does nothing after Check, or after a word is spelled from the tray.**

- Input: open river 11, type TOE, click Check and press Enter. Or click T, O and E in the tray and
  press Enter. Or press it as soon as the river opens.
- Right answer: Junction 1 is selected. README.md and How to play say that Enter goes to the next
  pool, and letters, Backspace and the arrows all work without a click on a pool.
- What it did: Spring 2 stays selected, and no button is pressed. TOWEL, typed next, goes nowhere.

**4. After Ctrl+Left, letters don't go where the caret is drawn.**

- Input: in river 1, type PIR, press Ctrl+Left and type ATE.
- Right answer: PIRATE, since the caret is drawn in the first empty tile, and Home doesn't move it.
- What it did: ATEPIR.

### Known gaps, for the owner to decide

README.md names the first four, and the last is a limit of what it calls proved.

- **A friend's long word can refuse a right answer.** Hide STRAIGHTEN, and the tray says to
  rearrange its ten letters, but "SHATTERING isn’t in the word list." So it is with DESCRIPTION and
  PREDICTIONS. Neither player is told that the list is thin past nine letters.
- **The other words show what offensive.txt misses.** Finish 17 May 2028 with SAT, STAIN, ARC and
  CARROT, and SCROTA is listed, though SCROTUM is on that list. VAGINAL, PENILE, PONCY and CRIPPLED
  are accepted and missing from it too. None of those four came up in the atlas or 1,008 days.
- **A crude word can still be spelled out.** Hide ASSERT, and three hints leave ASS in the pool. The
  notes aren't screened either: `?map=U0FMQURTKExBRCBhc3Mp` opens with "missing A S S".
- **Two tabs that save at the same instant lose a change,** even in different rivers: 10 tries of
  20. It took a script to be that quick.
- **One bad value in the saved logbook blanks every river,** finished marks included. The old text
  is kept under `logbook.unread`, but the page doesn't read it back. I had to edit it by hand to see
  this.

### What held

- In 234 muddled atlas, daily, random and friends' rivers, the notes, Check's marks and the hint all
  agreed with a solver that I wrote separately, apart from rule 7's last tie-break, which I didn't
  compare. So did every pool's other words. No check or hint took over 0.4 seconds.
- The makers gave 1,008 daily rivers and 2,000 random ones. None of 5,104 hidden words, the longest
  included, made them panic or stall, though about one in nine won't split.
- In 44 rivers at three sizes, the selected pool and its notes stayed in view, and nothing ran off
  the side. At 360 wide, a sandbar can overlap the edge of the note above it.
- I found nothing in bad links and dates, extra or composed letters, keys in dialogs, Back, or Undo
  with a second tab or under other notices. If storage is full, the page says that it couldn't save.
