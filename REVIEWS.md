# Reviews

Bugs 1, 2, 3 and 5 have since been fixed, and the link of bug 6 now wraps. offensive.txt now has the
removed slurs, and the five words that the first review names. Bugs 4 and 7, and the other gaps,
are still open.

## 9 January 2027, at 1c66cfe

I played the built site in Chromium with real clicks, taps and keys, from 360 by 640 to 1920 by
1080. I didn't try another browser, a real phone or a screen reader.

### Bugs, worst first

**1. Pressing Hint again can start the river over, and lose a word for good.**

- Input: open river 3 at 1280 by 800, and type WOE. Click the middle of Hint three times, without
  moving the pointer. I left over half a second between clicks.
- Right answer: WOE stays, and Spring 2 gets D, DA and DAM, as it does at 390 by 844. A hint gives
  one letter, so asking again is its ordinary use, and it should cost none of the player's words.
- What it did: after the first click, Start over is where Hint was, so the second drains the river.
  Then Hint is back, and the third puts D in Spring 1. Undo now leaves D and D, and WOE is gone.
  README.md says that Undo skips only a pool where you've typed something else, and I typed
  nothing.
- It's the same at 1920 by 1080, and by touch at 844 by 390. In river 11 at 1280 by 800, with TOE
  and TOWEL typed, the second click drains both. In river 15, after four hints, that spot has Take
  back a letter, and in river 5 it has Check. At 390 by 844, Start over is there once a hint
  finishes a river.

**2. On a phone, How to play opens past the rule of the game.** The last ticket's note saw this too.

- Input: tap How to play at 360 by 640, 390 by 664 or 844 by 390.
- Right answer: it opens at its start, which says that two streams make one longer word.
- What it did: it opens scrolled to its end. At 360 by 640 the first words are "it shows.", and the
  title, the rule and TEA + RIP → PIRATE are out of sight above. At 844 by 390, over half of it is.

**3. Enter does nothing after Check, or after a word is spelled from the tray.**

- Input: open river 11, type TOE, click Check and press Enter. Or click T, O and E in the tray and
  press Enter. Or press it as soon as the river opens.
- Right answer: Junction 1 is selected. README.md and How to play say that Enter goes to the next
  pool, and letters, Backspace and the arrows all work without a click on a pool.
- What it did: Spring 2 stays selected, and no button is pressed. TOWEL, typed next, goes nowhere.

**4. After Ctrl+Left, letters don't go where the caret is drawn.**

- Input: in river 1, type PIR, press Ctrl+Left and type ATE.
- Right answer: PIRATE, since the caret is drawn in the first empty tile, and Home doesn't move it.
- What it did: ATEPIR.

### Known gaps, for the owner to decide

README.md names the first four, and the last is a limit of what it calls proved.

- **A friend's long word can refuse a right answer.** Hide STRAIGHTEN, and the tray says to
  rearrange its ten letters, but "SHATTERING isn’t in the word list." So it is with DESCRIPTION and
  PREDICTIONS. Neither player is told that the list is thin past nine letters.
- **The other words show what offensive.txt misses.** Finish 17 May 2028 with SAT, STAIN, ARC and
  CARROT, and SCROTA is listed, though SCROTUM is on that list. VAGINAL, PENILE, PONCY and CRIPPLED
  are accepted and missing from it too. None of those four came up in the atlas or 1,008 days.
- **A crude word can still be spelled out.** Hide ASSERT, and three hints leave ASS in the pool. The
  notes aren't screened either: `?map=U0FMQURTKExBRCBhc3Mp` opens with "missing A S S".
- **Two tabs that save at the same instant lose a change,** even in different rivers: 10 tries of
  20. It took a script to be that quick.
- **One bad value in the saved logbook blanks every river,** finished marks included. The old text
  is kept under `logbook.unread`, but the page doesn't read it back. I had to edit it by hand to see
  this.

### What held

- In 234 muddled atlas, daily, random and friends' rivers, the notes, Check's marks and the hint all
  agreed with a solver that I wrote separately, apart from rule 7's last tie-break, which I didn't
  compare. So did every pool's other words. No check or hint took over 0.4 seconds.
- The makers gave 1,008 daily rivers and 2,000 random ones. None of 5,104 hidden words, the longest
  included, made them panic or stall, though about one in nine won't split.
- In 44 rivers at three sizes, the selected pool and its notes stayed in view, and nothing ran off
  the side. At 360 wide, a sandbar can overlap the edge of the note above it.
- I found nothing in bad links and dates, extra or composed letters, keys in dialogs, Back, or Undo
  with a second tab or under other notices. If storage is full, the page says that it couldn't save.

## 9 January 2027, a second look, at fa77ea8

I played the released site in Chromium, and looked where the review above didn't. No code has
changed since then, so its bugs and gaps still stand. I found three more bugs. None loses progress
or judges a word wrongly. I didn't try another browser, a real phone or a screen reader either.

### Bugs, worst first

**5. After Start over on a phone held sideways, letters go into a pool that can't be seen.**

- Input: open river 5 at 844 by 390, by touch. Tap I in the sea, then Start over, then S and I.
- Right answer: SI is in view in the selected pool. Rule 9 says that the pool is brought into view
  when a letter is entered, and earlier tickets had the dock and a hint's notice kept off it.
- What it did: "The river was drained." covers all of that pool's tiles for ten seconds, and
  entering letters doesn't uncover them. Undo lies where the pool is. The notice covers nine tenths
  of the selected pool in river 2, three quarters in river 13, and half in river 8 at 390 by 664.

**6. If the browser won't copy a link, the notice cuts it off, and can't be closed by touch.**

- Input: deny the page the clipboard. At 390 by 844, open
  `?map=YmlydGhkYXkoRFJZIGhhYml0KEJBVCBISSkp`, which hides BIRTHDAY, and tap Share this river.
- Right answer: the whole link can be read, since the notice is there to give it, and the notice can
  be closed, as it can for an atlas river.
- What it did: the link runs off the right of the screen, and the × is beyond it, so neither can be
  scrolled to. The notice doesn't time out or swipe away, and it's still over the map after choosing
  another river. A Torrent's link is over twice as wide as the screen. At 1280 by 800, the end of
  the link and the × were off the screen too, both for BIRTHDAY and for a Torrent.

**7. With three letters in the tray, the first press of Shuffle does nothing.**

- Input: load river 5, whose tray is I P S, and press Shuffle.
- Right answer: the letters change places. There are five other orders, and none is offensive.
- What it did: I P S again, so the button looks broken. It's so on every load, and the fifth press
  does nothing either. The river of 25 September 2027 does the same.

Bug 4 has a second way in. Type PIR in river 1, press the mouse in the middle of the pool, and let
go to the left of it. Nothing looks selected, but the next letter replaces all three.

### More gaps, for the owner to decide

- **The tray can spell a slur that the project already knows.** Most of those that dictionary.tests
  lists as removed aren't in offensive.txt, and README.md allows that it misses some. 25 September
  2027 opens with A B O, one of them, in the tray. Hide GINGER, and the 132nd press of Shuffle
  spells the N-word.
- **At 400% zoom on a small laptop, the dock covers the map.** At 320 by 200, no scrolling shows any
  of the selected pool in nine of the atlas's rivers, and only a fifth of it in six more. At 320 by
  256 and at 480 by 240, at least half of it can be seen in all sixteen.
- **In high contrast (forced colors), fixed words look like the player's own,** though How to play
  says "Dark words are fixed." With a dark theme, the current river's name in the atlas is black on
  black.
- **Some everyday words aren't accepted,** such as DONUT, RAMEN, QUINOA and FALAFEL, so they can't
  be hidden for a friend.
- **With storage blocked, the warning covers the dock's buttons** until it's dismissed.

### What held

- Rule 7, with its last tie-break. I took hints to the sea in 312 atlas and daily rivers, from
  half-typed and mistyped starts, selecting a random pool each time. All 2,887 agreed with a solver
  that I wrote separately, and none took back a letter that an earlier hint gave.
- In 630 layouts at 320, 360 and 390 wide, with empty pools or wrong words, no letter of a note was
  hidden, though five had an edge clipped. Dark mode is readable.
- Progress came through the back-forward cache, a frozen tab, and storage cleared in another tab.
  With 2,000 saved rivers and the processor slowed four times, a letter took under 0.1 seconds.
- Today's date was right in Thai, Persian, Arabic and Turkish browsers, from UTC−11 to UTC+14. The
  365 days from today have 365 different rivers.
- I found nothing in pasting, Ctrl+Z, composing a word as a phone's keyboard does, quick double
  presses, two Undo notices at once, serving the site from a folder, or the names and descriptions
  that Chromium gives a screen reader.
