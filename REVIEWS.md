# Reviews

## 2027-01-08, of commit 6ac17f8

I found three bugs, all in where things are on the screen. I found no wrong reading, clock, score or
sign-off, and no fault in Undo.

**What I tried,** on the built site in Chromium, with a mouse, keys and emulated touch, at widths from
320 to 1920 px:

- 36 random walks of 1, 19, 20 or 30 fruit on blocks 1 to 6, with slips, Undos and reloads among the
  picks. The clock, readings, averages, zones' counts and shares, verdicts, scores, pools and
  sign-offs all matched a separate model of README.md, given the page's crops and random samples.
- Undo by a held key, with Caps Lock, on a Russian layout, under both dialogs, in the debrief, on a
  save with refused moves, and 178 times in a row with 200 kept walks.
- Double clicks on the buttons that change the screen, a held Enter on a call, and a second tab that
  undoes, calls or goes on while the first has a dialog open.
- Storage that's full or cleared, and a save that's cut short.

### Bugs, worst first

1. **"How it works" opens at its end, past the instructions.**
   - Input: in a window of 390 × 664, choose "How it works".
   - Right: it opens at its title and the steps Walk, Pick and Call. That's the only place where the
     page explains Undo, and says that a pick can't be undone.
   - Seen: it opens in the middle of a sentence on scoring, with the title 526 px above the screen
     and all three steps out of sight. Laptops have it too: the title is hidden at 1280 × 720, and
     the start of "Walk" as well at 1366 × 650. It's right at 1920 × 950.
2. **On a phone, a first visit opens below the task and the clock.**
   - Input: with no save, open the page at 390 × 664 or 360 × 640.
   - Right: it opens at the top, as it does after "Walk block 2". A newcomer has to be told what to
     do, and that she has an hour, before she makes a pick that's final.
   - Seen: it has scrolled itself down about 185 px, to the map and the fruit. The title, "How it
     works", "Is block 1 ready to harvest?", "Test 30 of its 2,304 kiwifruit…" and the clock are all
     off the screen. At 390 × 844, the bar with "How it works" still is.
3. **On a tablet, the map jumps under her finger.**
   - Input: at 768 × 1024 with touch and no save, tap row 4, vine 5, and tap the same spot 0.7 s later.
   - Right: the map stays still, so she's at row 4, vine 5, and the second tap does nothing.
   - Seen: the map drops 23 px after the first tap, and the second takes her to row 6, vine 4, which
     costs 1 min 40 s. Undo gets that back. The map also jumps at 1180 × 820, and on a phone on its
     side (844 × 390). A quick double tap is harmless.

### For the owner to decide

- **Should Undo stop at a pick?** README.md asks this too. She slips to row 8, vine 12, and picks
  fruit 1 before she notices. She has 51 min 10 s, and Undo is disabled, so the slip's 8 min 20 s are
  gone for good. A stray tap does the same: at 390 × 664, a second tap on "Back to the orchard",
  0.7 s after the first, picked the fruit behind it. But undoing a pick would let her drop a reading.
- **Should the clock and her tray be in sight on a phone?** At 390 × 664, the clock is about 600 px
  above the low fruit, and "Latest fruit" is about 350 px below it. No one screen has the clock and
  the tray, so she scrolls to and fro, or picks without seeing the time run out.
- **Should one damaged save cost her whole record?** With its last five characters cut off, the page
  warns her, and her next move starts block 1 with no logbook or kept walks. The old text stays in
  the browser as `notebook.unread`, but the page offers no way back to it.
- **Is it acceptable that a pick or a call isn't final when it isn't saved?** With storage full, the
  page warns her, and still shows the debrief. A reload then put her back in mid-walk, on a crop
  that she had seen. When two tabs picked in the same millisecond, one pick was lost without a word,
  in 10 tries of 10, though one person can hardly do that.
- **Should a vine's tooltip take a click?** Rest the mouse on row 6, vine 5, and move it briskly to
  row 5, vine 5. The tooltip covers that vine, and the first click does nothing.

README.md's limits on nearly empty zones, fair trays that fail and saves edited by hand are the
owner's own answers, so I haven't asked again. I didn't try a tab that's running the older page.
