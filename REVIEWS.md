# Reviews

## 2027-01-08, of commit 6ac17f8

I found three bugs, all in where things are on the screen. I found no wrong reading, clock, score or
sign-off, and no fault in Undo.

**What I tried,** on the built site in Chromium, with a mouse, keys and emulated touch, at widths from
320 to 1920 px:

- 36 random walks of 1, 19, 20 or 30 fruit on blocks 1 to 6, with slips, Undos and reloads among the
  picks. The clock, readings, averages, zones' counts and shares, verdicts, scores, pools and
  sign-offs all matched a separate model of README.md, given the page's crops and random samples.
- Undo by a held key, with Caps Lock, on a Russian layout, under both dialogs, in the debrief, on a
  save with refused moves, and 178 times in a row with 200 kept walks.
- Double clicks on the buttons that change the screen, a held Enter on a call, and a second tab that
  undoes, calls or goes on while the first has a dialog open.
- Storage that's full or cleared, and a save that's cut short.

### Bugs, worst first

1. **"How it works" opens at its end, past the instructions.**
   - Input: in a window of 390 × 664, choose "How it works".
   - Right: it opens at its title and the steps Walk, Pick and Call. That's the only place where the
     page explains Undo, and says that a pick can't be undone.
   - Seen: it opens in the middle of a sentence on scoring, with the title 526 px above the screen
     and all three steps out of sight. Laptops have it too: the title is hidden at 1280 × 720, and
     the start of "Walk" as well at 1366 × 650. It's right at 1920 × 950.
2. **On a phone, a first visit opens below the task and the clock.**
   - Input: with no save, open the page at 390 × 664 or 360 × 640.
   - Right: it opens at the top, as it does after "Walk block 2". A newcomer has to be told what to
     do, and that she has an hour, before she makes a pick that's final.
   - Seen: it has scrolled itself down about 185 px, to the map and the fruit. The title, "How it
     works", "Is block 1 ready to harvest?", "Test 30 of its 2,304 kiwifruit…" and the clock are all
     off the screen. At 390 × 844, the bar with "How it works" still is.
3. **On a tablet, the map jumps under her finger.**
   - Input: at 768 × 1024 with touch and no save, tap row 4, vine 5, and tap the same spot 0.7 s later.
   - Right: the map stays still, so she's at row 4, vine 5, and the second tap does nothing.
   - Seen: the map drops 23 px after the first tap, and the second takes her to row 6, vine 4, which
     costs 1 min 40 s. Undo gets that back. The map also jumps at 1180 × 820, and on a phone on its
     side (844 × 390). A quick double tap is harmless.

### For the owner to decide

- **Should Undo stop at a pick?** README.md asks this too. She slips to row 8, vine 12, and picks
  fruit 1 before she notices. She has 51 min 10 s, and Undo is disabled, so the slip's 8 min 20 s are
  gone for good. A stray tap does the same: at 390 × 664, a second tap on "Back to the orchard",
  0.7 s after the first, picked the fruit behind it. But undoing a pick would let her drop a reading.
- **Should the clock and her tray be in sight on a phone?** At 390 × 664, the clock is about 600 px
  above the low fruit, and "Latest fruit" is about 350 px below it. No one screen has the clock and
  the tray, so she scrolls to and fro, or picks without seeing the time run out.
- **Should one damaged save cost her whole record?** With its last five characters cut off, the page
  warns her, and her next move starts block 1 with no logbook or kept walks. The old text stays in
  the browser as `notebook.unread`, but the page offers no way back to it.
- **Is it acceptable that a pick or a call isn't final when it isn't saved?** With storage full, the
  page warns her, and still shows the debrief. A reload then put her back in mid-walk, on a crop
  that she had seen. When two tabs picked in the same millisecond, one pick was lost without a word,
  in 10 tries of 10, though one person can hardly do that.
- **Should a vine's tooltip take a click?** Rest the mouse on row 6, vine 5, and move it briskly to
  row 5, vine 5. The tooltip covers that vine, and the first click does nothing.

README.md's limits on nearly empty zones, fair trays that fail and saves edited by hand are the
owner's own answers, so I haven't asked again. I didn't try a tab that's running the older page.

## 2027-01-08, a second look, of commit 62a62a9

The code is the same as in the review above, so its three bugs stand. I found three more, all small,
and no wrong figure. What matters most is the first question for the owner: a steady habit that's
called bad luck, and signed off.

**What I tried,** on the released site in Chromium, where the review above didn't look:

- Four ways of picking that give every zone fruit, each on blocks 1 to 40, to see whether a biased
  route can pass. Five of those walks were clicked through, and the rest were loaded as saves.
- Which vine is under each of the debrief's 2,304 dots, and under the crowns of two rows of the map.
- Where the keys go after each dialog and screen, keys with modifiers, tooltips as she moves, a long
  press, and the names that a screen reader is given.
- A logbook of 61 lines, sorted by each column. Dark mode, high contrast, large fonts and printing.
- A tab running the older page, and its save. A tab that's frozen, or brought back by Back, after
  another has moved on. Storage that's blocked, or full and then freed, and a killed browser.

### Bugs, worst first

1. **The arrow keys stop walking once she has read "How it works".**
   - Input: with no save, choose "How it works", then "Back to the orchard", and press the right arrow.
   - Right: she's at row 1, vine 2, with 59 min 40 s. The map and README.md both say to use the arrow
     keys, and they do work after "Back to block 1" on her record.
   - Seen: nothing happens, and nothing says why, until she clicks or tabs into the pictures. It's the
     same after "Keep picking", or a click on her tray. Ctrl+Z still works in all three cases.
2. **In the debrief, clicking one of her ringed fruit can open another vine.**
   - Input: with no save, walk to row 3, vine 6, pick fruit 18, walk to row 1, vine 1, and call. Click
     or tap the middle of the one ring on the whole crop's map.
   - Right: "Under row 3, vine 6", with her 5.6 ringed, since that's where the fruit hung.
   - Seen: "Under row 4, vine 5", with nothing ringed, though the map's frame now has her ring inside
     it. At 1366 × 768, 86 of the 2,304 dots open the wrong vine, all of them fruit 17 or 18 on vines
     4 to 10. About two full trays in three that are picked by lot would have one.
3. **In high contrast, the chart of the random samples is empty.**
   - Input: turn on forced colors, as Windows' contrast themes do (I emulated it), and make any call.
   - Right: "A thousand other samples" shows its bars, since that's the comparison that SPEC.md asks for.
   - Seen: only the axis and the three marker lines. The zones' bars and ticks are gone too, under
     "Each bar is your picks", and so are the colors in the sugar's key. The figures are still there.

### For the owner to decide

- **Should a habit within the zones be called bad luck, and signed off?** She picks only from vines
  1, 4 and 9, the lowest of each slope zone, and never goes past row 5. The page follows README.md's
  rules here, so mending it takes a new rule or a new line under Limits.
  - Input: on every block, take 2, 1, 2, 1 and 2 fruit from vine 1 of rows 1 to 5. Take 2, 2, 2, 4
    and 2 from vine 4 of rows 5 to 1, and then 1, 4, 2, 2 and 1 from vine 9 of rows 1 to 5. Begin
    with fruit 1, and count on seven each time, round the 24: 1, 8, 15, 22, 5 and so on. Call as the
    tray says.
  - Seen: she scores 100 on each of blocks 1 to 5, and is signed off. On blocks 1 to 40, all 40 walks
    are sound, and all 40 miss toward the foot's sugar, by 0.22 °Brix on average. She makes 13 wrong
    calls, where picking by lot makes about 3, and each is headed "A sound sample, and bad luck."
    With the fruit on those vines chosen by lot, she made 15.
- **Is it acceptable that one move in an old tab takes away her sign-off?** README.md names this gap.
  With five kept walks and a sign-off, I walked one vine in a tab running commit 7c64341. All five
  lines became "Not kept", and she wasn't signed off. Neither tab warned her.
- **Is it acceptable that a crash reopens a block?** README.md names this one too. I killed Chromium
  10 s after a call. She came back in mid-walk, without her last pick, on a crop that she had seen.
- **Should a phone say which fruit is in shade?** She's scored on deep shade, dappled and full sun, but
  on the walk only a tooltip names them. Neither a tap nor a long press shows it, and there's no key.
- **Should the browser's Back button leave the page from her record?** It does, though the record looks
  like a page of its own. Her walk is still saved.
- **Should a debrief print?** On A4, with backgrounds off as they are by default, the chart has no
  bars, and the vine's picture covers the first rows of the whole crop's map.
- **Should the zones' tables fit with a large font?** At 1280 px with the browser's font at 24 px, the
  shares are clipped, and she has to scroll each table sideways for the fair counts.

Not tried: a real phone, a real screen reader, or another browser.
