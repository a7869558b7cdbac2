# Orchard Sampling Walk

A web page that teaches new kiwifruit samplers to pick fairly. You have an hour of orchard time to
test 30 of a block's 2,304 fruit, and to say whether the crop averages 6.2 °Brix. Sugar varies with
slope, shade and distance from the edge, and the quickest fruit to get is low down and near the gate.

1. **Walk.** Choose a vine on the map, or use the arrow keys. The clock moves only when you act.
   An arrow is one step, wherever the focus is, so long as the walk is showing and no dialog is open.
   If you go to the wrong vine, **Undo** takes you back, and so does Ctrl+Z or Cmd+Z.
2. **Pick.** Choose a fruit, or Tab to it and press Enter. It's tested at once, and it counts.
   A pick can't be undone.
3. **Call** the block ready or unready. If another tab has changed your tray since you were asked,
   no call is made. The page says so, and you can call again.
4. **Read the debrief.** It shows every fruit's sugar, and sets your picks beside 1,000 random
   samples of the same size.
5. **Open your record** at any time. It says whether you're signed off to sample alone, looks for
   habits across your latest five blocks, and reopens earlier debriefs.

Each block has its own crop, which is the same for everyone, so a class can compare walks. Your walks
and your logbook are saved in the browser. To start again at block 1, clear the site's data.
If the save can't be read, the page says so, and your next move starts afresh.

    stet run --watch    # serves the page, and needs Node 22.15 or later
    stet prove
    stet test
    stet release        # writes the site to site/dist

Stet's pages are experimental, and this one has been tried only in Chromium. The orchard is a
teaching model, and its figures aren't field data.

## Limits

- **A nearly empty zone has no rule of its own.** One tray can't show every habit, so one fruit of 30
  from the foot can still pass.
- **A milder lean within the slope zones can still pass.** It's a habit only if it goes beyond every
  one of the random samples. A tray with 3 lower and 20 upper passes on block 1, and fails on block 3.
- **Some trays that are picked by lot fail.** On blocks 1 to 12, that's 4.1% of full trays, or
  one in 24. It runs from 3.1% on block 8 to 5.1% on block 1.
- **Five full trays that are picked by lot aren't always signed off.** On five blocks in a row out of
  1 to 12, that's 9.2% of the time, or one time in eleven. It runs from one in 13 on blocks 7 to 11,
  to one in 9 on blocks 3 to 7.
- **Walks from before they were kept are gone.** A tab that's still running that older page also
  drops the kept walks when it saves, so reload any that's open.
- **The logbook is only a trainee's own notes.** A save that's edited by hand stays as it is. It can
  show any score or walk, or list a block twice, and one that's set to block 2^63 − 1 can't show its debrief.
  A browser that's killed can also lose its last minute of moves.

The reviews in REVIEWS.md also found these, and the owner has chosen to leave them:

- **A ring can open a neighboring vine.** On the debrief's map, that's so for 86 of the 2,304 fruit.
- **High contrast** hides the chart's bars, the zones' bars and the colors in the sugar's key.
- **Large fonts** can clip the zones' tables, which then have to be scrolled sideways.
- **Printing** a debrief loses the chart's bars, and the vine's picture covers part of the map.
- **A damaged save** costs her whole record, and the page offers no way back to it. The map moves up
  once, when her next move clears the warning.
- **The browser's Back button** leaves the page, even from her record. Her walk is still saved.
- **A vine's tooltip can take a click** that was meant for the vine under it.
- **On a phone,** the clock and her tray don't fit on one screen, and nothing names a fruit's shade.

## Undoing a slip

Undo takes back her latest move, if that was to a vine, as if she hadn't made it. She's where she was
before, the clock has that time back, and the stop is gone from her trail and from the debrief's
route. Each further press takes back the move before, as far as her latest pick or the start of the
block, where the button is disabled. A pick and a call are final, or she could test any fruit for
nothing and keep only the readings that she likes.

- It costs no time and no points, and there's no redo.
- A move that was refused isn't a move. If another tab has moved since, the latest move is that one.
  If that leaves nothing to take back, and this tab hadn't heard, the page says so.
- Ctrl+Z or Cmd+Z does the same while the walk is showing and no dialog is open.
- An Undo is saved, and it works on a walk that was saved before there was an Undo.

## How a method is scored

The crop is divided into three zones in each of four ways: by slope, by distance from the edge, by
height and by shade. A sample is as lopsided as its furthest zone is from that zone's share.

Vines 1 to 3 of each row are the foot, 4 to 8 are mid-slope, and 9 to 12 are the top. The edge is the
outermost ring of vines, and the interior is all that's inside the next ring. On each vine, fruit 1
to 7 are within easy reach, 8 to 16 are at a stretch, and 17 to 24 need the ladder.

A method starts at 100, and passes at 80. Each division costs 25 if at most 10 of the random samples
were as lopsided (a habit), or else 5 if at most 50 were (doubtful). Each fruit short of 30 costs 2,
and so does each vine short of 15.

A tray of 20 or more with no fruit from some zone always shows a habit in that division, and so
fails. Its card names the first empty zone, and says how many of the random samples left that zone
out too. A tray of 19 or fewer is too small to pass, and is judged only by how lopsided it is.

Small leans add up. A division's **tilt** compares its two end zones: foot and top, edge and interior,
or deep shade and full sun. For each end, take the count picked less its exact fair count. The tilt is
the difference between those two, without its sign, and the end with the larger is the one that she
favored. A tray's **total tilt** is the sum of those three tilts. Height isn't in it, since height
affects sugar only through shade.

If no division shows a habit, and at most 10 of the random samples have a total tilt at least as
large as hers, her leans together are a habit. That costs 25, on top of any other points lost, and
gets its own card, with the nine zones' counts and shares. Nothing is rounded before it's compared,
and the rule holds for any size of tray. It has no "doubtful", and never adds to a division's habit.

She can also favor one side of every slope zone. Within their zones, vines 1, 4, 5, 9 and 10 are
**lower**, 2 and 6 are **middle**, and 3, 7, 8, 11 and 12 are **upper**. A tray's **lean** within the
slope zones is the difference between its lower and upper counts, without its sign.

If she shows no other habit, leans together included, and none of the random samples leans at least as
far, that's a habit within the slope zones. It costs 25, on top of any other points lost, for any size
of tray, and has no "doubtful". Its card names the vines that she favored, and shows the three counts
beside their shares and fair counts. Without the habit there's no card. These three aren't zones, so
leaving one out isn't a habit in itself.

A verdict is evidence and not certainty. Someone who picks by lot is wrongly told of a habit in about
one division's verdict in a hundred, and on some blocks in one in seventy. The random samples take
single fruit, so a lean that comes from taking handfuls can count as a habit too.

The logbook keeps the score that each block got when it was called. A debrief is always worked out by
today's rules, and says so above the logbook if that gives a different score.

## Her record

She can open and leave her record at any time. Looking back changes no walk, clock or logbook, and
reveals nothing of a block that she hasn't called.

**Earlier debriefs.** A walk is kept from the moment that it's called, and its line in the logbook
reopens its whole debrief, by today's rules. A save from before walks were kept still loads, and keeps
the walk whose debrief it was left at. Its other lines say that they weren't kept, and count for
nothing below.

**Habits across blocks.** Her latest five kept walks are pooled, or all of them if she has fewer,
whatever their sizes and scores. With fewer than two there are no verdicts.

- A zone's pooled count is the sum of her counts, and its fair count is the sum of each walk's exact
  fair count. Its share is that fair count over all the fruit pooled.
- There are 1,000 random records. The first pools the first random sample of each of those debriefs,
  the second pools the second, and so on.
- The pool is judged against them just as one tray is: in each division, for an empty zone in 20 or
  more fruit, for leans together, and for a lean within the slope zones. It gets no points, and changes
  no block's score. Its tables have no sugar, which differs from block to block.

**She's signed off** just when five walks are pooled, at least four of them are sound by today's
rules, the latest is sound, and the pool shows no habit. Doubtful doesn't stop her, and neither sugar
nor her calls count. It's worked out afresh after each call, so she can lose it.

The record lists every condition that she hasn't met. With fewer than five walks, having too few
sound ones is a reason of its own only once two aren't sound. Until then, she only needs more walks.

## The rules, and how they're checked

Each rule says which part of it is proved, and which is only tested. These gaps apply to them all:

- **The page itself is only tested.** That covers every word, figure, chart, button and key, and the
  code that hands the save to the rules and shows their answers. Page tests read the figures back,
  and compare them with answers that were worked out separately.
- **Saving, reloading and using two tabs are only tested.** The compiler does check that the page
  saves only through `make`, `make_call`, `undo` and `move_on` in site/src/session.stet.
- **A pick or a call is final only once it's saved.** If the browser can't save, the page says so and
  carries on, and a reload goes back to the last save. If two tabs save within a few milliseconds,
  one tab's move can be lost without warning.
- **A save is only partly checked as it's read.** Its fruit and vines have to be in the block, and a
  kept walk has to have 1 to 30 different fruit. Block numbers and the logbook are taken on trust.
- **The proofs don't rule out a panic,** which is an error that stops an action before it answers.

### On the walk

**Each fruit has one fixed value.**

- Proved: a fruit has the same reading in every tray of its block, and in the crop that the debrief
  reveals. The debrief's average for her sample is the average of the readings in her tray.
- Only tested: growing a crop, with each fruit's sugar and shade. A checksum of forty blocks would
  catch a later version that changed them. The page keeps its own copy of the crop, so page tests
  compare her tray's readings with the proved ones after every event.

**A fruit can be picked only once.**

- Proved: no fruit is in her tray twice, or in a random sample twice. She picks only from the vine
  that she's under, nothing leaves the tray, and a call is final.

**Her time left is the hour, less the cost of the moves that still stand.**

- Proved: this holds for any save, and so after any Undo. Walking takes 20 s a vine and 40 s a row,
  and a pick takes 30, 60 or 120 s by its height. A call or a refused move takes no time.
- Proved: a move is refused only for a true reason. Until she calls, she can walk to any other vine
  that leaves her 30 s, and she's never left with no sample and no time.
- Proved: it's "Time to call" just when there's no fruit that she has the room and the time to fetch.

**A slip that she undid leaves no trace.**

- Proved: she can undo any move to a vine that she has just made. Her save is then exactly as it was
  before the slip, so her debrief and her record are the same too.
- Proved: an Undo takes just the last stop off her trail. It never changes her tray, her call, her
  block, her logbook or a kept walk.

**A call covers only the tray that she saw.**

- Proved: every call names a block and a tray. If those are no longer the saved ones, nothing
  changes, and the reason given is that the tray changed or the block has been called already. If
  they are, it's a call like any other, even if she has walked on in another tab.
- Only tested: that the tray which the page names is the one that it asked her about.

### In the debrief

**The method is scored apart from the call.**

- Proved: the same picks in the same block meet the same random samples and get the same score,
  whatever the sugar and the call were.

**The score follows "How a method is scored".**

- Proved: the counts of random samples that were as lopsided, tilted as much or leaned as far, each
  verdict, the end of a division that she favored, the count of vines and the total score.
- Proved, for any size of tray, any crop and any random samples: nobody passes with a habit, whether
  it's in one division, in her leans together or within the slope zones. Nobody passes who leaves out
  any of the twelve zones. With no habit, 30 fruit from 15 or more vines always pass.
- Proved: a lean within the slope zones costs nothing if she shows another habit, or if even one
  random sample leans as far. Her score is then what the other rules give.
- Proved, against the same random samples: in a division, a tray is never judged worse than a more
  lopsided one, unless it has 20 or more fruit and leaves out a zone. Nobody fails for her leans
  together while a tray that tilts as much passes.
- Only tested: how the points lost are split among the debrief's lines, and that the cards for leans
  together and within the slope zones each show just when their 25 points are taken.

**A claim of bias shows each zone's count beside its share.**

- Proved: a division's verdict comes with all three of its zones, each with its true count of picks
  and its exact fair count, and the counts add up to her sample. Each fruit is in the right zone by
  slope, edge and height.
- Proved: a zone that's named as left out is empty, and comes with the true count of the random
  samples that left it out too.
- Proved: a lean within the slope zones comes with her true lower, middle and upper counts, which add
  up to her sample. The vines that she's said to favor are those of the larger of lower and upper.
- Only tested: turning counts into percentages, the nine zones on the card for leans together, and the
  shares, fair counts and sugar on the card for a lean within the slope zones.

**Every fruit has the same chance in a random sample.**

- Proved: each of the 1,000 samples has as many fruit as her tray. It's drawn by Stet's `Rng.sample`
  from a list that has every fruit once, and isn't altered afterward.
- Only tested: that those draws are fair. On forty blocks, each fruit is drawn about as often, sweet
  fruit isn't favored, and no sample repeats.

**The call is judged by the whole crop.**

- Proved: a call is marked right just when it agrees with the crop's average. The averages of the
  crop, of a zone and of a sample count each of their fruit once. They're rounded down, so rounding
  never moves one across 6.20. The choice of headline agrees with the method and the call.
- Only tested: the chart, and the two counts of random samples beside it.

### In her record

**The logbook agrees with the debrief.**

- Proved: a call adds one line, with its debrief's score and whether the call was right. Nothing else
  adds a line or changes one. A call that she has just made is never put down to an earlier rule.
- Only tested: the logbook's totals, and noticing a score that did come from an earlier rule.

**A walk is kept from the moment that it's called.**

- Proved: a call keeps that walk, with its block, route, picks and call. Nothing else keeps a walk or
  changes one. Its debrief is the one that she'd get if she made that call today.
- Only tested: that old saves load, that a line opens its own walk, and that looking back saves
  nothing and shows only kept walks.

**The pool is judged as one tray is.**

- Proved: it pools her latest five kept walks, by adding up their debriefs' counts and exact fair
  counts. The first random record pools each debrief's first random sample, and so on.
- Proved: there are verdicts just when she has two walks or more, and they follow a tray's rules.
- Only tested: which end of a division a pool is said to favor.

**Nobody is signed off whose pooled walks show a habit.**

- Proved: she's signed off just when the four conditions under "Her record" hold, and the right ones
  are listed as unmet. The same picks on the same blocks give the same record, whatever she called.
  Five walks would give the same record with any other sugar too.
- Proved: nobody is signed off whose pool leans further within the slope zones than every random record.

### On the screen

These are only tested, and those about where things are need Chromium.

- **An arrow key walks her one step at most, and only while the walk is showing.**
- **Every screen opens at the top, and every dialog at its title,** in a window of any size. On a
  reload, the browser may put the page back where she had scrolled it.
- **Walking, picking and Undo leave the map and the fruit where they are.**

### What's measured, and not proved

**How often fair picking is marked down.** The figures under Limits come from a quick model of the
scoring, run on four million trays a block, and on a million records for each five blocks. Tests
repeat that on 20,000 trays and 5,000 records, and have to agree within three standard errors. They
compare the model with the real scoring on about 50 of each 20,000 trays, half of them failing, and
about 15 of each 5,000 records. How seldom one division wrongly shows a habit is tested by exact
probabilities on one block, and for empty zones on forty.

**Two hundred kept walks are about as quick as five.** Only the latest five are judged, and the
logbook is in pages. In Chromium, 200 walks added about 1 ms to a move and 10 to 70 ms to opening the
record. That was measured by hand, and a test only limits the size of the save.

## The code

site/src/rules has the rules, with no vars or views. site/src/session.stet has the state, which is
the saved moves and kept walks, site/src/screens.stet says which screen is open, and site/src/views
draws it.

The page uses Stet's look, icons, dialog, toasts, tooltips, shortcuts and data_table. It leaves out
zoomable, whose arrow keys and double click would clash with walking, so a phone gets step buttons
instead. It leaves out tabs, so that the zones' counts are never hidden from the score or the
sign-off that they explain. It calls the browser's own API for one thing, which is to focus the
pictures without scrolling to them.
