# Orchard Sampling Walk

This web page teaches new kiwifruit samplers to pick fairly. An exporter clears a block of vines for
harvest from a small sample. But sugar varies with slope, shade and distance from the edge, and the
quickest fruit to get is low down and near the gate. So you sample a simulated block, and the page
shows you whether your route and your reach gave a fair picture of the crop.

## Take a first walk

You need Stet, and Node 22.15 or later. Run this in the project's folder, and open the address that
it prints:

    stet run --watch

You start on block 1, under row 1, vine 1. One picture is a map of the block, and the other shows
the vine above you, with its fruit at three heights.

1. Click the second fruit from the left in the bottom line, "Easy reach". It reads 5.3.
2. Click the second fruit from the left in the top line, "Up the ladder". It reads 6.8.
3. Press the right arrow key to walk to row 1, vine 2.
4. Click the second fruit from the left in the bottom line. It reads 4.9, and 56 min 40 s are left.
5. Choose **Call it unready**, and then **Make the call**.

The debrief says "The right call, from a sample you couldn't trust." Your sample averages 5.66, and
the crop 5.98, so the block is indeed unready. But your method scores only 15 out of 100. Of 1,000
random samples of three fruit, 423 missed by as much, and just 680 point to the right call. Choose
**Walk block 2**, and try a full tray.

## The rules

### Walking, picking and calling

A block has 8 rows of 12 vines, with 24 fruit on each vine. Each of those 2,304 fruit has one fixed
sugar reading. Every block has its own crop, which is the same for everyone, so a class can compare
walks. You have an hour, and the clock moves only when you act.

- **You walk** by choosing a vine on the map, or one step at a time by the arrow keys. That takes 20
  s a vine and 40 s a row. You can go to any other vine, so long as it leaves you 30 s.
- **You pick** from the vine that you're under, by a click, or by Tab and Enter. A fruit takes 30 s
  within easy reach, 60 s at a stretch and 120 s up the ladder. It's tested at once, and can be
  picked only once. Your tray holds 30, and it's "Time to call" when there's no fruit that you have
  the room and the time to fetch.
- **You call** the block ready or unready, once you have at least one fruit. It's ready if its whole
  crop averages 6.2 °Brix or more. Averages are rounded down, so rounding never takes one across
  6.20.

A call or a refused move takes no time. A pick and a call are final, or you could keep only the
readings that you like.

**Undo** (Ctrl+Z or Cmd+Z) takes back your latest move to a vine, as if you hadn't made it. You get
the time back, and the stop leaves your trail and the debrief's route. Each further press takes back
the move before, as far as your latest pick or the start of the block, where the button is disabled.
It costs no points, passes over refused moves, and works on any saved walk. There's no redo.

The keys for walking and Undo work wherever the focus is, but only while the walk is showing and no
dialog is open. Walking, picking and Undo leave the map and the fruit where they are. In a window of
any size, every screen opens at the top, and every dialog at its title.

### How your method is scored

The debrief shows every fruit's sugar, and sets your picks beside 1,000 random samples of the same
size. It scores your method apart from your call, so neither the sugar nor the call affects the
score.

The crop has four **divisions**, of three **zones** each.

| Division | Its zones |
|-|-|
| Slope | Vines 1 to 3 of each row are the foot, 4 to 8 are mid-slope, and 9 to 12 are the top. |
| Distance from the edge | The outermost ring of vines is the edge, the next is one vine in, and the rest are the interior. |
| Height | On each vine, fruit 1 to 7 are within easy reach, 8 to 16 are at a stretch, and 17 to 24 are up the ladder. |
| Shade | Each fruit is in deep shade, dappled light or full sun. |

A zone's **fair count** is the number of your picks that would match its share of the crop. Nothing
is rounded before it's compared.

A method starts at 100, and passes as **sound** at 80 or more. Each fruit short of 30 costs 2, and
so does each vine short of 15. Each **habit** costs 25 on top of that, and has a card that shows
your counts beside their shares and fair counts. There are three kinds, which hold for any size of
tray.

1. **You're lopsided in a division.** Each division is judged on its own. A sample is as lopsided as
   its furthest zone is from its fair count. That's a habit if at most 10 of the random samples were
   as lopsided. Otherwise, if at most 50 were, it's **doubtful**, and costs 5. A tray of 20 or more
   that leaves a zone empty always shows a habit. Its card names the first empty zone, and says how
   many random samples left it out too. A smaller tray can't pass anyway, and has no rule for empty
   zones.
2. **Your tilts add up,** which the page calls "Your leans together". Slope, edge and shade each
   have two end zones. Take each end's count less its fair count. The **tilt** is the difference
   between those two, without its sign, and you favored the end with the larger. If no division
   shows a habit, and at most 10 of the random samples have as large a total of the three tilts,
   that's a habit. Its card has all nine zones. Height has no tilt, since it affects sugar only
   through shade.
3. **You lean within the slope zones.** Vines 1, 4, 5, 9 and 10 are the **lower** vines of their
   zones, 2 and 6 are **middle**, and 3, 7, 8, 11 and 12 are **upper**. Your **lean** is the
   difference between your lower and upper counts, without its sign. If you show no other habit, and
   none of the random samples leans as far, that's a habit. Its card names the vines that you
   favored. These three levels aren't zones, so leaving one out isn't a habit in itself.

A total tilt or a lean is never doubtful, and has no card unless it's a habit.

### Your record

You can open your record at any time. Looking back changes nothing, and reveals nothing of a block
that you haven't called.

Each call keeps that walk, and adds a line to your **logbook**, which reopens its whole debrief. The
line keeps the score that you got then. A debrief always goes by today's rules, and says so above
the logbook if they give a different score.

Your latest five kept walks are **pooled**, or all of them if you have fewer, whatever their sizes
and scores. The pool adds up their counts and their fair counts, and a zone's share is its fair
count over all the fruit pooled. It's set beside 1,000 random records. The first of those pools each
debrief's first random sample, the second pools the second, and so on.

With two walks or more, the pool is judged for all three kinds of habit, just as one tray is. It
gets no points, and changes no block's score. Its tables have no sugar, which differs from block to
block.

You're **signed off** to sample alone just when five walks are pooled, at least four of them are
sound by today's rules, the latest is sound, and the pool shows no habit. Doubtful doesn't stop you,
and neither sugar nor your calls count. It's worked out afresh after each call, so you can lose it.
The record lists every condition that you haven't met, but too few sound walks is listed only once
two aren't sound.

### Saving

Every move and Undo is saved in the browser. To start again at block 1, clear the site's data.

Tabs share the save, so Undo takes back the latest move from any tab. If a tab hadn't heard that
there's nothing left to take back, it says so. A call covers only the block and the tray that you
were asked about. If another tab has changed either, or has called already, no call is made, and the
page says why. If that tab has only walked, the call goes ahead.

A save from before walks were kept still loads, and keeps the walk whose debrief it was left at. Its
other lines say that they weren't kept, and count for nothing in the pool or the sign-off.

## What is proved, and what is only tested

`stet prove` proves the rules below for every input, and `stet test` tries the rest on examples. The
proofs don't rule out a panic, which is an error that stops an action before it answers.

### These are proved

- **Your readings hold.** A fruit reads the same in every tray of its block, and in the debrief.
  Each average counts each of its fruit once, and prints on its true side of 6.20. Your sample's
  average is that of the readings in your tray.
- **Your moves keep the rules.** No fruit is picked twice, or from a vine that you aren't under.
  Nothing leaves the tray, and nothing changes a call. Each move takes the time that it should, and
  is refused only for a true reason. Your time left is the hour less the moves that still stand, in
  any save. You're never left with no sample and no time, and "Time to call" comes just when it
  should.
- **An Undo leaves no trace.** You can undo any move to a vine that you've just made, and your save
  is then exactly as it was. An Undo takes just the last stop off your trail, and never changes your
  tray, your call, your block, your logbook or a kept walk.
- **A call is judged truly.** A call on a block or a tray that has changed does nothing, and gives
  the true reason. A call is marked right just when it agrees with the crop, and the choice of
  headline agrees with the method and the call.
- **The random samples are left as drawn.** Each has as many different fruit as your tray. It's
  drawn by Stet's `Rng.sample` from a list that has every fruit once.
- **The counts are true.** Each fruit is in the right zone by slope, edge and height. A division's
  verdict comes with its three true counts and fair counts, and a lean with its three true counts,
  and both add up to your sample. The counts of random samples behind each verdict are true. A zone
  that's named as left out is empty, and a tray did favor the end or the vines that it's said to.
- **The score follows the rules.** That covers each verdict, the count of vines and the total,
  whatever the sugar and the call. Nobody passes with a habit, or with an empty zone. With no habit,
  30 fruit from 15 or more vines always pass.
- **A fairer tray isn't judged worse.** Against the same random samples, a tray is never judged
  worse in a division than a more lopsided one, unless it has 20 or more fruit and an empty zone.
  Nobody fails for a total tilt while a tray that tilts as much passes.
- **The logbook agrees with the debrief.** A call adds one line, and keeps that walk, which gives
  the same debrief again. Nothing else adds or changes either. A call that you've just made is never
  put down to an earlier rule.
- **Your record follows the rules.** That covers the pool, its verdicts, the sign-off and the unmet
  conditions, so nobody is signed off whose pool shows a habit. The same picks on the same blocks
  give the same record whatever you called, and five walks would give it with any other sugar too.

### These are only tested

- **The page itself is only tested.** That covers every word, figure, chart, button and key, and the
  code that hands the save to the rules and shows their answers, including which tray a call names.
  Tests read the figures back, and compare them with answers that were worked out separately.
- **Saving is only tested,** along with reloading, two tabs, old saves and looking back. The
  compiler does check that the page saves only through `make`, `make_call`, `undo` and `move_on` in
  session.stet.
- **Growing a crop is only tested.** A checksum of forty blocks would catch a change to any fruit's
  sugar or shade. The page keeps its own copy of the crop, so its tests compare your tray's readings
  with the proved ones after every event.
- **The fairness of the draws is only tested.** On forty blocks, each fruit is drawn about as often,
  sweet fruit isn't favored, and no sample repeats.
- **Some figures are only tested.** They are the percentages, the split of the points lost among the
  debrief's lines, the two counts beside the chart, the nine zones on a tilt's card, the shares,
  fair counts and sugar on a lean's card, the end that a pool favored, and the logbook's totals. So
  are when those two cards show, and noticing a score that did come from an earlier rule.

### These are measured

The rates for picking by lot under Limits come from a quick model of the scoring, run on four
million trays a block, and on a million records for each five blocks. Tests repeat that on 20,000
trays and 5,000 records, and have to agree within three standard errors. They compare the model with
the real scoring on about 50 of each 20,000 trays, half of them failing, and about 15 of each 5,000
records. The rate for one division is tested by exact probabilities on one block, and for empty
zones on forty.

Two hundred kept walks are about as quick as five, since only five are judged and the logbook is in
pages. They added about 1 ms to a move, and 10 to 70 ms to opening the record. That was measured by
hand, and a test only limits the size of the save.

## Limits

The orchard is a teaching model, and its figures aren't field data. Stet's pages are experimental.
This one has been tried only in Chromium, and never on a real phone or with a real screen reader.

**A verdict is evidence, and not certainty.**

- A nearly empty zone has no rule of its own, so one fruit of 30 from the foot can still pass.
- A milder lean can still pass. A tray with 3 lower and 20 upper passes on block 1, and fails on
  block 3.
- The random samples take single fruit, so taking handfuls can count as a habit too.
- If you pick by lot, about one division's verdict in a hundred wrongly finds a habit, and on some
  blocks it's one in seventy.
- On blocks 1 to 12, 4.1% of full trays that are picked by lot fail. That runs from 3.1% on block 8
  to 5.1% on block 1.
- Five such trays in a row miss a sign-off 9.2% of the time, or one time in eleven. That runs from
  one in 13 on blocks 7 to 11, to one in 9 on blocks 3 to 7.

**A save can be lost or edited.**

- A pick or a call is final only once it's saved. If the browser can't save, the page says so and
  carries on, and a reload goes back to the last save, even on a crop that you've seen. A browser
  that's killed can lose its last minute of moves in the same way.
- If two tabs save within a few milliseconds, one tab's move can be lost without warning.
- A tab that's still running the page from before walks were kept drops them when it saves, and your
  sign-off with them, without warning. Reload any that's open.
- If a save can't be read, the page says so, and your next move starts afresh without your record.
  The map moves up once as that warning clears. The old text stays in the browser as
  `notebook.unread`, but the page offers no way back to it.
- A save is only partly checked. Its fruit and vines have to be in the block, and a kept walk has to
  have 1 to 30 different fruit. Block numbers and the logbook are taken on trust, so an edited save
  can show any score or walk, or list a block twice. One at block 2^63 − 1 can't show its debrief.

**The page has some rough edges.**

- If you pick before you notice a slip, its time is gone for good. A stray tap can make that pick,
  as when a second tap on "Back to the orchard" lands on the fruit behind it.
- A vine's tooltip can take a click that was meant for the vine under it.
- On the debrief's map, clicking a fruit's ring opens a neighboring vine for 86 of the 2,304 fruit.
  They're all fruit 17 or 18, on vines 4 to 10.
- On a phone, the clock and your tray don't fit on one screen, and nothing names a fruit's shade.
- The browser's Back button leaves the page, even from your record, though your walk is still saved.
  A reload may put the page back where you had scrolled it.
- High contrast hides the chart's bars, the zones' bars and the colors in the sugar's key.
- Large fonts can clip the zones' tables, which then have to be scrolled sideways.
- Printing a debrief loses the chart's bars, and the vine's picture covers part of the map.

## The code

`stet release` writes the site to site/dist. The source is in site/src, and its comments call the
trainee "she". The files in rules/ have no vars or views, and a division is a `Factor` there.

| For | Look in |
|-|-|
| The block, its zones and levels, and its sugar | rules/block, zones, levels, crop and brix |
| Moves, the clock and refusals | rules/walk |
| The random samples, and counting a tray or a pool | rules/lottery and census |
| Lopsidedness, tilt and lean | rules/balance, tilt and lean, which rules/habits puts together |
| The score, and the debrief's figures | rules/method, debrief and histogram |
| The pool and the sign-off | rules/record |
| The save, and replaying its moves | rules/notebook and moves |
| Undo, the guard on a call, and the proofs about readings | rules/notebook/undo, calls and readings |
| The logbook's lines, and kept walks | rules/log and kept |
| The page's frame, its state, and which screen is open | app, session and screens |
| The walk's screen | views/walk_screen, with block_map, picking, bench and call_buttons |
| The arrow keys, and the frame round the pictures | views/field |
| The debrief | views/debrief_screen, with verdicts, whole_crop and luck_chart |
| The habits' cards | views/findings |
| The record, and "How it works" | views/record_screen, sign_off, logbook and briefing |

Each x.stet has its tests in x.tests, and a view has its styles in x.css. The walks that tests share
are in rules/walks.tests, the page tests' helpers are in helpers.tests, and the quick model is in
rules/method.tests. Tests of where things are on the screen need Chromium.

The page uses Stet's look, icons, dialog, toasts, tooltips, shortcuts and data_table. It leaves out
zoomable, whose arrow keys and double click would clash with walking, so a phone gets step buttons
instead. It leaves out tabs, so that the zones' counts are never hidden from the score or the
sign-off that they explain. It calls the browser's own API only to focus the pictures without
scrolling to them.
