# Orchard Sampling Walk

A web page that teaches new kiwifruit samplers to pick fairly. You have an hour of orchard time to
test 30 of a block's 2,304 fruit, and to say whether the crop averages 6.2 °Brix. Sugar varies with
slope, shade and distance from the edge, and the quickest fruit to get is low down and near the gate.

1. **Walk.** Choose a vine on the map, or use the arrow keys. The clock moves only when you act.
2. **Pick.** Choose a fruit, or Tab to it and press Enter. It's tested at once, and it counts.
3. **Call** the block ready or unready.
4. **Read the debrief.** It shows every fruit's sugar, and sets your picks beside 1,000 random
   samples of the same size.

Each block has its own crop, which is the same for everyone, so a class can compare walks. Your walk
and your logbook are saved in the browser. To start again at block 1, clear the site's data.

    stet run --watch    # serves the page, and needs Node 22.15 or later
    stet prove
    stet test
    stet release        # writes the site to site/dist

Stet's pages are experimental, and this one has been tried only in Chromium. The orchard is a
teaching model, and its figures aren't field data.

## An open question

Should an empty zone always be a habit in a nearly full tray too? Today a trainee can take 29 fruit,
none of them from the foot, and pass on some blocks. The rule could reach down to 20, the fewest that
can pass, and still wrong only about one verdict in a hundred. `left_out_of` in
site/src/rules/balance.stet decides it.

## How a method is scored

The crop is divided into three zones in each of four ways: by slope, by distance from the edge, by
height and by shade. A sample is as lopsided as its furthest zone is from that zone's share.

Vines 1 to 3 of each row are the foot, 4 to 8 are mid-slope, and 9 to 12 are the top. The edge is the
outermost ring of vines, and the interior is all that's inside the next ring. On each vine, fruit 1
to 7 are within easy reach, 8 to 16 are at a stretch, and 17 to 24 need the ladder.

A method starts at 100, and passes at 80. Each division costs 25 if at most 10 of the random samples
were as lopsided (a habit), or else 5 if at most 50 were (doubtful). Each fruit short of 30 costs 2,
and so does each vine short of 15.

A full tray with no fruit from some zone always shows a habit in that division, and so fails. Its
card names the first empty zone, and says how many of the random samples left that zone out too.
A tray of 29 or fewer is judged only by how lopsided it is, so it can pass with an empty zone.

A verdict is evidence and not certainty. Someone who picks by lot is wrongly told of a habit in up to
about one verdict in a hundred. The random samples take single fruit, so a lean that comes from
taking handfuls can count as a habit too.

The logbook keeps the score that each block got when it was called. A debrief is always worked out by
today's rules, and says so above the logbook if that gives a different score.

## The rules, and how they're checked

**Each fruit has one fixed value.** A crop's readings are private, and nothing changes them. It's
tested, and not proved, that a block regrows the same, and that the debrief shows the walk's readings.

**A fruit can be picked only once.** This is proved for the trainee's tray and for each random
sample. It's also proved that nothing leaves the tray, that she picks only from the vine that she's
under, that a call is final, and that she's never left with no sample and no time. Saving, reloading
and using two tabs are only tested.

**The method is scored apart from the call.** It's proved that the same picks, compared with the same
random samples, get the same score whatever the sugar and the call were. So is that a method with a
habit never passes, and that 30 fruit from 15 or more vines with no habit always does. Finding a
habit by how lopsided a sample is, and counting the vines, are only tested, the first against exact
probabilities.

**Nobody passes with a full tray that leaves out a zone.** This is proved for all twelve zones, with
any crop and any random samples. It's also proved that the zone that's named as left out is empty,
and that the number that comes with it is the true count of random samples that left it out. Which
zone a fruit is in, the card's words, and how seldom picking by lot is called a habit are only tested.

**A claim of bias shows each zone's count beside its share.** It's proved that every verdict comes
with all three of its zones, with the true number of picks and of fruit in each, and that the counts
add up to the sample. Which zone a fruit is in, and drawing the table, are only tested.

It's also proved that a call is marked right just when it agrees with the crop's average, and that
rounding never moves an average across 6.20, since averages are rounded down. Working out the crop's
average is only tested.

Nothing that the page draws is proved. Page tests read its figures back, and compare them with
answers that were worked out separately.

## The code

site/src/rules has the rules, with no vars or views. site/src/session.stet has the state, which is
the saved list of moves, and site/src/views draws it.

The page uses Stet's look, icons, dialog, toasts, tooltips, shortcuts and data_table. It leaves out
zoomable, whose arrow keys and double click would clash with walking, so a phone gets step buttons
instead. It leaves out tabs, so that the zones' counts are never hidden from the score that they
explain.
