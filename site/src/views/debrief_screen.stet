import icons { Icon }
import ../rules/balance { covering_size, doubtful_limit, habit_limit }
import ../rules/block { fruit_count }
import ../rules/debrief { Debrief }
import ../rules/kept { Kept }
import ../rules/log { earlier_score }
import ../screens
import ../session
import ./findings { HabitCards }
import ./logbook { Logbook }
import ./luck_chart { LuckChart }
import ./sign_off { SignOffLine }
import ./verdicts { CallCard, MethodCard, headline }
import ./whole_crop { WholeCrop }

pub view DebriefScreen(walk: Kept, debrief: Debrief) {
  <Debriefing title="Debrief for block {walk.block_number}" walk={walk} debrief={debrief}>
    view at_top() { <NextBlock label="Walk block {walk.block_number + 1}"/> }
    view standing() { <SignOffLine record={session.record}/> }
    view at_end() { <NextBlock label="Walk the next block"/> }
  </Debriefing>
}

// The slots are for the buttons that lead away from it, and for what's true only of her latest
// block.
pub view Debriefing(
  title: Str,
  walk: Kept,
  debrief: Debrief,
  at_top: view(),
  at_end: view(),
  standing: view() = view() {},
) {
  <div class="debrief">
    <header>
      <div>
        <p class="muted">{title}</p>
        <h2 tabindex="-1" autofocus>{headline(debrief.outcome())}</h2>
      </div>
      at_top()
    </header>
    <div class="pair">
      <MethodCard method={debrief.method}/>
      <CallCard debrief={debrief}/>
    </div>
    standing()
    <section>
      <h3>"The whole crop"</h3>
      <p class="lead">
        "Here's what no sampler gets to see: the sugar in all {fruit_count.with_commas()} fruit."
      </p>
      <WholeCrop crop={debrief.crop} walk={walk} samples={debrief.samples}/>
    </section>
    <section>
      <h3>"A thousand other samples"</h3>
      <p class="lead">
        "Each has {walk.picks.size} fruit, drawn by lot from this same crop. "
        "Their averages show how far luck alone can take you."
      </p>
      <LuckChart debrief={debrief}/>
    </section>
    <section>
      <h3>"Habit or bad luck?"</h3>
      <p class="lead">
        "No sample matches the crop exactly, but a tray of {covering_size} or more that leaves out "
        "a zone always shows a habit. Otherwise, yours shows a habit if at most {habit_limit} of the "
        "random samples were as lopsided, and is doubtful if at most {doubtful_limit} were. "
        "Each bar is your picks, and its tick is the zone's share."
      </p>
      <p class="lead">
        "Small leans add up too. A tilt is how much more you favored one end than the other, going by their fair counts: "
        "foot or top, edge or interior, and deep shade or full sun. "
        "If no single lean is a habit, together they are one if at most {habit_limit} of the random samples "
        "tilted as much over all three. "
        "With no other habit, favoring the lower or the upper vines within the slope zones is one "
        "if none of the random samples leaned as far."
      </p>
      <HabitCards habits={debrief.method.habits} subject={:tray(debrief.crop)}/>
    </section>
    <section>
      <h3>"Your logbook"</h3>
      <p class="lead">
        "A call can come off by luck. Over many blocks, it's the method that tells."
      </p>
      if earlier_score(session.log, walk.block_number, debrief) is some(score) {
        <p id="earlier-score" class="lead">
          "You called this block under an earlier rule, and the logbook keeps its score of {score}."
        </p>
      }
      <Logbook entries={session.log} open_block={walk.block_number}/>
    </section>
    <div class="row">at_end()</div>
  </div>
}

view NextBlock(label: Str) {
  fn move_on() {
    session.move_on()
    screens.show(:own_block)
  }

  <button class="primary" on.click={move_on()}>{label}<Icon name={icons.arrow_right}/></button>
}
