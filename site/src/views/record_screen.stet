// Her record, and the earlier debriefs that it leads to.
import icons { Icon }
import ../rules/balance { covering_size, doubtful_limit, habit_limit }
import ../rules/kept { Kept }
import ../rules/record { Record, fewest_to_judge, pool_size }
import ../screens { Screen }
import ../session
import ./debrief_screen { Debriefing }
import ./findings { HabitCards }
import ./logbook { Logbook }
import ./sign_off { SignOffCard }
import ./words

pub view RecordScreen() {
  <div class="record">
    <header>
      <h2 tabindex="-1" autofocus>"Your record"</h2>
      <Back to={:own_block} label="Back to block {session.block_number}"/>
    </header>
    <SignOffCard record={session.record}/>
    <PooledHabits record={session.record}/>
    <section>
      <h3>"Your logbook"</h3>
      if session.log.is_empty() {
        <p class="lead">"Each block that you call gets a line here, which reopens its debrief."</p>
      } else {
        <p id="about-logbook" class="lead">
          "Each line has the score that it got when it was called."
          if session.log.any(entry => session.kept_walk(entry.block_number) is none) {
            " A walk that wasn't kept can't be reopened, and counts for nothing above."
          }
        </p>
        <Logbook entries={session.log}/>
      }
    </section>
    <div><Back to={:own_block} label="Back to your block"/></div>
  </div>
}

view PooledHabits(record: Record) {
  live blocks = words.listed(record.walks.map(walk => "{walk.block_number}"))
  live fruit = record.walks.sum(walk => walk.method.fruit_picked)

  <section>
    <h3>"Your habits across blocks"</h3>
    if record.habits is some(habits) {
      <p id="pool" class="lead">"This pools your {@fruit} fruit from blocks {@blocks}."</p>
      <p class="lead">
        "One tray can't show a mild habit, so your latest {pool_size} walks are judged as one. "
        "Each random record pools one random sample from each of their debriefs. "
        "You show a habit if at most {habit_limit} of the records were as lopsided, or if {covering_size} or more fruit leave out a zone, "
        "and it's doubtful if at most {doubtful_limit} were. Small leans add up, and a lean within the slope zones counts, as in a debrief. "
        "Each bar is your picks, and its tick is the zone's share. No block's score changes."
      </p>
      <HabitCards habits={habits} subject={:pool}/>
    } else {
      <p id="pool" class="lead">
        "There are no verdicts until you have {fewest_to_judge} kept walks. "
        if record.walks.is_empty() {
          "You have none yet. A walk is kept as soon as you call it."
        } else {
          "You have only block {@blocks}, so call one more."
        }
      </p>
    }
  </section>
}

pub view EarlierDebrief(walk: Kept) {
  live debrief = walk.debrief()

  <p id="looking-back" class="alert">
    "You're looking back at block {walk.block_number}. Block {session.block_number} is as you left it."
  </p>
  <Debriefing title="Earlier debrief for block {walk.block_number}" walk={walk} debrief={@debrief}>
    view at_top() { <Back to={:record} label="Back to your record"/> }
    view at_end() {
      <Back to={:record} label="Back to the record"/>
      <button on.click={screens.show(:own_block)}>"Back to block {session.block_number}"</button>
    }
  </Debriefing>
}

view Back(to: Screen, label: Str) {
  <button class="primary" on.click={screens.show(to)}>
    <Icon name={icons.arrow_left}/>{label}
  </button>
}
