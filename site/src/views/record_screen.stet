// Her record, and the earlier debriefs that it leads to.
import icons { Icon }
import ../rules/kept { Kept }
import ../screens { Screen }
import ../session
import ./debrief_screen { Debriefing }
import ./logbook { Logbook }

pub view RecordScreen() {
  <div class="record">
    <header>
      <h2 tabindex="-1" autofocus>"Your record"</h2>
      <Back to={:own_block} label="Back to block {session.block_number}"/>
    </header>
    <section>
      <h3>"Your logbook"</h3>
      if session.log.is_empty() {
        <p class="lead">"Each block that you call gets a line here, which reopens its debrief."</p>
      } else {
        <p class="lead">"Each line has the score that it got when it was called."</p>
        <Logbook entries={session.log}/>
      }
    </section>
    <div><Back to={:own_block} label="Back to your block"/></div>
  </div>
}

pub view EarlierDebrief(walk: Kept) {
  live debrief = walk.debrief()

  <p id="looking-back" class="alert">
    "You're looking back at block {walk.block_number}. Block {session.block_number} is as you left it."
  </p>
  <Debriefing title="Earlier debrief for block {walk.block_number}" walk={walk} debrief={@debrief}>
    view at_top() { <Back to={:record} label="Back to your record"/> }
    view at_end() {
      <Back to={:record} label="Back to the record"/>
      <button on.click={screens.show(:own_block)}>"Back to block {session.block_number}"</button>
    }
  </Debriefing>
}

view Back(to: Screen, label: Str) {
  <button class="primary" on.click={screens.show(to)}>
    <Icon name={icons.arrow_left}/>{label}
  </button>
}
