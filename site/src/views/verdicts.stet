// The top of the debrief, where the method and the call are judged side by side.
import ../rules/debrief { Debrief, Outcome, call_for }
import ../rules/method { Method, enough_vines, full_marks, pass_mark }
import ../rules/walk { tray_size }

pub table headline(outcome: Outcome) -> Str {
  :earned         => "A sound sample, and the right call."
  :unlucky        => "A sound sample, and bad luck."
  :lucky          => "The right call, from a sample you couldn't trust."
  :misled         => "Your sample led you astray."
  :lucky_guess    => "The right call, but against your own sample."
  :ignored_sample => "Your sample had the answer, and you called against it."
}

pub view MethodCard(method: Method) {
  <section id="method" class="panel" class.good={method.is_sound()}>
    <h3>"Your method"</h3>
    <p class="big-figure">
      "{method.score()}"
      <small>
        " out of {full_marks}, {if method.is_sound() { "sound" } else { "not yet sound" }}"
      </small>
    </p>
    <dl>
      <Line name="Balance of the zones, counted below" figure={deduction(method.off_for_zones())}/>
      <Line
        name="{method.fruit_picked} of {tray_size} fruit"
        figure={deduction(method.off_for_size())}
      />
      <Line
        name="{method.vines_picked.with_noun("vine", "vines")}, where {enough_vines} is enough"
        figure={deduction(method.off_for_spread())}
      />
    </dl>
    <p class="muted">
      "{pass_mark} is a pass. Neither the sugar nor your call affects this score."
    </p>
  </section>
}

fn deduction(points: Int) -> Text {
  if points == 0 { "nothing off" } else { "−{points}" }
}

pub view CallCard(debrief: Debrief) {
  <section id="call" class="panel" class.good={debrief.is_call_right()}>
    <h3>"Your call"</h3>
    <p class="big-figure">
      if debrief.is_call_right() { "Right" } else { "Wrong" }
      <small>
        " You said {debrief.call.name}, and it was {call_for(debrief.crop_average).name}"
      </small>
    </p>
    <dl>
      <Line name="Your sample" figure="{debrief.own_average.text()} °Brix"/>
      <Line name="The whole crop" figure="{debrief.crop_average.text()} °Brix"/>
      <Line name="The harvest mark" figure="6.20 °Brix"/>
    </dl>
    <p class="muted">{consequence(debrief)}</p>
  </section>
}

fn consequence(debrief: Debrief) -> Text {
  match (debrief.call, debrief.is_call_right()) {
    (:ready, true) => "The pickers go in, and the fruit will ripen well."
    (:ready, false) => "A shipment leaves that will reach the shops hard and sour."
    (:unready, true) => "The fruit stays on the vine to sweeten, as it should."
    (:unready, false) => "The grower misses a sailing with a crop that was fit to go."
  }
}

view Line(name: Str, figure: Str) {
  <div><dt>{name}</dt><dd>{figure}</dd></div>
}
