// What a new sampler is told before she sets off.
import widgets/dialog
import ../rules/balance { covering_size, habit_limit }
import ../rules/block { fruit_count }
import ../rules/method { enough_vines, full_marks, pass_mark, points_off, points_off_per_shortfall }
import ../rules/record { pool_size }
import ../rules/walk { time_across_rows, time_along_row, tray_size }
import ./sign_off
import ./words

// This is enough to start on, so a first visit needn't open with a dialog.
pub view Mission() {
  <p>
    "Test {tray_size} of its {fruit_count.with_commas()} kiwifruit for sugar, make your call, and find out whether you picked fairly."
  </p>
}

pub view Briefing(on.close) {
  <dialog.Dialog aria-label="How it works" on.close={on.close()}>
    // Otherwise the focus would start at the only button, and scroll the dialog to its end.
    <h2 tabindex="-1" autofocus>"How it works"</h2>
    <p>
      "The exporter clears a block once its fruit averages 6.2 °Brix, which is a measure of sugar. Your tray is all that it has to go on."
    </p>
    <ol>
      <li>
        <strong>"Walk. "</strong>
        "Each vine along a row takes {time_along_row} s, and each row that you cross takes {time_across_rows} s. "
        "You have an hour, and the clock stands still while you think. "
        "If you go to the wrong vine, Undo (Ctrl+Z or Cmd+Z) takes you back and returns the time, as far as your latest pick."
      </li>
      <li>
        <strong>"Pick. "</strong>
        "Sugar varies with slope, shade and distance from the edge, and high fruit gets more sun. "
        "Every fruit that you pick is tested, and counts. A pick can't be undone."
      </li>
      <li>
        <strong>"Call. "</strong>
        "You'll then see the whole crop, and how your picks compare with a thousand random samples."
      </li>
    </ol>
    <p>
      "Your method starts at {full_marks}, and {pass_mark} is a pass. "
      "Favoring part of the crop costs {points_off(:habit)} for each habit, or {points_off(:doubtful)} if it's doubtful. "
      "A tray of {covering_size} or more that leaves out a whole zone always shows a habit. "
      "Small leans by slope, edge and shade add up. If no single lean is a habit, but at most {habit_limit} of the random samples tilt as much in total, they cost {points_off(:habit)} together. "
      "Each fruit short of {tray_size} costs {points_off_per_shortfall}, and so does each vine short of {enough_vines}. "
      "One fruit from each vine is safest, since handfuls soon make a sample lopsided."
    </p>
    <p>
      "Within their slope zones, {words.vines_at(:lower)} are lower, {words.vines_at(:middle)} are middle, and the rest are upper. "
      "Your lean is the difference between your lower and upper counts. "
      "If you show no other habit, and none of the random samples leans as far, that's a habit too, and costs {points_off(:habit)} for any size of tray."
    </p>
    <p>
      <strong>"Your record "</strong>
      "keeps each walk that you call, and reopens its debrief. You can look at any time, and the clock stands still. "
      "One tray can't show a mild habit, so it also pools your latest {pool_size} walks, and judges them as one tray, for no points. "
      {sign_off.rule}
      " It's worked out afresh after each call, so you can lose it."
    </p>
    <footer><button class="primary" on.click={on.close()}>"Back to the orchard"</button></footer>
  </dialog.Dialog>
}
