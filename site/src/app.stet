import widgets/dialog
import widgets/toasts
import widgets/tooltips
import ./session
import ./views/debrief_screen { DebriefScreen }
import ./views/walk_screen { WalkScreen }

view Page() {
  <div class="page">
    <header id="masthead" class="masthead">
      <h1><img src="/kiwifruit.svg" alt=""/>"Orchard Sampling Walk"</h1>
    </header>
    <main>
      if session.walk.call is some(call) {
        <DebriefScreen block_number={session.block_number} walk={session.walk} call={call}/>
      } else {
        <WalkScreen walk={session.walk}/>
      }
    </main>
    <dialog.ConfirmDialog/>
    <toasts.ToastList/>
    <tooltips.Tooltips/>
  </div>
}
