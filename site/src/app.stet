import widgets/toasts
import widgets/tooltips
import ./session
import ./views/walk_screen { WalkScreen }

view Page() {
  <div class="page">
    <header class="masthead">
      <h1><img src="/kiwifruit.svg" alt=""/>"Orchard Sampling Walk"</h1>
    </header>
    <main><WalkScreen walk={session.walk}/></main>
    <toasts.ToastList/>
    <tooltips.Tooltips/>
  </div>
}
