// The Woven Ball turns a solid into a ball of woven strips, and prints them to weave a real one.
import widgets/toasts
import widgets/tooltips
import ./views/look_panel
import ./views/shape_panel
import ./views/stage { Stage }

view Page() {
  <div class="app">
    <header><h1>"The Woven Ball"</h1></header>
    <main class="workspace">
      <Stage/>
      <div class="panel">
        <shape_panel.Seeds/>
        <shape_panel.Steps/>
        <look_panel.Sizes/>
        <look_panel.Colors/>
        <look_panel.Ease/>
      </div>
    </main>
    <toasts.ToastList/>
    <tooltips.Tooltips/>
  </div>
}
