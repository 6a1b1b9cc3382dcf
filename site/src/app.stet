// The Woven Ball turns a solid into a ball of woven strips, and prints them to weave a real one.
import browser
import icons { Icon }
import router
import widgets/shortcuts
import widgets/toasts
import widgets/tooltips
import ./state/studio
import ./views/look_panel
import ./views/shape_panel
import ./views/stage { Stage }

type Shortcut = undo | redo

const commands = [
  shortcuts.Command { id: Shortcut.undo, label: "Undo", keys: "mod+z" },
  shortcuts.Command { id: Shortcut.redo, label: "Redo", keys: "mod+shift+z" },
]

var listener = shortcuts.Listener()

fn press(event: KeyEvent) {
  shortcut = @listener.press(event, commands) else return
  match shortcut {
    :undo => studio.undo_change()
    :redo => studio.redo_change()
  }
}

action copy_link() {
  skip if running

  if await Clipboard.write(window.origin + router.url) {
    toasts.show("Copied a link to this ball.")
  } else {
    toasts.show("This browser wouldn't copy it. The page's address is the link.", kind: :warning)
  }
}

view Page() {
  <div class="app" on.keydown={press(event)}>
    <header>
      <h1>"The Woven Ball"</h1>
      <Actions/>
    </header>
    <main class="workspace">
      <Stage/>
      <div class="panel">
        <shape_panel.Seeds/>
        <shape_panel.Steps/>
        <look_panel.Sizes/>
        <look_panel.Colors/>
        <look_panel.Ease/>
      </div>
    </main>
    <toasts.ToastList/>
    <tooltips.Tooltips/>
  </div>
}

view Actions() {
  <div class="actions">
    <button
      class="ghost icon"
      aria-label="Undo"
      data-tip="Undo"
      disabled={not studio.can_undo}
      on.click={studio.undo_change()}
    >
      <Icon name={icons.undo_2}/>
    </button>
    <button
      class="ghost icon"
      aria-label="Redo"
      data-tip="Redo"
      disabled={not studio.can_redo}
      on.click={studio.redo_change()}
    >
      <Icon name={icons.redo_2}/>
    </button>
    <button class="ghost" aria-label="Copy link" on.click={copy_link()}>
      <Icon name={icons.link}/><span class="wide-only">"Copy link"</span>
    </button>
  </div>
}
