// The Woven Ball turns a solid into a ball of woven strips, and prints them to weave a real one.
import browser
import icons { Icon }
import router
import widgets/shortcuts
import widgets/tabs
import widgets/toasts
import widgets/tooltips
import ./state/jobs { Job }
import ./state/printout
import ./state/studio
import ./views/gallery { Gallery }
import ./views/guide_panel
import ./views/look_panel
import ./views/print_panel
import ./views/recipe_panel
import ./views/sheets { Sheets }
import ./views/stage { Stage }

type Shortcut = undo | redo

const commands = [
  shortcuts.Command { id: Shortcut.undo, label: "Undo", keys: "mod+z" },
  shortcuts.Command { id: Shortcut.redo, label: "Redo", keys: "mod+shift+z" },
]

var listener = shortcuts.Listener()

fn press(event: KeyEvent) {
  shortcut = @listener.press(event, commands) else return
  match shortcut {
    :undo => studio.undo_change()
    :redo => studio.redo_change()
  }
}

action copy_link() {
  skip if running

  if await Clipboard.write(window.origin + router.url) {
    toasts.show("Copied a link to this ball.")
  } else {
    toasts.show("This browser wouldn't copy it. The page's address is the link.", kind: :warning)
  }
}

view Page() {
  <div class="app" on.keydown={press(event)}>
    <header>
      <h1>"The Woven Ball"</h1>
      <tabs.Tabs
        id="job"
        aria-label="What to do"
        items={Job.all}
        selected={jobs.current}
        on.select={jobs.open(value)}
      >
        view label(item) { {item.label} }
      </tabs.Tabs>
      <p class="tagline">"Shape a solid, print its strips, and weave a paper ball."</p>
      <Actions/>
    </header>
    <main>
      <tabs.Panel id="job" class="workspace">
        // The browser's own Print command gets the sheets, whichever tab is open.
        if jobs.current == :print or jobs.is_printing {
          <Sheets/>
        } else {
          <Stage is_guiding={jobs.current == :weave} on.pick={guide_panel.press_number(value)}/>
        }
        <div class="panel" key={jobs.current}><Controls/></div>
      </tabs.Panel>
    </main>
    <toasts.ToastList/>
    <tooltips.Tooltips/>
  </div>
}

view Controls() {
  match jobs.current {
    :design => {
      <Gallery/>
      <recipe_panel.Seeds/>
      <recipe_panel.Steps/>
      <look_panel.Ease/>
      <look_panel.Sizes/>
      <look_panel.Colors/>
    }
    :print => {
      <print_panel.Setup/>
      <look_panel.Ease/>
      <look_panel.Sizes/>
      if printout.can_cut { <print_panel.CutList/> }
    }
    :weave => {
      <guide_panel.CurrentStrip/>
      <guide_panel.Tips/>
    }
  }
}

view Actions() {
  <div class="actions">
    <button
      class="ghost icon"
      aria-label="Undo"
      data-tip="Undo"
      disabled={not studio.can_undo}
      on.click={studio.undo_change()}
    >
      <Icon name={icons.undo_2}/>
    </button>
    <button
      class="ghost icon"
      aria-label="Redo"
      data-tip="Redo"
      disabled={not studio.can_redo}
      on.click={studio.redo_change()}
    >
      <Icon name={icons.redo_2}/>
    </button>
    <button class="ghost" aria-label="Copy link" on.click={copy_link()}>
      <Icon name={icons.link}/><span class="wide-only">"Copy link"</span>
    </button>
  </div>
}
