// What the page is being used for: which tab is open, and whether it's printing.
import browser

pub table Job | label: Str {
  design      | "Design"
  print       | "Print"
  weave       | "Weave"
}

pub var current = Job.design
var is_browser_printing = false

// The page isn't redrawn inside a handler, so `beforeprint` comes too late for its own Print
// button. That counts as printing from the press on.
pub live is_printing = @is_browser_printing or print_sheets.running

task follow_browser {
  window.on_beforeprint(_ => @is_browser_printing = true)
  window.on_afterprint(_ => @is_browser_printing = false)
}

pub fn open(job: Job) { @current = job }

pub action print_sheets() {
  skip if running

  await next_draw()
  Window.print()
}
