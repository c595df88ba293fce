// Lays out the screen.
import extra/term_ui as ui
import extra/tui { Style }
import ./app { App }
import ./block_panel
import ./cell_panel
import ./conflict_panel
import ./grid
import ./help
import ./keys
import ./repair_panel
import ./verdict_line

// On a short screen, the panels are cut before the matrix is.
const min_grid_rows = 4

// This runs again after every key or timer, so it changes the state only inside a handler.
pub fn show(edit app: App) {
  ui.intercept_keys(event => keys.handle(edit app, event))
  ui.on_event(event => keys.handle(edit app, event))  // Only this one gets what isn't a key.
  if app.mode is :repairing(_) and ui.every("repair", 1ms) { app.continue_repair() }

  verdict_line.show(app)
  ui.with_size((_, rows) => {
    ui.canvas((edit frame) => grid.draw(edit frame, app))
    ui.column(height: :at_most(max(rows - min_grid_rows, 0)), () => panels(app))
  })

  notice_line(app)
  prompt_line(app)
  if app.mode is :showing_help { help.show(event => keys.handle(edit app, event)) }
}

fn panels(app: App) {
  if app.mode is :previewing(preview) { return repair_panel.show(app, preview.value) }
  conflict_panel.show(app)
  if app.has_block() { block_panel.show(app) } else { cell_panel.show(app) }
}

fn notice_line(app: App) {
  match app.notice {
    some(:info(text)) => ui.text(text, style: Style { color: :green })
    some(:warning(text)) => warning(text)
    none => ui.label("")
  }
}

fn prompt_line(app: App) {
  match app.mode {
    _ if app.has_lost_keys =>
      warning("Some keys were lost, so the rest are being ignored. Press Esc to go on.")
    :browsing if app.has_block() =>
      hint("0-9 set  s shift  Space lock  Esc clear  r repair  u undo  e export  ? keys")
    :browsing =>
      hint("0-9 edit  Space lock  c conflict  r repair  u undo  e export  ? keys  q quit")
    :repairing(search) =>
      ui.label("Looking for a repair {search.scope.description}, step {search.steps}. Esc stops.")
    :previewing(_) =>
      ui.label("Enter accepts  Esc cancels  w spreads it over more cells  arrows look around")
    :showing_help => hint("Any key closes this.")
    :typing(:value, text) => ui.label("New value: {text}_   Enter sets it, Esc cancels")
    :typing(:shift, text) => ui.label("Shift by: {text}_   Enter adds it, Esc cancels")
    :confirming_replace => question("{app.out.display()} already exists. Replace it?")
    :confirming_quit => question("Your changes haven't been exported. Quit anyway?")
  }
}

fn hint(text: Str) { ui.label(text, style: Style { dim: true }) }

fn warning(text: Str) { ui.text(text, style: Style { color: :yellow, bold: true }) }

fn question(text: Str) { warning("{text} (y/n)") }
