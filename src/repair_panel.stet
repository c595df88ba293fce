// The panel that describes a repair before it's accepted.
import extra/term_ui as ui
import extra/tui { Style }
import ./app { App, Preview }
import ./correlation
import ./matrix { Cell }

const changes_shown = 3

pub fn show(app: App, preview: Preview) {
  count = preview.changes.size.with_noun("cell", "cells")
  title = "Repair: {count} {preview.repair.scope.description}"
  ui.panel(title, padding: (1, 0), border_style: Style { color: :green }, () => {
    for cell in preview.changes.first_items(changes_shown) {
      ui.label(describe(app, preview, cell))
    }

    if preview.changes.size > changes_shown {
      ui.label("The other changes are no larger. ~ marks them all.", style: Style { dim: true })
    }

    ui.separator()
    ui.label(if app.selected() is some(cell) { "Here: {describe(app, preview, cell)}" } else { "" })
    before = app.portfolio.volatility_text(app.portfolio.variance(app.current.matrix))
    after = app.portfolio.volatility_text(app.portfolio.variance(preview.repair.matrix))
    ui.label("Portfolio volatility: {before} → {after}")
  })
}

fn describe(app: App, preview: Preview, cell: Cell) -> Text {
  (before, after) = (app.current.matrix.at(cell), preview.repair.matrix.at(cell))
  start = "{app.names[cell.column]} × {app.names[cell.row]} {correlation.text(before)}"
  if after == before { return "{start}, unchanged" }

  sign = if after > before { "+" } else { "" }
  "{start} → {correlation.text(after)} ({sign}{correlation.text(after - before)})"
}
