// The panel about the block, which takes the place of the selected cell's.
import extra/term_ui as ui
import ./app { App }
import ./correlation
import ./range { Range }
import ./risk_lines

pub fn show(app: App) {
  stress = app.stress
  title = "Block: {stress.cells.size.with_noun("cell", "cells")}, {stress.locked_count()} locked"
  ui.panel(title, padding: (1, 0), () => {
    if stress.unlocked.is_empty() {
      ui.label("It's all locked. Space unlocks it.")
    } else {
      ui.label(range_text("value", stress.values))
      ui.label(range_text("shift", stress.shifts))
    }

    risk_lines.show(app, "the shifts", stress.shifts, end => {
      stress.unlocked.map(cell => app.portfolio.variance_change(cell, end)).sum()
    })
  })
}

fn range_text(noun: Str, range: Range?) -> Text {
  ends = range else return "No {noun} of this block makes the matrix valid."
  "Permitted {noun}s: {correlation.text(ends.low)} to {correlation.text(ends.high)}."
}
