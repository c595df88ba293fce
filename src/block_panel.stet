// The panel about the block, which takes the place of the selected cell's.
import extra/term_ui as ui
import ./app { App }
import ./range { Range }
import ./cell_panel
import ./correlation

pub fn show(app: App) {
  stress = app.stress
  title = "Block: {stress.cells.size.with_noun("cell", "cells")}, {stress.locked_count()} locked"
  ui.panel(title, padding: (1, 0), () => {
    if stress.unlocked.is_empty() {
      ui.label("It's all locked. Space unlocks it.")
    } else {
      ui.label(range_text("value", stress.values))
      ui.label(range_text("shift", stress.shifts))
    }

    variance = app.portfolio.variance(app.current.matrix)
    ui.label(cell_panel.risk_text(app, variance))
    ui.label(effect_text(app, variance))
  })
}

fn range_text(noun: Str, range: Range?) -> Text {
  ends = range else return "No {noun} of this block makes the matrix valid."
  "Permitted {noun}s: {correlation.text(ends.low)} to {correlation.text(ends.high)}."
}

// What the portfolio's volatility would be after each end of the permitted shifts.
fn effect_text(app: App, variance: F64) -> Text {
  shifts = app.stress.shifts else return ""
  ends = [shifts.low, shifts.high].map(end => {
    change = app.stress.unlocked.map(cell => app.portfolio.variance_change(cell, end)).sum()
    "{app.portfolio.volatility_text(variance + change)} at {correlation.text(end)}"
  })

  "Across the shifts: {ends.join(", and ")}."
}
