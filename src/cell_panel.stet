// The panel about the selected cell.
import extra/term_ui as ui
import extra/tui { Frame, Style }
import ./app { App }
import ./correlation { Correlation, one }
import ./range { Range }
import ./risk_lines

pub fn show(app: App) {
  (row, column) = (app.cursor.row, app.cursor.column)
  value = app.current.matrix.get(row, column)
  title = "{app.names[row]} × {app.names[column]} = {correlation.text(value)}"
  ui.panel(title, padding: (1, 0), () => {
    ui.canvas(
      height: :fixed(1),
      (edit frame) => draw_gauge(edit frame, value, app.range else app.group_range),
    )
    ui.label(range_text(app, value))
    risk_lines.show(app, "this cell's range", app.range, end => {
      cell = app.selected() else panic("the diagonal has no range")
      app.portfolio.variance_change(cell, end - value)
    })
  })
}

fn range_text(app: App, value: Correlation) -> Text {
  if app.selected() is none { return "An asset's correlation with itself is always 1." }
  if app.group_range is some(within) { return "For its group alone: {describe(within, value)}" }
  range = app.range else return "No value of this cell alone makes the matrix valid."
  "Permitted: {describe(range, value)}"
}

fn describe(range: Range, value: Correlation) -> Text {
  ends = "{correlation.text(range.low)} to {correlation.text(range.high)}"
  if value < range.low {
    return "{ends}. It's {correlation.text(range.low - value)} too low."
  }

  if value > range.high {
    return "{ends}. It's {correlation.text(value - range.high)} too high."
  }

  "{ends}."
}

// A line from -1 to 1, which is thick along the range and has a mark at the value.
fn draw_gauge(edit frame: Frame, value: Correlation, range: Range?) {
  width = frame.columns - "-1  +1".size
  if width < 1 { return }

  frame.put(0, 0, "-1 {"·".repeat(width)} +1", Style { dim: true })
  if range is some(ends) {
    (first, last) = (gauge_column(ends.low, width), gauge_column(ends.high, width))
    frame.put(first, 0, "━".repeat(last - first + 1), Style { color: :green })
  }

  is_inside = range?.has(value) == true
  style = Style { bold: true, color: if is_inside { :usual } else { :red } }
  frame.put(gauge_column(value, width), 0, if is_inside { "●" } else { "✗" }, style)
}

fn gauge_column(value: Correlation, width: Int) -> Int {
  "-1 ".size + ((value + one) * (width - 1) + one) / (2 * one)
}
