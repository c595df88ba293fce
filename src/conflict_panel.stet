// The panel that lists the groups of assumptions that can't all be true.
import extra/term_ui as ui
import extra/tui { Style }
import ./app { App }
import ./conflicts { Conflict }
import ./correlation

// The list turns a page when the cursor moves to a group that isn't on this one.
const groups_per_page = 3

// Only the selected group wraps, if its names are long or many.
const selected_rows = 3

pub fn show(app: App) {
  conflicts = app.current.conflicts
  if conflicts.is_empty() { return }

  selected = app.selected_conflict()
  first = (selected else 0) / groups_per_page * groups_per_page
  title = "Can't all be true: {conflicts.size.with_noun("group", "groups")}"
  ui.panel(title, padding: (1, 0), border_style: Style { color: :red }, () => {
    for at in first..min(first + groups_per_page, conflicts.size) {
      line = "{at + 1}. {describe(app, conflicts[at])}"
      if at == selected {
        ui.column(height: :at_most(selected_rows), () => ui.text("▶ {line}", style: Style {
          bold: true,
        }))
      } else {
        ui.label("  {line}")
      }
    }
  })
}

fn describe(app: App, conflict: Conflict) -> Text {
  if conflict.assets.size > 3 {
    names = conflict.assets.map(asset => app.names[asset])
    return "The correlations among these {names.size}: {names.join(", ")}"
  }

  conflict.cells()
    .map(cell => {
      value = correlation.text(app.current.matrix.at(cell))
      "{app.names[cell.column]} × {app.names[cell.row]} {value}"
    })
    .join(", ")
}
