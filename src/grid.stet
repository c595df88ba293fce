// Draws the matrix, scrolled so that the cursor is in view.
import unicode
import extra/tui { Frame, Style }
import ./app { App }
import ./correlation
import ./matrix { Cell }

// A value takes seven columns, and has a mark on each side.
const cell_width = 9
const max_name_width = 14

pub fn draw(edit frame: Frame, app: App) {
  longest_name = app.names.map(name => unicode.display_width(name)).max() else 0
  name_width = min(longest_name, max_name_width)
  size = app.names.size
  (top, bottom) = window(size, frame.rows - 1, app.cursor.row)
  (left, right) = window(size, (frame.columns - name_width - 1) / cell_width, app.cursor.column)

  for column in left..right {
    x = name_width + 1 + (column - left) * cell_width
    heading = unicode.pad_start(unicode.truncate(app.names[column], cell_width - 1), cell_width - 1)
    frame.put(x, 0, heading, name_style(column == app.cursor.column))
    for row in top..bottom { draw_cell(edit frame, x, row - top + 1, app, row, column) }
  }

  for row in top..bottom {
    name = unicode.truncate(app.names[row], name_width)
    frame.put(0, row - top + 1, name, name_style(row == app.cursor.row))
  }

  // Arrows say where there's more of the matrix.
  if left > 0 { frame.put(name_width, 0, "‹", Style {}) }
  if right < size { frame.put(frame.columns - 1, 0, "›", Style {}) }
  if top > 0 { frame.put(name_width, 1, "↑", Style {}) }
  if bottom < size { frame.put(name_width, frame.rows - 1, "↓", Style {}) }
}

// Returns the first row or column to show and the one after the last, with the cursor near the
// middle. It shows the cursor's even if there's no room.
fn window(size: Size, room: Int, cursor: Size) -> (Size, Size) {
  require cursor < size
  claim result.0 <= cursor < result.1 <= size

  shown = room.clamp(1, size)
  first = (cursor - shown / 2).clamp(0, size - shown)
  (first, first + shown)
}

fn name_style(is_selected: Bool) -> Style {
  Style { bold: is_selected, color: if is_selected { :cyan } else { :usual } }
}

// Locks, conflicts and changes have marks as well as colors, for terminals that have none.
fn draw_cell(edit frame: Frame, x: Int, y: Int, app: App, row: Size, column: Size) {
  is_cursor = row == app.cursor.row and column == app.cursor.column
  is_mirror = row == app.cursor.column and column == app.cursor.row
  var style = Style { reverse: is_cursor, underline: is_mirror and not is_cursor }
  var before = " ", after = " ", shown = app.current.matrix.get(row, column)
  if Cell.at(row, column) is some(cell) {
    if app.locks.has(cell) { (before, style.color, style.bold) = ("*", :cyan, true) }
    if app.mode is :previewing(preview) {
      shown = preview.repair.matrix.at(cell)
      if shown != app.current.matrix.at(cell) { (after, style.color) = ("~", :green) }
    } else if app.current.conflict_at(cell) is not none {
      (after, style.color) = ("!", :red)
    }
  } else {
    style.dim = true
  }

  value = before + correlation.text(shown)
  frame.put(x, y, value.pad_start(cell_width - 1) + after, style)
}
