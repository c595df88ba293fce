// Draws the matrix, scrolled so that the cursor is in view.
import unicode
import extra/tui { Frame, Style }
import ./app { App }
import ./correlation
import ./matrix { Cell }

// A value takes seven columns, and has a mark on each side.
const plain_cell_width = 9
const max_name_width = 14

pub fn draw(edit frame: Frame, app: App) {
  // The marks of the sets and the block only take up room while there are sets.
  (set_mark_width, block_mark_width) = if app.block.has_assets() { ("ab:".size, 1) } else { (0, 0) }
  longest_name =
    min(app.names.map(name => unicode.display_width(name)).max() else 0, max_name_width)
  name_width = set_mark_width + longest_name
  cell_width = block_mark_width + plain_cell_width
  size = app.names.size
  (top, bottom) = window(size, frame.rows - 1, app.cursor.row)
  (left, right) = window(size, (frame.columns - name_width - 1) / cell_width, app.cursor.column)

  for column in left..right {
    x = name_width + 1 + (column - left) * cell_width
    heading = unicode.truncate(set_mark(app, column) + app.names[column], cell_width - 1)
    frame.put(
      x,
      0,
      unicode.pad_start(heading, cell_width - 1),
      name_style(column == app.cursor.column),
    )
    for row in top..bottom {
      (text, style) = marked_value(app, row, column)
      frame.put(x, row - top + 1, text.pad_start(cell_width), style)
    }
  }

  for row in top..bottom {
    mark = set_mark(app, row).pad_start(set_mark_width)
    name = mark + unicode.truncate(app.names[row], longest_name)
    frame.put(0, row - top + 1, name, name_style(row == app.cursor.row))
  }

  // Arrows say where there's more of the matrix.
  if left > 0 { frame.put(name_width, 0, "‹", Style {}) }
  if right < size { frame.put(frame.columns - 1, 0, "›", Style {}) }
  if top > 0 { frame.put(name_width, 1, "↑", Style {}) }
  if bottom < size { frame.put(name_width, frame.rows - 1, "↓", Style {}) }
}

// Returns the first row or column to show and the one after the last, with the cursor near the
// middle. It shows the cursor's even if there's no room.
fn window(size: Size, room: Int, cursor: Size) -> (Size, Size) {
  require cursor < size
  claim result.0 <= cursor < result.1 <= size

  shown = room.clamp(1, size)
  first = (cursor - shown / 2).clamp(0, size - shown)
  (first, first + shown)
}

fn set_mark(app: App, asset: Size) -> Str {
  match (app.block.first.has(asset), app.block.second.has(asset)) {
    (true, true) => "ab:"
    (true, false) => "a:"
    (false, true) => "b:"
    (false, false) => ""
  }
}

fn name_style(is_selected: Bool) -> Style {
  Style { bold: is_selected, color: if is_selected { :cyan } else { :usual } }
}

// The block, locks, conflicts and changes have marks as well as colors, for terminals that have
// none.
fn marked_value(app: App, row: Size, column: Size) -> (Text, Style) {
  is_cursor = row == app.cursor.row and column == app.cursor.column
  is_mirror = row == app.cursor.column and column == app.cursor.row
  var style = Style { reverse: is_cursor, underline: is_mirror and not is_cursor }
  var block_mark = "", lock_mark = "", after = " ", shown = app.current.matrix.get(row, column)
  if Cell.at(row, column) is some(cell) {
    if app.block.has(cell) { (block_mark, style.color) = ("#", :magenta) }
    if app.locks.has(cell) { (lock_mark, style.color, style.bold) = ("*", :cyan, true) }
    if app.mode is :previewing(preview) {
      shown = preview.repair.matrix.at(cell)
      if shown != app.current.matrix.at(cell) { (after, style.color) = ("~", :green) }
    } else if app.current.conflict_at(cell) is not none {
      (after, style.color) = ("!", :red)
    }
  } else {
    style.dim = true
  }

  ("{block_mark}{lock_mark}{correlation.text(shown)}{after}", style)
}
