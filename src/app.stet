// The state of the editor, and what the user can do to it. It knows nothing about the screen.
import ./assessment { Assessment }
import ./correlation { Correlation, one }
import ./export
import ./matrix { Cell }
import ./portfolio { Portfolio }
import ./range { Range }
import ./scenario { Scenario }

pub data Position { row: Size, column: Size }

pub type Mode = browsing | typing(Text) | confirming_replace | confirming_quit

// A message that stays until the next key.
pub type Notice = info(Text) | warning(Text)

pub type App {
  pub readonly names: List<Text>,
  pub readonly portfolio: Portfolio,
  pub readonly current: Frozen<Assessment>,
  pub readonly cursor: Position,
  // The selected cell's, which is kept because the screen is drawn several times for each key.
  pub readonly range: Range? = none,
  pub readonly out: Path,
  // What was last exported to `out` in this session.
  exported: Frozen<Assessment>? = none,
  pub readonly opened: Frozen<Assessment>,
  pub mode: Mode = :browsing,
  pub notice: Notice? = none,
}

pub fn App.new(scenario: Scenario, take portfolio: Portfolio, take out: Path) -> App {
  opened = Frozen.of(Assessment(scenario.matrix))
  var app = App {
    names: scenario.names,
    portfolio,
    current: opened,
    opened,
    out,
    cursor: Position { row: min(1, scenario.names.size - 1), column: 0 },
  }

  app.update_range()
  app
}

// Returns none on the diagonal.
pub fn App.selected(self) -> Cell? { Cell.at(@cursor.row, @cursor.column) }

// The cursor stops at the edges.
pub fn App.move_by(edit self, rows: Int, columns: Int) {
  last = @names.size - 1
  @cursor = Position {
    row: (@cursor.row + rows).clamp(0, last),
    column: (@cursor.column + columns).clamp(0, last),
  }

  @update_range()
}

fn App.update_range(edit self) {
  @range = if @selected() is some(cell) { range.permitted(@current.matrix, cell) } else { none }
}

// Returns the selected cell, or else tells the user why it can't be changed.
fn App.editable_cell(edit self) -> Cell? {
  if @selected() is none {
    @notice = :warning("An asset's correlation with itself is always 1.")
  }

  @selected()
}

fn App.set(edit self, cell: Cell, value: Correlation) {
  @current = Frozen.of(Assessment(@current.matrix.with_value(cell, value)))
  @update_range()
}

pub fn App.start_typing(edit self, text: Str) {
  if @editable_cell() is not none { @mode = :typing(text) }
}

// Sets the selected cell. Text that's refused stays on the screen, to be corrected.
pub fn App.enter(edit self, text: Str) {
  cell = @editable_cell() else return
  reading = correlation.read(text) catch e {
    @notice = :warning("\"{text}\" {e.message}.")
    return
  }

  @set(cell, reading.value)
  @mode = :browsing
  if reading.is_rounded {
    @notice = :info("Rounded to {correlation.text(reading.value)}.")
  }
}

// The value stops at -1 and 1.
pub fn App.nudge(edit self, step: Correlation) {
  cell = @editable_cell() else return
  @set(cell, (@current.matrix.at(cell) + step).clamp(-one, one))
}

pub type End = low | high

pub fn App.set_to_end(edit self, end: End) {
  cell = @editable_cell() else return
  ends = @range else {
    @notice = :warning("This cell has no range.")
    return
  }

  @set(cell, match end {
    :low => ends.low
    :high => ends.high
  })
}

pub fn App.has_unexported_changes(self) -> Bool {
  @current.matrix != (@exported else @opened).matrix
}

// It asks before it replaces a file that this session didn't write.
pub fn App.export(edit self, is_confirmed: Bool = false) {
  @mode = :browsing
  scenario = Scenario { names: @names, matrix: @current.matrix }
  outcome = export.save(@out, scenario, is_confirmed or @exported is not none) catch e {
    @notice = :warning("Not exported: {e.unquoted()}.")
    return
  }

  match outcome {
    :saved => {
      @exported = @current
      @notice = :info("Exported to {@out.display()}.")
    }
    :invalid => @notice = :warning("Not exported: the matrix is invalid.")
    :already_exists => @mode = :confirming_replace
  }
}
