// The helpers for the tests in this folder, which type into the editor with no terminal.
import system { FakeDisk }
import extra/term_ui as ui
import ../app { App }
import ../correlation { Places }
import ../matrix { Matrix }
import ../matrix_file
import ../portfolio
import ../scenario { Scenario }
import ../sectors
import ../view

with Fs, Disk, FileInfo, FileControl = FakeDisk.new()

// Starting an editor

// It exports to out.csv.
pub data Editor { app: App, session: ui.Session }

pub fn Editor.new(
  start: Scenario = scenario.sample(),
  size: (Int, Int) = (80, 24),
  places: Places = 4,
  sectors_file: Str? = none,
) -> Editor {
  count = start.names.size
  listed = if sectors_file is some(text) {
    sectors.decode(text, start.names) catch _ { panic("it's a good file") }
  } else {
    sectors.all_in_one(count)
  }

  Editor {
    app: App.new(start, portfolio.equal_weights(count), listed, "out.csv", places),
    session: ui.Session.new(size),
  }
}

// The assets are named A0, A1 and so on.
pub fn numbered(take matrix: Matrix) -> Scenario {
  Scenario { names: List.filled_by(matrix.size(), asset => "A{asset}"), matrix }
}

pub fn uncorrelated(size: Size) -> Scenario {
  scenario.uncorrelated(List.filled_by(size, asset => "A{asset}"))
}

// Pressing keys

pub const escape = "\x1b"
pub const home = "\x1b[H"
pub const end = "\x1b[F"
pub const page_up = "\x1b[5~"
pub const page_down = "\x1b[6~"

// The keys that reach this cell from any other, if there are no more assets than the sample's
// seven.
pub fn to_cell(row: Size, column: Size) -> Text {
  "kkkkkkhhhhhh{"j".repeat(row)}{"l".repeat(column)}"
}

// Puts the sample's three equities in the first set.
pub const equities = "{to_cell(0, 0)}ajaja"

// The text as a terminal sends it in a marked paste.
pub fn pasted(text: Str) -> Text { "\x1b[200~{text}\x1b[201~" }

// Returns the text on the screen after these keys.
pub fn Editor.press(edit self, typed: Str) -> Text {
  @session.send_keys(typed, uses_alt: false)
  @session.render((edit provider) => with ui.View = edit provider { view.show(edit @app) }).text()
}

// The same, but it lets a search for a repair run to its end.
pub fn Editor.press_and_wait(edit self, typed: Str) -> Text {
  var screen = @press(typed)
  while @app.mode is :repairing(_) {
    @session.advance(1ms)
    screen = @press("")
  }

  screen
}

// The screen after these keys, on the sample.
pub fn screen_after(typed: Str) -> Text {
  var editor = Editor()
  editor.press(typed)
}

// Reading what happened

// The correlations of assets 0 and 1, 0 and 2, and 1 and 2. In the sample, those are the equities.
pub fn Editor.first_three_cells(self) -> [Int; 3] {
  matrix = @app.current.matrix
  [matrix.get(0, 1), matrix.get(0, 2), matrix.get(1, 2)]
}

pub fn exported_lines() -> List<Text> {
  Fs.files["out.csv"].utf8_lossy().lines().map(line => copy line)
}

pub fn exported_scenario() -> Scenario {
  matrix_file.decode(Fs.files["out.csv"].utf8_lossy()).scenario
}
