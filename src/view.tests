// These tests type into the editor, with no terminal.
import ./scenario { Scenario }

const escape = "\x1b"

type Editor { app: App, session: ui.Session }

fn Editor.new(start: Scenario = scenario.sample(), size: (Int, Int) = (80, 24)) -> Editor {
  Editor { app: App.new(start), session: ui.Session.new(size) }
}

// Returns the text on the screen after these keys.
fn Editor.press(edit self, typed: Str) -> Text {
  @session.send_keys(typed, uses_alt: false)
  @session.render((edit provider) => with ui.View = edit provider { show(edit @app) }).text()
}

fn screen_after(typed: Str) -> Text {
  var editor = Editor()
  editor.press(typed)
}

fn uncorrelated(size: Size) -> Scenario { scenario.uncorrelated(List.filled_by(size, i => "A{i}")) }

test "a value that's typed is mirrored" {
  screen = screen_after("-.25\r")
  expect screen.contains("US eq    1.0000  -0.2500") and screen.contains("EU eq   -0.2500   1.0000")
  expect screen_after("kl-.25\r").count("-0.2500") == screen.count("-0.2500")
}

test "the diagonal can't be changed" {
  screen = screen_after("k" + each("0", "\r", "["))
  expect screen.contains("always 1") and screen.contains("US eq    1.0000")
}

test "a value that's refused can be corrected" {
  var editor = Editor()
  expect editor.press("0.5x\r").contains(`"0.5x" isn't a number`)
  expect editor.press("\x7f5\r").contains("EU eq    0.5500")
  expect editor.press("1.5\r").contains(`"1.5" isn't between -1 and 1`)
  expect editor.press(escape).contains("EU eq    0.5500")
}

expect screen_after("0.123456\r").contains("Rounded to 0.1235.")
expect screen_after("]]\{").contains("EU eq    0.8199")
expect screen_after("0.995\r]").contains("EU eq    1.0000   1.0000")

test "a large matrix scrolls to the cursor" {
  var editor = Editor(uncorrelated(40))
  expect not editor.press("").contains("A39")
  screen = editor.press("j".repeat(50) + "l".repeat(38) + ".5\r")
  expect screen.contains("0.5000   1.0000") and screen.contains("A39")
}

test "the verdict follows each edit" {
  var editor = Editor(uncorrelated(3))
  expect editor.press("").starts_with(" VALID  Smallest eigenvalue 1.000000.")
  expect editor.press(".6\rj.8\r").starts_with(" VALID  Smallest eigenvalue exactly 0.  Singular")
  expect editor.press("l-.5\r").starts_with(" INVALID  Smallest eigenvalue -0.2")
  expect editor.press(".5001\rh.5\rk1\r").starts_with(" INVALID  Smallest eigenvalue just below 0.")
}
