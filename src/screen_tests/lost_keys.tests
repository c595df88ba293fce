// Keys that arrive together with an Esc.
import system { FakeDisk }
import ../scenario
import ./editor { Editor, escape, pasted, screen_after }

with Fs, Disk, FileInfo, FileControl = FakeDisk.new()

fn says_keys_were_lost(screen: Str) -> Bool {
  screen.contains("keys were lost") and screen.contains("Press Esc")
}

// As Esc, [ and A spell Up.
fn spells_key(second: Str, third: u8) -> Bool {
  (second == "[" and "ABCDFHPQRSZabcd~".has(third))
    or (second == "O" and "ABCDFHMPQRSabcd~".has(third))
}

test "after keys are lost, nothing changes until Esc, which does nothing else" {
  var editor = Editor()
  before = editor.press("A")
  expect says_keys_were_lost(editor.press(escape + each("[j0.5\r", "[[[")))
  expect says_keys_were_lost(editor.press("]"))
  expect editor.press(escape) == before and before.contains("Block: 21 cells")

  _ = editor.press("]")
  sample = scenario.sample().matrix
  expect sample.cells().all(cell => editor.app.current.matrix.at(cell) == sample.at(cell) + 100)
}

test "Esc and [ are two keys if there's a pause between them" {
  var editor = Editor()
  for key in "A{escape}[j0.5\r".chars { _ = editor.press("{key}") }
  expect editor.first_three_cells() == [7900, 5000, 7200]
  expect editor.app.current.matrix.differences(scenario.sample().matrix).size == 2
}

test "arrows can be typed ahead" {
  screen = screen_after("{escape}[B".repeat(3) + "0.2\r")
  expect screen.contains("Bonds × US eq = 0.2000") and not screen.contains("lost")
}

test "keys that arrive with an Esc spell a key, or work as if they'd come apart, or are refused" {
  opening = each("", "A", "s0.", "?", "]q", "]e", "-.9\rr")
  second = each("[", "O", "]", "P", "j")
  Fs.files["out.csv"] = copy "precious".bytes
  var start = Editor()
  before = start.press_and_wait(opening)
  for code in u8(9)..127 {
    third = Char(code)
    if spells_key(second, code) { continue }
    if code < 32 and third is not '\t' | '\r' { continue }

    typed = "{escape}{second}{third}0.5\r]y{pasted("1")}"
    var together = copy start
    screen = together.press(typed)
    if says_keys_were_lost(screen) {
      expect together.press(escape) == before and not together.session.has_quit()
      expect together.app.current.matrix == start.app.current.matrix
      expect Fs.files["out.csv"] == "precious"
      continue
    }

    var apart = copy start
    _ = apart.press(escape)
    expect screen == apart.press(typed[1..])
  }
}
