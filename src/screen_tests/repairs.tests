// Searching for a repair, its preview, and accepting it.
import random
import system { FakeDisk }
import ../correlation { Places }
import ../matrix { Matrix }
import ../model
import ../samples
import ../scenario { Scenario }
import ./editor { Editor, escape, exported_lines, numbered, screen_after, to_cell, uncorrelated }

with Fs, Disk, FileInfo, FileControl = FakeDisk.new()

// The values in the rows of the matrix as it's drawn, for a screen that has room for them all.
fn drawn_values(screen: Str, size: Size) -> List<List<Text>> {
  unmarked = screen.replace("*", " ").replace("!", " ").replace("~", " ")
  unmarked.lines()[2..2 + size].map(line => line.words().list()[1..].map(word => copy word))
}

// A matrix that's invalid on the screen

test "a repair is previewed, and changes nothing until it's accepted" {
  var editor = Editor(uncorrelated(3))
  before = editor.press(".9\r j.9\r ")
  preview = editor.press_and_wait("r")
  expect preview.starts_with(" PREVIEW") and preview.contains("Repair: 1 cell within the conflicts")
  expect preview.contains("A1 × A2 0.0000 → 0.6201 (+0.6201)") and preview.count("0.6201~") == 2
  expect editor.press("e") == preview and not Fs.files.has("out.csv")
  expect editor.press(escape) == before

  _ = editor.press_and_wait("r")
  after = editor.press("\r")
  expect after.starts_with(" VALID") and after.count("*0.9000") == 4 and after.contains("0.6201")
  expect editor.press("u") == before
}

test "w spreads a repair over more cells" {
  var editor = Editor()
  expect editor.press_and_wait("0.1\rr").contains("6 cells within the conflicts")
  expect editor.press_and_wait("w").contains("in the conflicting assets' rows")
  expect editor.press_and_wait("w").contains("anywhere in the matrix")
  expect editor.press_and_wait("w").contains("may already change every cell")
}

test "Esc stops a search" {
  var editor = Editor()
  before = editor.press("-.9\r")
  expect editor.press("r").contains("Looking for a repair")
  expect editor.press_and_wait(escape) == before
}

test "q cancels a preview, and doesn't quit" {
  var editor = Editor()
  before = editor.press("-0.9\r")
  expect editor.press_and_wait("r").starts_with(" PREVIEW")
  expect editor.press("q") == before and not editor.session.has_quit()
  expect editor.press("q").contains("Quit anyway?")
}

test "it says so when there's no repair, and changes nothing" {
  var trio = Editor(uncorrelated(3))
  expect trio.press_and_wait(".9\r j.9\r l r").contains("every cell of group 1 is locked")

  var ring = Editor(uncorrelated(4))
  _ = ring.press(".9\r jl.9\r jl.9\r hh-.9\r ")
  before = ring.app.current.matrix
  expect ring.press_and_wait("r").contains("No valid repair was found")
  expect ring.app.current.matrix == before and ring.app.mode is :browsing
}

expect screen_after("r").contains("valid already")

test "the matrix on the screen after Enter is the previewed one, and has the locked values" {
  var accepted = 0
  for seed in u64(0)..120 {
    var rng = random.new(seed)
    matrix = samples.small(seed)
    if model.is_possible(matrix) { continue }

    size = matrix.size()
    var editor = Editor(numbered(matrix), (100, 40))
    locked = matrix.cells().filter(_ => rng.below(4) <= seed % 4)
    for cell in locked { _ = editor.press("{to_cell(cell.row, cell.column)} ") }

    before = drawn_values(editor.press(""), size)
    preview = editor.press_and_wait("r")
    if not preview.starts_with(" PREVIEW") {
      expect preview.contains("No repair exists") or preview.contains("No valid repair was found")
      expect drawn_values(preview, size) == before
      continue
    }

    // Keys that would edit, unlock or undo are ignored until the preview is over.
    after = editor.press("] <u0j\r")
    expect after.starts_with(" VALID") and drawn_values(after, size) == drawn_values(preview, size)
    expect after.count("*") == 2 * locked.size
    for cell in locked {
      expect drawn_values(after, size)[cell.row][cell.column] == before[cell.row][cell.column]
    }

    accepted += 1
  }

  expect accepted > 10
}

// A matrix that's only refused for rounding

test "r eases a matrix that's only refused for rounding, and e then exports it" {
  var editor = Editor(places: 2)
  _ = editor.press_and_wait("{to_cell(4, 0)}0.7\r r")
  refusal = editor.press("\re")
  expect refusal.contains("Not exported") and refusal.contains("Press r")
  refused = editor.app.current.matrix

  expect editor.press_and_wait("r").starts_with(" PREVIEW")
  expect editor.press_and_wait("w").contains("may already change every cell")
  expect editor.press(escape).starts_with(" VALID") and editor.app.current.matrix == refused

  _ = editor.press_and_wait("r")
  expect editor.press("\re").contains("Exported") and exported_lines()[5].starts_with("Bonds,0.70,")
  eased = editor.app.current.matrix
  expect eased.get(4, 0) == 7000
  expect eased.cells().all(cell => (eased.at(cell) - refused.at(cell)).abs() <= 200)
  expect editor.press("r").contains("valid already")
  _ = editor.press("u")
  expect editor.app.current.matrix == refused
}

test "a repair for rounding keeps the locks, or says that it found none" {
  var editor = Editor(uncorrelated(3), places: 1), all_locked = Editor(uncorrelated(3), places: 1)
  expect all_locked.press_and_wait(".9\r j.9\r l.64\r r").contains("No valid repair was found")
  expect all_locked.press("e").contains("Not exported") and not Fs.files.has("out.csv")
  expect all_locked.first_three_cells() == [9000, 9000, 6400]

  expect editor.press_and_wait(".9\r j.9\r l.64\rr").contains("Repair: 1 cell")
  expect editor.press("\re").contains("Exported") and exported_lines()[3] == "A2,0.9,0.7,1.0"
  expect editor.first_three_cells()[..2] == [9000, 9000]
    and 6500 <= editor.first_three_cells()[2] <= 7499
}

test "a repair for rounding may change a cell outside the block, whose ranges then follow" {
  matrix = Matrix.from_rows([[], [9000], [9000, 6400], [0, 0, 0]])
  var editor = Editor(Scenario { names: ["A", "B", "C", "D"], matrix }, places: 1)
  preview = editor.press_and_wait(" j ajbr")
  expect preview.contains("Repair: 1 cell") and preview.contains("B × C 0.6400 → 0.6500")
  screen = editor.press("\r")
  expect screen.contains("Block: 1 cell,") and screen.contains("values: -0.2350 to 0.2350.")
  expect editor.press("e").contains("Exported") and exported_lines()[2] == "B,0.9,1.0,0.7,0.0"
}

test "whichever cell of the sample is stressed and locked, two repairs at most lead to an export" {
  places: Places = each(1, 2, 3)
  value = each("0.9", "-0.9", "0.996")
  for cell in scenario.sample().matrix.cells() {
    Fs.files.clear()
    var editor = Editor(places: places)
    _ = editor.press("{to_cell(cell.row, cell.column)}{value}\r ")
    stress = editor.app.current.matrix.at(cell)
    if not editor.app.current.is_valid() {
      // While it's invalid on the screen, the places make no difference.
      var four = Editor(Scenario { ..scenario.sample(), matrix: editor.app.current.matrix })
      _ = four.press("{to_cell(cell.row, cell.column)} ")
      expect editor.press_and_wait("r").lines()[..9] == four.press_and_wait("r").lines()[..9]
      _ = editor.press("\r")
    }

    if editor.press("e").contains("Exported") { continue }
    refused = editor.app.current.matrix
    expect editor.press_and_wait("r").starts_with(" PREVIEW")
    expect editor.press("\re").contains("Exported")

    // No cell moves by more than two of the file's last places. But 0.996 lets two rows differ by
    // 0.09, and if it's saved as 1 they have to meet.
    limit = max(2 * 10.pow(4 - places), if value == "0.996" and places < 3 { 450 } else { 0 })
    eased = editor.app.current.matrix
    expect eased.at(cell) == stress
    expect eased.cells().all(pair => (eased.at(pair) - refused.at(pair)).abs() <= limit)
  }
}
