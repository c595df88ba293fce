// Choosing a block, editing it, and its panel.
import system { FakeDisk }
import ../matrix { Cell }
import ../samples
import ../scenario
import ./editor {
  Editor, equities, escape, exported_scenario, pasted, screen_after, to_cell, uncorrelated,
}

with Fs, Disk, FileInfo, FileControl = FakeDisk.new()

// In this file, the sample's Credit and Oil have no sector.
const sectors_file =
  "asset,sector\nUS eq,Equity\nEU eq,Equity\nEM eq,Equity\nBonds,Haven\nGold,Haven\n"

fn shows_ranges(screen: Str, values: Str, shifts: Str) -> Bool {
  screen.contains("Permitted values: {values}.") and screen.contains("Permitted shifts: {shifts}.")
}

// Choosing

test "the block is every pair within the first set, and both are marked" {
  screen = screen_after(equities)
  expect screen.contains("a:US eq   a:EU eq   a:EM eq    Credit")
  expect screen.contains(" a:US eq     1.0000   #0.8000   #0.7000    0.6500")
  expect screen.count("#") == 6 and screen.count("a:") == 6
  expect screen_after("{equities}a").count("#") == 2
}

test "with a second set, it's every pair with one asset from each" {
  screen = screen_after("{equities}jjb")
  expect screen.contains(" b:Bonds   #-0.3000  #-0.2800  #-0.2200   -0.0500    1.0000")
  expect screen.count("#") == 6
  expect not screen_after("bjb").contains("#")
}

test "the sets may overlap, and every mark fits on 80 by 24" {
  screen = screen_after("{to_cell(4, 0)}-.9\r ab{equities}b")
  expect screen.contains(
    "ab:Bonds  #*-0.9000! #-0.2800  #-0.2200   -0.0500!   1.0000    0.3000   -0.2000\n"
  )
  expect screen.contains("   Oil       0.3000") and screen.contains("ab:EM eq")
}

test "Esc empties both sets, if there's nothing else to cancel" {
  expect screen_after("ajbk{escape}") == screen_after("")
  var editor = Editor()
  chosen = editor.press("-.9\rajb")
  _ = editor.press_and_wait(each("0", "?", "q", "r"))
  expect editor.press(escape) == chosen
}

test "choosing isn't an edit, for undo or quitting" {
  screen = screen_after("]{equities}uu")
  expect screen.contains("nothing to undo") and screen.count("#") == 6

  var editor = Editor()
  _ = editor.press("{equities}q")
  expect editor.session.has_quit()
}

test "A and B add a whole sector, and take nothing out" {
  var editor = Editor(sectors_file: sectors_file)
  _ = editor.press("AAjjAjjB")
  expect editor.app.block.first == Set.of([0, 1, 2, 3])
    and editor.app.block.second == Set.of([4, 5])
  expect screen_after("A").count("#") == 42
}

// Editing

test "a value goes into the whole block, wherever the cursor is, as one step of undo" {
  var editor = Editor()
  _ = editor.press(equities + each("", "ll", "jjjj"))
  expect editor.press(each("0.9\r", pasted("0.9") + "\r")).starts_with(" VALID")
  expect editor.first_three_cells() == [9000, 9000, 9000]
  expect editor.app.current.matrix.differences(scenario.sample().matrix).size == 3
  expect editor.press(".9\ru").count("#") == 6 and editor.first_three_cells() == [8000, 7000, 7200]
}

test "an edit leaves locked cells alone, and Space locks the whole block" {
  var editor = Editor()
  expect editor.press(" {equities}0.9\r").contains("Left 1 locked cell alone.")
  expect editor.first_three_cells() == [8000, 9000, 9000]
  expect editor.press(" ").count("#*") == 6
  expect editor.press(each("]", "0", "s", "<")).contains("Every cell of the block is locked")
  expect editor.first_three_cells() == [8000, 9000, 9000] and editor.app.mode is :browsing
  _ = editor.press("u")
  expect editor.app.locks.keys() == [Cell { row: 1, column: 0 }]
  expect editor.press("s-.10004\r").contains("Rounded to -0.1000. Left 1 locked cell alone.")
}

test "Space unlocks a block that's all locked, and no other cell" {
  var editor = Editor()
  _ = editor.press("{to_cell(4, 0)} {equities}  ")
  expect editor.app.locks.keys() == [Cell { row: 4, column: 0 }]
}

test "a shift past 1 or -1 changes nothing, and names the cell" {
  var editor = Editor()
  expect editor.press("{equities}s0.25\r").contains("US eq × EU eq would go past 1.")
  expect editor.press("s-1.75\r").contains("US eq × EM eq would go past -1.")
  expect editor.press("u").contains("nothing to undo")
  expect editor.press("s0.2\r").starts_with(" INVALID")
  expect editor.press(each("]", "}")).contains("US eq × EU eq would go past 1.")
  expect editor.first_three_cells() == [10_000, 9000, 9200]

  // A locked cell doesn't go anywhere.
  _ = editor.press("{escape}{to_cell(1, 0)} {equities}]")
  expect editor.first_three_cells() == [10_000, 9100, 9300]
}

test "a pair that's in the block both ways is shifted once, and one asset makes no block" {
  var editor = Editor()
  _ = editor.press("kabjabjb]")
  expect editor.first_three_cells() == [8100, 7100, 7300]
  expect editor.press("{escape}{to_cell(5, 0)}aj]").contains("Oil × US eq = 0.3100")
  expect editor.app.current.matrix.differences(scenario.sample().matrix).size == 4
}

// The panel and its ranges

test "the block's panel has its ranges and their risk, and follows edits and undo" {
  var editor = Editor()
  first = editor.press(equities)
  expect first.contains("Block: 3 cells, 0 locked") and not first.contains(" × ")
  expect shows_ranges(first, "0.1711 to 0.9759", "-0.5689 to 0.1960")
  expect first.contains("10.68% at -0.5689, and 12.31% at 0.1960.")
  second = editor.press("0.9\r")
  expect shows_ranges(second, "0.1711 to 0.9759", "-0.7289 to 0.0759")
  expect second.contains("Portfolio volatility: 12.24%")
  expect editor.press("u") == first and editor.press("U") == second
}

test "the ranges take locked cells as they stand, and a block that's all locked has none" {
  var editor = Editor()
  first = editor.press(" {equities}")
  expect first.contains("Block: 3 cells, 1 locked")
  expect shows_ranges(first, "-0.0614 to 0.9285", "-0.7681 to 0.2186")
  locked = editor.press(" ")
  expect locked.contains("3 cells, 3 locked") and locked.contains("Portfolio volatility: 11.91%")
  expect not ["Permitted", "makes the matrix valid", "Across"].any(word => locked.contains(word))
  expect editor.press("u") == first

  // The risk that's shown for an end is the one that going there gives.
  expect first.contains("12.21% at 0.2186")
  expect editor.press(">").contains("Portfolio volatility: 12.21%")
}

test "> takes one sector against another as far as it can go" {
  var editor = Editor(sectors_file: sectors_file)
  screen = editor.press("A{to_cell(5, 0)}B")
  expect screen.contains("Block: 6 cells")
  expect shows_ranges(screen, "-0.5140 to 0.5346", "-0.4040 to 0.5795")
  expect editor.press(">e").contains("Exported")
  saved = exported_scenario().matrix
  expect [saved.get(0, 4), saved.get(2, 5), saved.get(4, 5)] == [2795, 7795, 3000]
  expect editor.press("}").starts_with(" INVALID")
}

test "an invalid matrix has ranges too, and > can mend it" {
  var editor = Editor()
  expect editor.press("{equities}s0.2\r").contains("Permitted shifts: -0.7689 to -0.0040.")
  expect editor.press(">").starts_with(" VALID")
    and editor.first_three_cells() == [9960, 8960, 9160]
}

test "either range may be empty, and says so" {
  var editor = Editor()
  screen = editor.press("{to_cell(4, 0)}0.7\rb{equities}")
  expect screen.contains("Permitted values: -0.6488 to 0.5665.")
  expect screen.contains("No shift of this block") and not screen.contains("Across")
  before = editor.app.current.matrix
  expect editor.press(each("<", ">")).contains("No shift is permitted")
  expect editor.app.current.matrix == before

  neither = editor.press("{escape}{to_cell(3, 0)}bjjaja")
  expect neither.contains("No value of this block") and neither.contains("No shift of this block")
}

test "uncorrelated assets can go down together until they're singular" {
  var editor = Editor(uncorrelated(5))
  screen = editor.press("A")
  expect screen.contains("Block: 10 cells")
  expect shows_ranges(screen, "-0.2500 to 1.0000", "-0.2500 to 1.0000")
  expect editor.press("<").starts_with(" VALID  Smallest eigenvalue exactly 0.  Singular")
  expect editor.app.current.matrix == samples.uniform(5, -2500)

  var four = Editor(uncorrelated(4))
  expect shows_ranges(four.press("A"), "-0.3333 to 1.0000", "-0.3333 to 1.0000")
}

test "with no sectors file, A chooses the whole matrix" {
  var editor = Editor()
  screen = editor.press("A")
  expect screen.contains("Block: 21 cells")
  expect shows_ranges(screen, "-0.1666 to 1.0000", "-0.3232 to 0.1929")
  expect screen.contains("5.57% at -0.3232, and 14.42% at 0.1929.")
  _ = editor.press("q")
  expect editor.session.has_quit()
}

test "the matrix, its conflicts and the block's panel all fit on 80 by 24" {
  screen = screen_after("A-.9\r{escape}c {to_cell(0, 0)}A-.9\rc")
  for part in ["a:Oil   ", "3. ", "Permitted values", "Across the shifts", "Esc clear"] {
    expect screen.contains(part)
  }
}
