// What e writes, when it refuses, and when it asks first.
import system { FakeDisk }
import ../correlation { Places }
import ../matrix { Matrix }
import ../model
import ../samples
import ../scenario { Scenario }
import ./editor {
  Editor, equities, exported_lines, exported_scenario, numbered, to_cell, uncorrelated,
}

with Fs, Disk, FileInfo, FileControl = FakeDisk.new()

// Types values for US eq with EU eq, Bonds and Gold, and for Credit with Bonds.
const awkward_values =
  "0.8149\r{to_cell(4, 0)}-0.305\r{to_cell(5, 0)}0.125\r{to_cell(4, 3)}-0.004\r"

// What's written

test "only a valid matrix is exported" {
  var editor = Editor(uncorrelated(3))
  expect editor.press(".6\rj.8\rl.9601\re").contains("Not exported: the matrix is invalid")
  expect not Fs.files.has("out.csv")

  // This is invalid as it's typed, but not as it's saved.
  expect editor.press(".96004\re").contains("Exported to out.csv")
  saved =
    "asset,A0,A1,A2\nA0,1.0000,0.6000,0.8000\nA1,0.6000,1.0000,0.9600\nA2,0.8000,0.9600,1.0000\n"
  expect Fs.files["out.csv"] == saved
  expect editor.press("}e").contains("Not exported") and Fs.files["out.csv"] == saved
}

test "the file has the names and the values that are on the screen" {
  seed = u64(each(0..20))
  matrix = samples.small(seed)
  size = matrix.size()
  names = List.filled_by(size, at => copy ["Zinc", "Tin", "Lead", "Gold", "Iron", "Coal"][at])
  var editor = Editor(Scenario { names, matrix }, (100, 40))
  screen = editor.press_and_wait("-.3\rj]u}r")
  if screen.starts_with(" PREVIEW") { _ = editor.press("\r") }

  screen_lines = editor.press("e").lines()[1..size + 2].map(line => line.words().list().join(","))
  expect Fs.files["out.csv"] == "asset,{screen_lines.join("\n")}\n"
}

test "a single asset has nothing to edit, but can be exported" {
  var editor = Editor(uncorrelated(1))
  expect editor.press("jl<r ce").contains("Exported")
    and Fs.files["out.csv"] == "asset,A0\nA0,1.0000\n"
}

test "an export that fails says why, and the changes still count as unexported" {
  Fs.free_bytes = 0
  var editor = Editor()
  expect editor.press("]e").contains("Not exported: out.csv")
  expect editor.press("q").contains("Quit anyway?")
}

// Replacing a file

test "it asks once before it replaces a file" {
  Fs.files["out.csv"] = copy "precious".bytes
  var editor = Editor()
  expect editor.press("e").contains("out.csv already exists")
  _ = editor.press("n")
  expect Fs.files["out.csv"] == "precious"
  expect editor.press("ey").contains("Exported")
  expect editor.press("]e").contains("Exported") and Fs.files["out.csv"].contains("0.8100")
}

test "it asks before it replaces what another editor has exported since" {
  var mine = Editor(), theirs = Editor(uncorrelated(2))
  expect mine.press("e").contains("Exported") and theirs.press(".5\rey").contains("Exported")
  expect mine.press("]e").contains("out.csv already exists")
  expect Fs.files["out.csv"] == "asset,A0,A1\nA0,1.0000,0.5000\nA1,0.5000,1.0000\n"
  expect mine.press("y").contains("Exported") and Fs.files["out.csv"].contains("0.8100")
}

test "it asks whatever has changed in the file, and doesn't if it's gone" {
  var editor = Editor()
  _ = editor.press("e")
  mine = copy Fs.files["out.csv"]
  changed = each(mine.replace("0.8000", "0.8001"), concat([mine, "\n"]), [], [0xff])
  Fs.files["out.csv"] = changed
  expect editor.press("e").contains("already exists") and Fs.files["out.csv"] == changed

  Fs.files.clear()
  expect editor.press("ne").contains("Exported") and Fs.files["out.csv"] == mine
}

test "a rounded export is replaced without asking, and isn't a step of undo" {
  var editor = Editor(places: 2)
  expect editor.press("e{equities}s0.0555\re").contains("Exported")
  expect exported_lines()[2] == "EU eq,0.86,1.00,0.78,0.60,-0.28,0.08,0.28"
  expect editor.press("e").contains("Exported") and editor.first_three_cells() == [8555, 7555, 7755]
  _ = editor.press("u")
  expect editor.first_three_cells() == [8000, 7000, 7200]

  var reopened = Editor(exported_scenario())
  expect reopened.press("").contains("EU eq × US eq = 0.8600")
}

test "it asks before it replaces the same matrix in other places" {
  var mine = Editor(places: 2), theirs = Editor()
  expect mine.press("e").contains("Exported") and theirs.press("ey").contains("Exported")
  expect mine.press("e").contains("already exists") and exported_lines()[1].contains("0.8000")
}

test "it doesn't ask to replace a file with what it can't export" {
  Fs.files["out.csv"] = copy "precious".bytes
  var editor = Editor(uncorrelated(3), places: 1)
  expect editor.press(".9\rj.9\rl.64\re").contains("once rounded to 1 place.")
  _ = editor.press("y")
  expect Fs.files["out.csv"] == "precious"
}

// Fewer places

test "an export with fewer places says how many" {
  var two = Editor(places: 2), one = Editor(places: 1)
  expect two.press("e").contains("Exported to out.csv, with 2 places saved.")
  expect exported_lines()[0] == "asset,US eq,EU eq,EM eq,Credit,Bonds,Gold,Oil"
  expect exported_lines()[1] == "US eq,1.00,0.80,0.70,0.65,-0.30,0.05,0.30"
  expect one.press("ey").contains("Exported to out.csv, with 1 place saved.")
  expect exported_lines()[4] == "Credit,0.7,0.6,0.6,1.0,-0.1,0.1,0.4"
}

test "the file is rounded, and the screen isn't" {
  var editor = Editor(places: 2)
  _ = editor.press(awkward_values)
  screen = editor.press("e")
  expect exported_lines()[1] == "US eq,1.00,0.81,0.70,0.65,-0.31,0.13,0.30"
  expect exported_lines()[5] == "Bonds,-0.31,-0.28,-0.22,0.00,1.00,0.30,-0.20"
  expect ["0.8149", "-0.3050", "0.1250", "-0.0040"].all(value => screen.count(value) >= 2)
  _ = editor.press("q")
  expect editor.session.has_quit()
}

test "three places keep what two would round" {
  var editor = Editor(places: 3)
  _ = editor.press("{awkward_values}e")
  expect exported_lines()[1] == "US eq,1.000,0.815,0.700,0.650,-0.305,0.125,0.300"
  expect exported_lines()[5] == "Bonds,-0.305,-0.280,-0.220,-0.004,1.000,0.300,-0.200"
}

test "a valid matrix isn't exported if rounding would make it impossible" {
  // With 0.9 and 0.91, the third correlation has to be at least 0.6383. With 0.9 and 0.9051, 0.63.
  var editor = Editor(uncorrelated(3), places: 2)
  _ = editor.press(each("", "e"))
  before = copy Fs.files
  screen = editor.press(".9\rj.9051\rl.63\re")
  expect screen.starts_with(" VALID") and Fs.files == before
  expect screen.contains("your matrix is valid, but wouldn't be once rounded to 2 places.")
  expect editor.press("q").contains("Quit anyway?")
  expect editor.press("n]e").contains("Exported") and exported_lines()[3] == "A2,0.91,0.64,1.00"
}

test "an invalid matrix isn't exported, even if rounding would mend it" {
  var editor = Editor(uncorrelated(3), places: 2)
  expect editor.press(".6\rj.8\rl.9601\re").contains("Not exported: the matrix is invalid.")
  expect not Fs.files.has("out.csv")
}

test "it warns if the file is singular, which the screen's matrix may not be" {
  var editor = Editor(uncorrelated(2), places: 2)
  expect not editor.press(".9949\re").contains("ingular")
  screen = editor.press("}e")
  expect screen.contains("with 2 places saved. The file is singular")
  expect not screen.contains("Singular") and exported_lines()[1] == "A0,1.00,1.00"

  // With four, the top line says so already.
  var four = Editor(uncorrelated(2))
  expect four.press("1\rey").contains("Exported to out.csv.\n")
}

test "e saves just when the matrix and its rounding are both possible, and changes neither" {
  places: Places = each(1, 2, 3)
  step = [1000, 100, 10][places - 1]
  var saved = 0, refused = 0
  for seed in u64(0)..200 {
    matrix = samples.small(seed)
    rounded = Matrix.filled_by(matrix.size(), (row, column) => {
      value = matrix.get(row, column)
      value.sign() * ((value.abs() + step / 2) / step * step)
    })

    Fs.files.clear()
    var editor = Editor(numbered(matrix), places: places)
    screen = editor.press(" e")
    expect editor.app.current.matrix == matrix and editor.app.locks.size == 1
    if model.is_possible(matrix) and model.is_possible(rounded) {
      expect exported_scenario().matrix == rounded
      expect screen.contains("The file is singular") == model.is_singular(rounded)
      saved += 1
    } else {
      expect not Fs.files.has("out.csv")
      if model.is_possible(matrix) { refused += 1 }
    }
  }

  expect saved > 50 and refused > 0
}
