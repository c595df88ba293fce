// What the screen says about the matrix: its verdict, a cell's range, the risk and the conflicts.
import system { FakeDisk }
import ../matrix { Matrix }
import ../scenario { Scenario }
import ./editor { Editor, numbered, screen_after, uncorrelated }

with Fs, Disk, FileInfo, FileControl = FakeDisk.new()

// Assets 0 to 2 are in one conflict, and assets 3 to 6 in another.
fn two_conflicts() -> Scenario {
  matrix = Matrix.filled_by(8, (row, column) => {
    if row < 3 { -6000 } else if column >= 3 and row < 7 { -4000 } else { 0 }
  })

  numbered(matrix)
}

// The lines of the panel of conflicts, without its border.
fn listed_groups(screen: Str) -> List<Text> {
  lines = screen.lines()
  title = lines.find_where(line => line.contains("Can't all be true")) else return []
  below = lines[title + 1..]
  count = below.find_where(line => line.starts_with("╰")) else panic("the panel has a border")
  below[..count].map(line => line.replace("│", "").words().list().join(" "))
}

// The verdict and the selected cell

test "the verdict follows each edit" {
  var editor = Editor(uncorrelated(3))
  expect editor.press("").starts_with(" VALID  Smallest eigenvalue 1.000000.")
  expect editor.press(".6\rj.8\r").starts_with(" VALID  Smallest eigenvalue exactly 0.  Singular")
  expect editor.press("l-.5\r").starts_with(" INVALID  Smallest eigenvalue -0.2")
  expect editor.press(".5001\rh.5\rk1\r").starts_with(" INVALID  Smallest eigenvalue just below 0.")
}

test "the range follows the cursor, and < and > go to its ends" {
  var editor = Editor(uncorrelated(3))
  expect editor.press(".9\rj.9\rl").contains("Permitted: 0.6200 to 1.0000. It's 0.6200 too low.")
  screen = editor.press("<")
  expect screen.contains("A2 × A1 = 0.6200") and screen.starts_with(" VALID")
  expect screen.contains("··●━━━━━━━━━━━━━ +1")
  expect editor.press("\{").starts_with(" INVALID")
  expect editor.press(">h").contains("Permitted: 0.9000 to 0.9000.")
}

test "a cell that can't mend the matrix has no range" {
  var editor = Editor(uncorrelated(4))
  screen = editor.press(".9\rj.9\rj<")
  expect screen.contains("No value of this cell alone") and screen.contains("has no range")
}

test "it shows what the cell does to the portfolio's risk" {
  var editor = Editor(uncorrelated(2))
  expect editor.press("").contains("Portfolio volatility: 14.14%.")
  screen = editor.press(".5\r")
  expect screen.contains("Portfolio volatility: 17.32%, from 14.14% as opened.")
  expect screen.contains("0.00% at -1.0000, and 20.00% at 1.0000.")
  expect screen_after("-.9\r").contains("can't be trusted")
}

// Conflicts

test "a conflict is listed, and its cells are marked" {
  var editor = Editor(uncorrelated(4))
  screen = editor.press(".9\rj.8\r")
  expect screen.contains("▶ 1. A0 × A1 0.9000, A0 × A2 0.8000, A1 × A2 0.0000")
  expect screen.contains("A0   1.0000   0.9000!  0.8000!  0.0000\n") and screen.count("!") == 6
  expect not editor.press("<").contains("!")
  expect editor.press("c").contains("There are no conflicts")
}

test "conflicts are mended one at a time" {
  var editor = Editor(two_conflicts())
  expect editor.press("c").contains("▶ 2. The correlations among these 4: A3, A4, A5, A6")
  expect editor.press("c").contains("For its group alone: -0.2800 to 1.0000. It's 0.3200 too low.")
  expect editor.press("<").contains("Can't all be true: 1 group")
  expect editor.press("c<").starts_with(" VALID")
}

test "Tab goes round the cells of a group" {
  var editor = Editor(two_conflicts())
  for title in ["╭ A2 × A0", "╭ A2 × A1", "╭ A1 × A0"] { expect editor.press("\t").contains(title) }
}

test "the selected group wraps, so that long names don't hide its values" {
  names: List<Text> = ["US investment grade", "European high yield", "Emerging sovereign"]
  var editor = Editor(scenario.uncorrelated(names))
  expect editor.press(".9\rj.8\r").contains("sovereign 0.0000")
}

test "the list of groups turns a page after three" {
  matrix = Matrix.filled_by(12, (row, column) => {
    if row / 3 == column / 3 { -9000 + 1000 * (row / 3) } else { 0 }
  })

  first_page: List<Text> = [
    "▶ 1. A0 × A1 -0.9000, A0 × A2 -0.9000, A1 × A2 -0.9000",
    "2. A3 × A4 -0.8000, A3 × A5 -0.8000, A4 × A5 -0.8000",
    "3. A6 × A7 -0.7000, A6 × A8 -0.7000, A7 × A8 -0.7000",
  ]

  var editor = Editor(numbered(matrix), (80, 30))
  screen = editor.press("")
  expect screen.contains("Can't all be true: 4 groups") and listed_groups(screen) == first_page
  expect listed_groups(editor.press("ccc"))
    == ["▶ 4. A9 × A10 -0.6000, A9 × A11 -0.6000, A10 × A11 -0.6000"]
  expect listed_groups(editor.press("c")) == first_page
}
