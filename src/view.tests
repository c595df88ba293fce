// These tests type into the editor, with no terminal.
import system { FakeDisk }
import unicode
import ./matrix { Matrix }
import ./scenario { Scenario }
import ./screen_tests/editor {
  Editor, end, escape, home, numbered, page_down, page_up, pasted, screen_after, uncorrelated,
}

with Fs, Disk, FileInfo, FileControl = FakeDisk.new()

test "a value that's typed is mirrored" {
  screen = screen_after("-.25\r")
  expect screen.contains("US eq    1.0000  -0.2500") and screen.contains("EU eq   -0.2500!  1.0000")
  expect screen_after("kl-.25\r").count("-0.2500") == screen.count("-0.2500")
}

test "the diagonal can't be changed" {
  screen = screen_after("k" + each("0", "\r", "["))
  expect screen.contains("always 1") and screen.contains("US eq    1.0000")
}

test "a value that's refused can be corrected" {
  var editor = Editor()
  expect editor.press("0.5x\r").contains(`"0.5x" isn't a number`)
  expect editor.press("\x7f5\r").contains("EU eq    0.5500")
  expect editor.press("1.5\r").contains(`"1.5" isn't between -1 and 1`)
  expect editor.press(escape).contains("EU eq    0.5500")
}

expect screen_after("0.123456\r").contains("Rounded to 0.1235.")
expect screen_after("]]\{").contains("EU eq    0.8199")
expect screen_after("0.995\r]").contains("EU eq    1.0000!  1.0000")

test "a large matrix scrolls to the cursor" {
  var editor = Editor(uncorrelated(40))
  expect not editor.press("").contains("A39")
  screen = editor.press("j".repeat(50) + "l".repeat(38) + ".5\r")
  expect screen.contains("0.5000   1.0000") and screen.contains("A39")
}

test "the verdict follows each edit" {
  var editor = Editor(uncorrelated(3))
  expect editor.press("").starts_with(" VALID  Smallest eigenvalue 1.000000.")
  expect editor.press(".6\rj.8\r").starts_with(" VALID  Smallest eigenvalue exactly 0.  Singular")
  expect editor.press("l-.5\r").starts_with(" INVALID  Smallest eigenvalue -0.2")
  expect editor.press(".5001\rh.5\rk1\r").starts_with(" INVALID  Smallest eigenvalue just below 0.")
}

test "it asks before quitting only if there's something to lose" {
  for (typed, has_quit) in [
    ("q", true),
    ("]q", false),
    ("]qn", false),
    ("]qy", true),
    ("]eq", true),
    ("][q", true),
    ("]e[q", false),
  ] {
    var editor = Editor()
    Fs.files.clear()
    _ = editor.press(typed)
    expect editor.session.has_quit() == has_quit
  }
}

test "the range follows the cursor, and < and > go to its ends" {
  var editor = Editor(uncorrelated(3))
  expect editor.press(".9\rj.9\rl").contains("Permitted: 0.6200 to 1.0000. It's 0.6200 too low.")
  screen = editor.press("<")
  expect screen.contains("A2 × A1 = 0.6200") and screen.starts_with(" VALID")
  expect screen.contains("··●━━━━━━━━━━━━━ +1")
  expect editor.press("\{").starts_with(" INVALID")
  expect editor.press(">h").contains("Permitted: 0.9000 to 0.9000.")
}

test "a cell that can't mend the matrix has no range" {
  var editor = Editor(uncorrelated(4))
  screen = editor.press(".9\rj.9\rj<")
  expect screen.contains("No value of this cell alone") and screen.contains("has no range")
}

test "it shows what the cell does to the portfolio's risk" {
  var editor = Editor(uncorrelated(2))
  expect editor.press("").contains("Portfolio volatility: 14.14%.")
  screen = editor.press(".5\r")
  expect screen.contains("Portfolio volatility: 17.32%, from 14.14% as opened.")
  expect screen.contains("0.00% at -1.0000, and 20.00% at 1.0000.")
  expect screen_after("-.9\r").contains("can't be trusted")
}

test "a conflict is listed, and its cells are marked" {
  var editor = Editor(uncorrelated(4))
  screen = editor.press(".9\rj.8\r")
  expect screen.contains("▶ 1. A0 × A1 0.9000, A0 × A2 0.8000, A1 × A2 0.0000")
  expect screen.contains("A0   1.0000   0.9000!  0.8000!  0.0000\n") and screen.count("!") == 6
  expect not editor.press("<").contains("!")
  expect editor.press("c").contains("There are no conflicts")
}

// Assets 0 to 2 are in one conflict, and assets 3 to 6 in another.
fn two_conflicts() -> Scenario {
  matrix = Matrix.filled_by(8, (row, column) => {
    if row < 3 { -6000 } else if column >= 3 and row < 7 { -4000 } else { 0 }
  })

  numbered(matrix)
}

test "conflicts are mended one at a time" {
  var editor = Editor(two_conflicts())
  expect editor.press("c").contains("▶ 2. The correlations among these 4: A3, A4, A5, A6")
  expect editor.press("c").contains("For its group alone: -0.2800 to 1.0000. It's 0.3200 too low.")
  expect editor.press("<").contains("Can't all be true: 1 group")
  expect editor.press("c<").starts_with(" VALID")
}

test "Tab goes round the cells of a group" {
  var editor = Editor(two_conflicts())
  for title in ["╭ A2 × A0", "╭ A2 × A1", "╭ A1 × A0"] { expect editor.press("\t").contains(title) }
}

test "a locked cell is marked on both sides, and can't be edited" {
  var editor = Editor()
  expect editor.press(" ").count("*0.8000") == 2
  screen = editor.press(each("", "kl") + each("0", "\r", "]", "<"))
  expect screen.contains("This cell is locked") and screen.count("*0.8000") == 2
  expect editor.press(" ]").contains("EU eq    0.8100")
}

test "undo and redo go through edits and locks" {
  var editor = Editor()
  first = editor.press("")
  second = editor.press("-.5\r")
  third = editor.press(" ")
  expect editor.press("u") == second and editor.press("u") == first
  expect editor.press("u").contains("nothing to undo")
  expect editor.press("U") == second and editor.press("U") == third
  expect editor.press("u]U").contains("nothing to redo")
}

test "undo returns to the cell that it changes" {
  expect screen_after("]jjju").contains("EU eq × US eq = 0.8000")
}

expect screen_after("?").contains("lock or unlock")
expect screen_after("?q") == screen_after("")

expect screen_after(pasted("0.75\r\n") + "\r").contains("EU eq × US eq = 0.7500")

test "the selected group wraps, so that long names don't hide its values" {
  names: List<Text> = ["US investment grade", "European high yield", "Emerging sovereign"]
  var editor = Editor(scenario.uncorrelated(names))
  expect editor.press(".9\rj.8\r").contains("sovereign 0.0000")
}

test "a short screen still shows the cursor's row" {
  var editor = Editor(size: (50, 12))
  expect editor.press("-.9\r").contains("EU eq   -0.9000!")
}

test "with no block, s shifts the cursor's cell" {
  expect screen_after("s-1.5\r").contains("EU eq × US eq = -0.7000")
  expect screen_after("s{pasted(".1")}\r").contains("EU eq × US eq = 0.9000")
  expect screen_after("s.3\r").contains("US eq × EU eq would go past 1.")
  expect screen_after("s2.5\r").contains(`"2.5" isn't between -2 and 2`)
  expect screen_after(" s").contains("This cell is locked")
  expect screen_after("ks").count("always 1") == 2
}

test "the help lists every key, on 80 by 24" {
  screen = screen_after("?")
  for key in ["arrows", "│ s ", "│ a b ", "│ A B ", "│ Esc ", "│ q "] {
    expect screen.contains(key)
  }
}

test "a typographic minus that's sent as plain keys is refused" {
  minus = each("−", "–")
  screen = screen_after("{minus}0.5\r")
  expect screen.contains("\"{minus}0.5\" isn't a number") and screen.contains("US eq = 0.8000")
  expect screen_after("-0.5\r").contains("US eq = -0.5000")
}

// Unicode's dashes, and the other characters that stand for a minus in print or on a keyboard.
fn dashes() -> List<Char> {
  var all = "\u{ad}±˗⁃⁒∓─➖ーｰ".char_list()
  for ends in (unicode.property_ranges("Dash") else panic("it's a property")).chunks(2) {
    for code in ends[0]..=ends[1] { all.push(Char.of(u32(code)) else panic("it's a character")) }
  }

  all
}

test "a value with any dash does the same as plain keys as it does in a marked paste" {
  opening = each("", "A", "s", "\r")
  expect dashes().size > 30
  for dash in dashes() {
    screen = screen_after("{opening}{dash}0.5\r")
    expect screen == screen_after("{opening}{pasted("{dash}0.5")}\r")
    expect screen.contains("isn't a number") == (dash != '-')
  }
}

test "Home and End go along the row, and a page is ten rows" {
  var editor = Editor(uncorrelated(25))
  expect editor.press(page_down).contains("╭ A11 × A0 ")
  expect editor.press(end).contains("╭ A11 × A24 ")
  expect editor.press(page_down.repeat(2)).contains("╭ A24 × A24 ")
  expect editor.press(home).contains("╭ A24 × A0 ")
  expect editor.press(page_up).contains("╭ A14 × A0 ")
}

test "Backspace takes away a whole character, and a value may begin with +" {
  var editor = Editor()
  expect editor.press("−\x7f").contains("New value: _")
  expect editor.press("-0.5\r").contains("EU eq × US eq = -0.5000")
  expect editor.press("+0.5\r").contains("EU eq × US eq = 0.5000")
}

test "a nudge that changes nothing isn't a step of undo" {
  var editor = Editor()
  expect editor.press("0.995\r]]").contains("EU eq × US eq = 1.0000")
  expect editor.press("u").contains("EU eq × US eq = 0.9950")
  expect editor.press("u").contains("EU eq × US eq = 0.8000")
  expect editor.press("u").contains("nothing to undo")
}

// The lines of the panel of conflicts, without its border.
fn listed_groups(screen: Str) -> List<Text> {
  lines = screen.lines()
  title = lines.find_where(line => line.contains("Can't all be true")) else return []
  below = lines[title + 1..]
  count = below.find_where(line => line.starts_with("╰")) else panic("the panel has a border")
  below[..count].map(line => line.replace("│", "").words().list().join(" "))
}

test "the list of groups turns a page after three" {
  matrix = Matrix.filled_by(12, (row, column) => {
    if row / 3 == column / 3 { -9000 + 1000 * (row / 3) } else { 0 }
  })

  first_page: List<Text> = [
    "▶ 1. A0 × A1 -0.9000, A0 × A2 -0.9000, A1 × A2 -0.9000",
    "2. A3 × A4 -0.8000, A3 × A5 -0.8000, A4 × A5 -0.8000",
    "3. A6 × A7 -0.7000, A6 × A8 -0.7000, A7 × A8 -0.7000",
  ]

  var editor = Editor(numbered(matrix), (80, 30))
  screen = editor.press("")
  expect screen.contains("Can't all be true: 4 groups") and listed_groups(screen) == first_page
  expect listed_groups(editor.press("ccc"))
    == ["▶ 4. A9 × A10 -0.6000, A9 × A11 -0.6000, A10 × A11 -0.6000"]
  expect listed_groups(editor.press("c")) == first_page
}
