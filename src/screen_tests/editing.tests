// Moving about, editing one cell, undo, the help and quitting.
import system { FakeDisk }
import unicode
import ./editor {
  Editor, end, escape, home, page_down, page_up, pasted, screen_after, uncorrelated,
}

with Fs, Disk, FileInfo, FileControl = FakeDisk.new()

// Unicode's dashes, and the other characters that stand for a minus in print or on a keyboard.
fn dashes() -> List<Char> {
  var all = "\u{ad}±˗⁃⁒∓─➖ーｰ".char_list()
  for ends in (unicode.property_ranges("Dash") else panic("it's a property")).chunks(2) {
    for code in ends[0]..=ends[1] { all.push(Char.of(u32(code)) else panic("it's a character")) }
  }

  all
}

// Moving

test "a large matrix scrolls to the cursor" {
  var editor = Editor(uncorrelated(40))
  expect not editor.press("").contains("A39")
  screen = editor.press("j".repeat(50) + "l".repeat(38) + ".5\r")
  expect screen.contains("0.5000   1.0000") and screen.contains("A39")
}

test "a short screen still shows the cursor's row" {
  var editor = Editor(size: (50, 12))
  expect editor.press("-.9\r").contains("EU eq   -0.9000!")
}

test "Home and End go along the row, and a page is ten rows" {
  var editor = Editor(uncorrelated(25))
  expect editor.press(page_down).contains("╭ A11 × A0 ")
  expect editor.press(end).contains("╭ A11 × A24 ")
  expect editor.press(page_down.repeat(2)).contains("╭ A24 × A24 ")
  expect editor.press(home).contains("╭ A24 × A0 ")
  expect editor.press(page_up).contains("╭ A14 × A0 ")
}

// Typing, shifting and nudging

test "a value that's typed is mirrored" {
  screen = screen_after("-.25\r")
  expect screen.contains("US eq    1.0000  -0.2500") and screen.contains("EU eq   -0.2500!  1.0000")
  expect screen_after("kl-.25\r").count("-0.2500") == screen.count("-0.2500")
}

test "the diagonal can't be changed" {
  screen = screen_after("k" + each("0", "\r", "["))
  expect screen.contains("always 1") and screen.contains("US eq    1.0000")
}

test "a value that's refused can be corrected" {
  var editor = Editor()
  expect editor.press("0.5x\r").contains(`"0.5x" isn't a number`)
  expect editor.press("\x7f5\r").contains("EU eq    0.5500")
  expect editor.press("1.5\r").contains(`"1.5" isn't between -1 and 1`)
  expect editor.press(escape).contains("EU eq    0.5500")
}

test "Backspace takes away a whole character, and a value may begin with +" {
  var editor = Editor()
  expect editor.press("−\x7f").contains("New value: _")
  expect editor.press("-0.5\r").contains("EU eq × US eq = -0.5000")
  expect editor.press("+0.5\r").contains("EU eq × US eq = 0.5000")
}

expect screen_after("0.123456\r").contains("Rounded to 0.1235.")
expect screen_after("]]\{").contains("EU eq    0.8199")
expect screen_after("0.995\r]").contains("EU eq    1.0000!  1.0000")

expect screen_after(pasted("0.75\r\n") + "\r").contains("EU eq × US eq = 0.7500")

test "with no block, s shifts the cursor's cell" {
  expect screen_after("s-1.5\r").contains("EU eq × US eq = -0.7000")
  expect screen_after("s{pasted(".1")}\r").contains("EU eq × US eq = 0.9000")
  expect screen_after("s.3\r").contains("US eq × EU eq would go past 1.")
  expect screen_after("s2.5\r").contains(`"2.5" isn't between -2 and 2`)
  expect screen_after(" s").contains("This cell is locked")
  expect screen_after("ks").count("always 1") == 2
}

test "a typographic minus that's sent as plain keys is refused" {
  minus = each("−", "–")
  screen = screen_after("{minus}0.5\r")
  expect screen.contains("\"{minus}0.5\" isn't a number") and screen.contains("US eq = 0.8000")
  expect screen_after("-0.5\r").contains("US eq = -0.5000")
}

test "a value with any dash does the same as plain keys as it does in a marked paste" {
  opening = each("", "A", "s", "\r")
  expect dashes().size > 30
  for dash in dashes() {
    screen = screen_after("{opening}{dash}0.5\r")
    expect screen == screen_after("{opening}{pasted("{dash}0.5")}\r")
    expect screen.contains("isn't a number") == (dash != '-')
  }
}

// Locks and undo

test "a locked cell is marked on both sides, and can't be edited" {
  var editor = Editor()
  expect editor.press(" ").count("*0.8000") == 2
  screen = editor.press(each("", "kl") + each("0", "\r", "]", "<"))
  expect screen.contains("This cell is locked") and screen.count("*0.8000") == 2
  expect editor.press(" ]").contains("EU eq    0.8100")
}

test "undo and redo go through edits and locks" {
  var editor = Editor()
  first = editor.press("")
  second = editor.press("-.5\r")
  third = editor.press(" ")
  expect editor.press("u") == second and editor.press("u") == first
  expect editor.press("u").contains("nothing to undo")
  expect editor.press("U") == second and editor.press("U") == third
  expect editor.press("u]U").contains("nothing to redo")
}

test "undo returns to the cell that it changes" {
  expect screen_after("]jjju").contains("EU eq × US eq = 0.8000")
}

test "a nudge that changes nothing isn't a step of undo" {
  var editor = Editor()
  expect editor.press("0.995\r]]").contains("EU eq × US eq = 1.0000")
  expect editor.press("u").contains("EU eq × US eq = 0.9950")
  expect editor.press("u").contains("EU eq × US eq = 0.8000")
  expect editor.press("u").contains("nothing to undo")
}

// The help and quitting

expect screen_after("?").contains("lock or unlock")
expect screen_after("?q") == screen_after("")

test "the help lists every key, on 80 by 24" {
  screen = screen_after("?")
  for key in ["arrows", "│ s ", "│ a b ", "│ A B ", "│ Esc ", "│ q "] {
    expect screen.contains(key)
  }
}

test "it asks before quitting only if there's something to lose" {
  for (typed, has_quit) in [
    ("q", true),
    ("]q", false),
    ("]qn", false),
    ("]qy", true),
    ("]eq", true),
    ("][q", true),
    ("]e[q", false),
  ] {
    var editor = Editor()
    Fs.files.clear()
    _ = editor.press(typed)
    expect editor.session.has_quit() == has_quit
  }
}
