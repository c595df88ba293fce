// Random keys, checked against the rules and against plain models.
import random
import system { FakeDisk }
import ../cell_range
import ../correlation { Correlation }
import ../matrix { Cell, Matrix }
import ../model
import ../range { Range }
import ../samples
import ./editor { Editor, escape, exported_scenario, numbered }

with Fs, Disk, FileInfo, FileControl = FakeDisk.new()

const moves = ["h", "j", "k", "l", "c", "\t", " ", " ", "[", "}", "<", ">", "1\r", "-.9\r", ".9\r"]
const commands = ["r", "r\r", "w", "\r", escape, "u", "U", "e", "y", "?", "é", "\x7f"]

const choices = ["j", "j", "k", "l", "h", "a", "a", "b", "A", "B", escape, " ", "u", "U", "r\r"]
const edits = [".3\r", "-1\r", "s-.45\r", "]", "\{", "<", ">"]

// A plain model of the block.
fn pairs(first: Set<Size>, second: Set<Size>) -> Set<Cell> {
  var cells = Set<Cell>()
  for a in first {
    for b in if second.is_empty() { first } else { second } {
      if Cell.at(a, b) is some(cell) { cells.add(cell) }
    }
  }

  cells
}

// Returns none if a cell would go past 1 or -1.
fn edited(matrix: Matrix, cells: Set<Cell>, value: fn(Int) -> Int) -> Matrix? {
  var after = copy matrix
  for cell in cells { after.set(cell, try Correlation.of(value(matrix.at(cell)))) }
  after
}

// Checks a range at its ends, just outside them, and at some other amounts.
fn check_range(range: Range?, edit rng: random.Rng, after: fn(Int) -> Matrix?) {
  var amounts = List.filled_by(5, _ => rng.below(20_001) - 10_000)
  if range is some(ends) {
    amounts.extend([ends.low - 1, ends.low, ends.high, ends.high + 1])
  }

  for amount in amounts {
    expect (after(amount) is some(matrix) and model.is_possible(matrix))
      == (range is some(ends) and ends.low <= amount <= ends.high)
  }
}

test "the rules hold whatever keys are pressed, on a screen of any size" {
  seed = u64(each(0..30))
  var rng = random.new(seed)
  matrix = samples.small(seed)
  var editor = Editor(numbered(matrix), (1 + rng.below(90), 1 + rng.below(30)))
  for _ in 0..60 {
    typed = if rng.below(3) > 0 {
      moves[rng.below(moves.size)]
    } else {
      commands[rng.below(commands.size)]
    }

    (before, locks) = (editor.app.current.matrix, editor.app.locks)
    for key in typed.chars { _ = editor.press_and_wait("{key}") }

    now = editor.app.current.matrix
    expect editor.app.current.is_valid() == model.is_possible(now)
    if typed != "u" and typed != "U" { expect locks.all(cell => now.at(cell) == before.at(cell)) }
    if editor.app.selected() is some(cell) {
      expect editor.app.range == cell_range.permitted(now, cell)
    }

    if Fs.files.has("out.csv") { expect model.is_possible(exported_scenario().matrix) }
  }
}

test "a block's edits and ranges agree with a plain model, whatever keys are pressed" {
  var edit_count = 0
  for seed in u64(0)..40 {
    var rng = random.new(seed)
    matrix = samples.small(seed)
    var editor = Editor(numbered(matrix), (1 + rng.below(90), 1 + rng.below(30)))
    for _ in 0..60 {
      app = copy editor.app
      before = app.current.matrix
      unlocked = pairs(app.block.first, app.block.second).difference(app.locks.value)
      if not unlocked.is_empty() {
        check_range(app.stress.values, edit rng, value => edited(before, unlocked, _ => value))
        check_range(
          app.stress.shifts,
          edit rng,
          shift => edited(before, unlocked, now => now + shift),
        )
      }

      if pairs(app.block.first, app.block.second).is_empty() or rng.below(2) == 0 {
        for key in choices[rng.below(choices.size)].chars { _ = editor.press_and_wait("{key}") }
        if editor.app.mode is :typing(_, _) { _ = editor.press(escape) }
        continue
      }

      typed = edits[rng.below(edits.size)]
      _ = editor.press(typed)
      expected = edited(before, unlocked, now => match typed {
        ".3\r" => 3000
        "-1\r" => -10_000
        "s-.45\r" => now - 4500
        "]" => now + 100
        "\{" => now - 1
        "<" => now + (app.stress.shifts?.low else 0)
        else => now + (app.stress.shifts?.high else 0)
      })

      expect editor.app.current.matrix == (expected else before) and editor.app.block == app.block
      if editor.app.current.matrix != before { edit_count += 1 }
    }
  }

  expect edit_count > 200
}
