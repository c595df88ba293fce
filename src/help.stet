// The list of keys.
import extra/term_ui as ui
import extra/tui { Event, Run, Style }

const keys: List<(Text, Text)> = [
  ("arrows, h j k l", "move, as do Home, End, Page Up and Page Down"),
  ("0-9 - . Enter", "type a value"),
  ("s", "shift it by an amount from -2 to 2"),
  ("[ ]", "lower or raise it by 0.01"),
  ("\{ }", "lower or raise it by 0.0001"),
  ("< >", "set it to an end of its range, or of a block's shifts"),
  ("Space", "lock or unlock it (* marks a locked cell)"),
  ("a b", "put this row in a block's set a or b, or take it out"),
  ("A B", "add this row's whole sector to set a or b"),
  ("Esc", "empty both sets. Until then, edits act on the block (#)"),
  ("c", "go to the next conflict (! marks its cells)"),
  ("Tab", "go to the next cell of this conflict"),
  ("r", "preview a repair (~ marks what it changes)"),
  ("u U", "undo, redo"),
  ("e", "export, if the matrix is valid"),
  ("q", "quit"),
]

// While a dialog is open, `ui.on_event` only works inside it, so this takes the editor's handler.
pub fn show(handle: fn(Event) -> Bool) {
  ui.dialog("help", "Keys", width: :fixed(76), () => {
    ui.on_event(handle)
    for (key, meaning) in keys {
      ui.styled_text([
        Run { text: key.pad_end(17), style: Style { bold: true } },
        Run { text: meaning },
      ])
    }
  })
}
