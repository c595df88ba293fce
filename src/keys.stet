// What each key does.
import extra/term_ui as ui
import extra/tui { Event, Key }
import ./app { App }
import ./repair { keeps_locks }

// These are 0.01 and 0.0001.
const coarse_step = 100
const fine_step = 1

const page = 10

// Returns false for an event that's left to the terminal library, such as Ctrl-Z.
pub fn handle(edit app: App, event: Event) -> Bool {
  spec before = old app

  // Enter gives the user the matrix that was previewed. Until then, no key changes theirs.
  claim if before.mode is :previewing(preview) {
    app.current.matrix
      == if event is :key(:enter, :plain) { preview.repair.matrix } else { before.current.matrix }
  }

  claim if before.mode is :repairing(_) { app.current.matrix == before.current.matrix }

  // No key but undo and redo changes a locked cell.
  claim (before.mode is :browsing and event is :key(:char('u' | 'U'), :plain))
    or keeps_locks(app.current.matrix, before.current.matrix, before.locks.value)

  if event is :paste(pasted) {
    if app.mode is :browsing { app.show_typed("") }
    if app.mode is :typing(text) { app.show_typed(text + pasted.trim()) }
    return true
  }

  :key(key, :plain) = event else return false
  app.notice = none
  match app.mode {
    :browsing => browse(edit app, key)
    :typing(text) => type_value(edit app, text, key)
    :confirming_replace => if key is :char('y') {
      app.export(is_confirmed: true)
    } else {
      app.cancel()
    }
    :repairing(_) => if key is :escape { app.cancel() }
    :previewing(_) => review_repair(edit app, key)
    :showing_help => app.cancel()
    :confirming_quit => if key is :char('y') { ui.quit() } else { app.cancel() }
  }

  true
}

fn browse(edit app: App, key: Key) {
  match key {
    :char('0'..='9' | '-' | '+' | '.') => if key is :char(first) { app.show_typed("{first}") }
    :enter => app.show_typed("")
    :char('[') => app.nudge(-coarse_step)
    :char(']') => app.nudge(coarse_step)
    :char('{') => app.nudge(-fine_step)
    :char('}') => app.nudge(fine_step)
    :char('<') => app.set_to_end(:low)
    :char('>') => app.set_to_end(:high)
    :char('c') => app.go_to_next_conflict()
    :tab => app.go_to_next_cell_in_conflict()
    :char(' ') => app.toggle_lock()
    :char('u') => app.undo()
    :char('U') => app.redo()
    :char('?') => app.show_help()
    :char('r') => app.start_repair(:block)
    :char('e') => app.export()
    :char('q') => if app.has_unexported_changes() { app.ask_before_quitting() } else { ui.quit() }
    else => move_cursor(edit app, key)
  }
}

fn review_repair(edit app: App, key: Key) {
  match key {
    :enter => app.accept_repair()
    :char('w') => app.widen_repair()
    :escape | :char('q') => app.cancel()
    else => move_cursor(edit app, key)
  }
}

fn move_cursor(edit app: App, key: Key) {
  match key {
    :up | :char('k') => app.move_by(-1, 0)
    :down | :char('j') => app.move_by(1, 0)
    :left | :char('h') => app.move_by(0, -1)
    :right | :char('l') => app.move_by(0, 1)
    :page_up => app.move_by(-page, 0)
    :page_down => app.move_by(page, 0)
    :home => app.move_by(0, -app.names.size)
    :end => app.move_by(0, app.names.size)
    else => {}
  }
}

fn type_value(edit app: App, text: Str, key: Key) {
  match key {
    :char(next) => app.show_typed("{text}{next}")
    :backspace => app.show_typed(text.first_bytes(max(text.size - 1, 0)))
    :enter => app.enter(text)
    :escape => app.cancel()
    else => {}
  }
}
