// What each key does.
import extra/term_ui as ui
import extra/tui { Event, Key }
import ./app { App, Preview }

// These are 0.01 and 0.0001.
const coarse_step = 100
const fine_step = 1

const page = 10

// Returns false for an event that's left to the terminal library, such as Ctrl-Z.
pub fn handle(edit app: App, event: Event) -> Bool {
  if event is :paste(pasted) {
    if app.mode is :browsing { app.start_typing("") }
    if app.mode is :typing(text) { app.mode = :typing(text + pasted.trim()) }
    return true
  }

  :key(key, :plain) = event else return false
  app.notice = none
  match app.mode {
    :browsing => browse(edit app, key)
    :typing(text) => type_value(edit app, text, key)
    :confirming_replace => if key is :char('y') {
      app.export(is_confirmed: true)
    } else {
      app.mode = :browsing
    }
    :repairing(_) => if key is :escape { app.mode = :browsing }
    :previewing(preview) => review_repair(edit app, copy preview, key)
    :showing_help => app.mode = :browsing
    :confirming_quit => if key is :char('y') { ui.quit() } else { app.mode = :browsing }
  }

  true
}

fn browse(edit app: App, key: Key) {
  match key {
    :char('0'..='9' | '-' | '+' | '.') => if key is :char(first) { app.start_typing("{first}") }
    :enter => app.start_typing("")
    :char('[') => app.nudge(-coarse_step)
    :char(']') => app.nudge(coarse_step)
    :char('{') => app.nudge(-fine_step)
    :char('}') => app.nudge(fine_step)
    :char('<') => app.set_to_end(:low)
    :char('>') => app.set_to_end(:high)
    :char('c') => app.go_to_next_conflict()
    :tab => app.go_to_next_cell_in_conflict()
    :char(' ') => app.toggle_lock()
    :char('u') => app.undo()
    :char('U') => app.redo()
    :char('?') => app.mode = :showing_help
    :char('r') => app.start_repair(:block)
    :char('e') => app.export()
    :char('q') => if app.has_unexported_changes() { app.mode = :confirming_quit } else { ui.quit() }
    else => move_cursor(edit app, key)
  }
}

fn review_repair(edit app: App, preview: Frozen<Preview>, key: Key) {
  match key {
    :enter => app.accept_repair(preview.value)
    :char('w') => app.widen_repair(preview.value)
    :escape | :char('q') => app.mode = :browsing
    else => move_cursor(edit app, key)
  }
}

fn move_cursor(edit app: App, key: Key) {
  match key {
    :up | :char('k') => app.move_by(-1, 0)
    :down | :char('j') => app.move_by(1, 0)
    :left | :char('h') => app.move_by(0, -1)
    :right | :char('l') => app.move_by(0, 1)
    :page_up => app.move_by(-page, 0)
    :page_down => app.move_by(page, 0)
    :home => app.move_by(0, -app.names.size)
    :end => app.move_by(0, app.names.size)
    else => {}
  }
}

fn type_value(edit app: App, text: Str, key: Key) {
  match key {
    :char(next) => app.mode = :typing("{text}{next}")
    :backspace => app.mode = :typing(text.first_bytes(max(text.size - 1, 0)))
    :enter => app.enter(text)
    :escape => app.mode = :browsing
    else => {}
  }
}
