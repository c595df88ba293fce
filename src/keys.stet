// What each key does.
import io
import unicode
import extra/term_ui as ui
import extra/tui { Event, Key }
import ./app { App }
import ./change { Kind }
import ./file_format { file_bytes }
import ./repair { keeps_locks }
import ./variance { is_possible }

// These are 0.01 and 0.0001.
const coarse_step = 100
const fine_step = 1

const page = 10

const dash_ranges = unicode.property_ranges("Dash") else panic("Unicode has that property")

// Unicode doesn't count these as dashes. The last two are what a Japanese keyboard's minus can
// type.
const other_minus_signs = "\u{ad}±˗⁃⁒∓─➖ーｰ"

// Returns false for an event that's left to the terminal library, such as Ctrl-Z.
pub fn handle(edit app: App, event: Event) -> Bool {
  spec was = old app

  // Once keys are lost, nothing changes and nothing is exported. Only Esc ends that.
  spec is_refused = was.has_lost_keys or hides_keys(event)
  claim app.has_lost_keys == (is_refused and event is not :key(:escape, :plain))
  claim if is_refused {
    app.is_untouched_since(was) and App.export never called and ui.quit never called
  }

  // Enter gives the user the matrix that was previewed. Until then, no key changes theirs.
  claim if was.mode is :previewing(preview) and not was.has_lost_keys {
    app.current.matrix
      == if event is :key(:enter, :plain) { preview.repair.matrix } else { was.current.matrix }
  }

  claim if was.mode is :repairing(_) { app.current.matrix == was.current.matrix }

  // No key but undo and redo changes a locked cell.
  claim (was.mode is :browsing and event is :key(:char('u' | 'U'), :plain))
    or keeps_locks(app.current.matrix, was.current.matrix, was.locks.value)

  // While there's a block, no key but those changes a cell outside it, unless it accepts a repair.
  claim (was.mode is :browsing and event is :key(:char('u' | 'U'), :plain))
    or was.mode is :previewing(_)
    or not was.has_block()
    or was.block.confines(app.current.matrix, was.current.matrix)

  // No key but those and Space changes which cells are locked.
  claim (was.mode is :browsing and event is :key(:char('u' | 'U' | ' '), :plain))
    or identical(app.locks, was.locks)

  // A key that exports, or tries to, changes no value and no lock.
  claim if App.export called {
    identical(app.current, was.current) and identical(app.locks, was.locks)
  }

  // What's written is the names that were on the screen and its matrix, rounded to the places that
  // the user asked for. It goes where they said.
  claim before io.save(path, bytes, _) { is_export_of(old app, path, bytes) }
  claim before io.save_new(path, bytes, _) { is_export_of(old app, path, bytes) }

  // Only a yes to the question counts as leave to replace a file.
  claim before App.export(_, is_confirmed) {
    not is_confirmed or (was.mode is :confirming_replace and event is :key(:char('y'), :plain))
  }

  if app.has_lost_keys or hides_keys(event) {
    app.has_lost_keys = event is not :key(:escape, :plain)
    return event is not :key(:char('c'), :ctrl)
  }

  if event is :paste(pasted) {
    if app.mode is :browsing { app.set_typed(:value, "") }
    if app.mode is :typing(kind, text) { app.set_typed(kind, text + pasted.trim()) }
    return true
  }

  :key(key, :plain) = event else return false
  app.notice = none
  match app.mode {
    :browsing => browse(edit app, key)
    :typing(kind, text) => type_amount(edit app, kind, text, key)
    :confirming_replace => if key is :char('y') {
      app.export(is_confirmed: true)
    } else {
      app.cancel()
    }
    :repairing(_) => if key is :escape { app.cancel() }
    :previewing(_) => review_repair(edit app, key)
    :showing_help => app.cancel()
    :confirming_quit => if key is :char('y') { ui.quit() } else { app.cancel() }
  }

  true
}

// Keys that arrive together with an Esc can be read as one event that isn't a key. The editor asks
// the terminal for no reports, so those were typed too.
fn hides_keys(event: Event) -> Bool {
  match event {
    // This is how Esc and [ or O are read, if what's next can't go on with a sequence.
    :key(:char('[' | 'O'), :alt) => true
    :key(_, _) | :paste(_) => false
    :unknown(_) | :mouse(_) | :focus_gained | :focus_lost | :answer(_, _) => true
  }
}

// A preview shows another matrix, so nothing is exported from one.
spec fn is_export_of(app: App, path: Path, bytes: [u8]) -> Bool {
  app.mode is :browsing | :confirming_replace
    and path == app.out
    and bytes == file_bytes(app.names, app.current.matrix, app.places)
    and is_possible(app.current.matrix)
    and is_possible(app.current.matrix.rounded(app.places))
}

fn browse(edit app: App, key: Key) {
  match key {
    :char(first) if begins_value(first) => app.set_typed(:value, "{first}")
    :enter => app.set_typed(:value, "")
    :char('s') => app.set_typed(:shift, "")
    :char('[') => app.nudge(-coarse_step)
    :char(']') => app.nudge(coarse_step)
    :char('{') => app.nudge(-fine_step)
    :char('}') => app.nudge(fine_step)
    :char('<') => app.set_to_end(:low)
    :char('>') => app.set_to_end(:high)
    :char('a') => app.toggle_asset(:first)
    :char('b') => app.toggle_asset(:second)
    :char('A') => app.add_sector(:first)
    :char('B') => app.add_sector(:second)
    :escape => app.empty_sets()
    :char('c') => app.go_to_next_conflict()
    :tab => app.go_to_next_cell_in_conflict()
    :char(' ') => app.toggle_lock()
    :char('u') => app.undo()
    :char('U') => app.redo()
    :char('?') => app.open_help()
    :char('r') => app.start_repair(:conflicts)
    :char('e') => app.export()
    :char('q') => if app.has_unexported_changes() { app.ask_before_quitting() } else { ui.quit() }
    else => move_cursor(edit app, key)
  }
}

// Only `-` is read as a minus, but any other dash has to begin a value too. If it were ignored, the
// digits after it would be taken with the wrong sign.
fn begins_value(first: Char) -> Bool {
  first is '0'..='9' | '+' | '.'
    or dash_ranges.chunks(2).any(ends => ends[0] <= Int(first) <= ends[1])
    or other_minus_signs.contains("{first}")
}

fn review_repair(edit app: App, key: Key) {
  match key {
    :enter => app.accept_repair()
    :char('w') => app.widen_repair()
    :escape | :char('q') => app.cancel()
    else => move_cursor(edit app, key)
  }
}

fn move_cursor(edit app: App, key: Key) {
  match key {
    :up | :char('k') => app.move_by(-1, 0)
    :down | :char('j') => app.move_by(1, 0)
    :left | :char('h') => app.move_by(0, -1)
    :right | :char('l') => app.move_by(0, 1)
    :page_up => app.move_by(-page, 0)
    :page_down => app.move_by(page, 0)
    :home => app.move_by(0, -app.names.size)
    :end => app.move_by(0, app.names.size)
    else => {}
  }
}

fn type_amount(edit app: App, kind: Kind, text: Str, key: Key) {
  match key {
    :char(next) => app.set_typed(kind, "{text}{next}")
    :backspace => app.set_typed(kind, text.first_bytes(max(text.size - 1, 0)))
    :enter => app.enter(kind, text)
    :escape => app.cancel()
    else => {}
  }
}
