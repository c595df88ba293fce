// The only place where a file is written.
import io
import ./matrix_file
import ./scenario { Scenario }
import ./validity
import ./variance { is_possible }

pub type Outcome = saved | invalid | already_exists

// Saves the scenario if it's valid. What's judged is the text of the file, read back, and not
// anything that the editor worked out earlier.
pub fn save(path: Path, exported: Scenario, may_replace: Bool) -> Outcome {
  claim if succeeds { (result is :invalid) == not is_possible(exported.matrix) }
  claim if succeeds and result is :saved { io.save returned _ or io.save_new returned _ }

  text = matrix_file.encode(exported)
  loaded = matrix_file.decode(text) catch _ { panic("an export can be read back") }
  if loaded.scenario != exported { panic("an export reads back unchanged") }
  if not validity.is_valid(loaded.scenario.matrix) { return :invalid }

  if may_replace {
    io.save(path, text)
  } else {
    io.save_new(path, text) catch io.Error { reason: :exists, .. } { return :already_exists }
  }

  :saved
}

// Returns true if the file is this scenario's export, byte for byte. One that can't be read isn't,
// and neither is a pipe or a terminal, where a read would wait.
pub fn is_saved_at(path: Path, exported: Scenario) -> Bool {
  expected = matrix_file.encode(exported)
  (io.stat(path)?.kind == :file and io.read_text(path, expected.size) == expected) catch _ { false }
}
