// The only place where a file is written.
import io
import ./correlation { Places }
import ./matrix_file
import ./scenario { Scenario }
import ./validity { Verdict }
import ./variance { is_possible }

// The verdict is on the numbers in the file.
pub type Outcome = saved(Verdict) | invalid | already_exists

// Saves the scenario if it's valid once it's rounded. What's judged is the text of the file, read
// back, and not anything that the editor worked out earlier.
pub fn save(path: Path, exported: Scenario, places: Places, may_replace: Bool) -> Outcome {
  claim if succeeds {
    (result is :invalid) == not is_possible(exported.matrix.rounded(places))
  }

  claim if succeeds and result is :saved(_) { io.save returned _ or io.save_new returned _ }

  text = matrix_file.encode(exported, places)
  loaded = matrix_file.decode(text) catch _ { panic("an export can be read back") }
  rounded = Scenario { names: exported.names, matrix: exported.matrix.rounded(places) }
  if loaded.scenario != rounded { panic("an export reads back as it was rounded") }
  verdict = validity.verdict_of(loaded.scenario.matrix)
  if not verdict.is_valid { return :invalid }

  if may_replace {
    io.save(path, text)
  } else {
    io.save_new(path, text) catch io.Error { reason: :exists, .. } { return :already_exists }
  }

  :saved(verdict)
}

// Returns true if the file is this scenario's export, byte for byte. One that can't be read isn't,
// and neither is a pipe or a terminal, where a read would wait.
pub fn is_saved_at(path: Path, exported: Scenario, places: Places) -> Bool {
  expected = matrix_file.encode(exported, places)
  (io.stat(path)?.kind == :file and io.read_text(path, expected.size) == expected) catch _ { false }
}
