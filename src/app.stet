// The state of the editor, and what the user can do to it. It knows nothing about the screen.
import io
import ./assessment { Assessment }
import ./block { Block, Side }
import ./cell_range { Values }
import ./change { Change, Kind }
import ./correlation { Amount, Correlation, Places, Reading, one }
import ./export
import ./file_format { file_bytes }
import ./history { History }
import ./matrix { Cell, Matrix }
import ./portfolio { Portfolio }
import ./range { End }
import ./repair { Repair, Scope, Search, keeps_locks }
import ./scenario { Scenario }
import ./sectors { Sectors }
import ./stress { Stress }
import ./variance { is_possible }

pub data Position { row: Size, column: Size }

// `changes` has the cells that the repair changes, with the largest change first.
pub data Preview { repair: Repair, changes: List<Cell> }

pub type Mode =
  | browsing
  | typing(Kind, Text)
  | confirming_replace
  | confirming_quit
  | showing_help
  | repairing(Search)
  | previewing(Frozen<Preview>)

// A message that stays until the next key.
pub type Notice = info(Text) | warning(Text)

const no_repair_found = "No valid repair was found, so nothing has changed. The locked cells may "
  + "contradict each other, or leave no room for rounding. Unlock one, or ease it a little."

// What undo brings back.
type Version { matrix: Matrix, locks: Frozen<Set<Cell>>, cursor: Position }

pub type App {
  pub readonly names: List<Text>,
  pub readonly portfolio: Portfolio,
  sectors: Sectors,
  pub readonly current: Frozen<Assessment>,
  pub readonly locks: Frozen<Set<Cell>> = Frozen.of(Set()),
  history: History<Version> = History.new(),
  pub readonly cursor: Position,
  // The selected cell's, which is kept because the screen is drawn several times for each key.
  pub readonly range: Values?,
  // If no value of the cell mends the whole matrix, these are the ones that mend its own group.
  pub readonly group_range: Values?,
  pub readonly block: Block = Block {},
  pub readonly stress: Stress = Stress {},
  pub readonly out: Path,
  pub readonly places: Places,
  // What was last exported to `out` in this session, before it was rounded to `places`.
  exported: Frozen<Assessment>? = none,
  pub readonly opened: Frozen<Assessment>,
  pub readonly mode: Mode = :browsing,
  pub notice: Notice? = none,
  // Whatever the mode, keys are then ignored until Esc.
  pub has_lost_keys: Bool = false,
}
  // The range is the selected cell's, in the matrix as it is now.
  claim if Cell.at(@cursor.row, @cursor.column) is some(cell) {
    cell_range.is_exact(@range, @current.matrix, cell)
  }

  // What's kept about the block is for the sets, the matrix and the locks as they are now.
  claim @stress.is_for(@block, @current.matrix, @locks.value)
  claim @stress.has_exact_ranges(@current.matrix)

  // A search is for the user's own matrix and locks, and a preview keeps them.
  claim if @mode is :repairing(search) { search.is_for(@current.matrix, @locks.value) }
  claim if @mode is :previewing(preview) {
    keeps_locks(preview.repair.matrix, @current.matrix, @locks.value)
  }

  // If the matrix is valid, they're for one that can be exported in the session's places.
  claim if @current.is_valid() and @mode is :repairing(search) { search.places == @places }
  claim if @current.is_valid() and @mode is :previewing(preview) {
    preview.repair.places == @places
  }

  // Only going back through the history can change a locked cell, or lose a lock unasked.
  claim every pub method except [undo, redo] {
    keeps_locks(@current.matrix, old @current.matrix, old @locks.value)
  }
  claim every pub method except [undo, redo, toggle_lock] { identical(@locks, old @locks) }

  // While there's a block, only the history or a repair can change a cell outside it.
  claim every pub method except [undo, redo, accept_repair] {
    if not (old @stress).cells.is_empty() {
      (old @block).confines(@current.matrix, old @current.matrix)
    }
  }

  // The sets stay until the user changes them.
  claim every pub method except [toggle_asset, add_sector, empty_sets] {
    identical(@block, old @block)
  }

  // Every export of a session has the same places.
  claim every pub method { @places == old @places }

pub fn App.new(
  scenario: Scenario,
  take portfolio: Portfolio,
  take sectors: Sectors,
  take out: Path,
  places: Places = correlation.shown_places,
) -> App {
  opened = Frozen.of(Assessment(scenario.matrix))
  cursor = Position { row: min(1, scenario.names.size - 1), column: 0 }
  (whole, within_group) = ranges_at(opened.value, cursor)
  App {
    names: scenario.names,
    portfolio,
    sectors,
    current: opened,
    opened,
    out,
    places,
    cursor,
    range: whole,
    group_range: within_group,
  }
}

// Whether nothing differs, unless it's whether keys were lost.
pub spec fn App.is_untouched_since(self, was: App) -> Bool {
  identical(self, App { ..was, has_lost_keys: @has_lost_keys })
}

// Returns none on the diagonal.
pub fn App.selected(self) -> Cell? { Cell.at(@cursor.row, @cursor.column) }

// The cursor stops at the edges.
pub fn App.move_by(edit self, rows: Int, columns: Int) {
  last = @names.size - 1
  @go_to(Position {
    row: (@cursor.row + rows).clamp(0, last),
    column: (@cursor.column + columns).clamp(0, last),
  })
}

fn App.go_to(edit self, cursor: Position) {
  @cursor = cursor
  (@range, @group_range) = ranges_at(@current.value, cursor)
}

// Returns the range of the cell that's there, and if it has none, its range within its group.
fn ranges_at(current: Assessment, cursor: Position) -> (Values?, Values?) {
  claim if Cell.at(cursor.row, cursor.column) is some(cell) {
    cell_range.is_exact(result.0, current.matrix, cell)
  }

  cell = Cell.at(cursor.row, cursor.column) else return (none, none)
  whole = cell_range.permitted(current.matrix, cell)
  if whole is none and current.conflict_at(cell) is some(at) {
    return (none, cell_range.permitted_among(current.matrix, cell, current.conflicts[at].assets))
  }

  (whole, none)
}

pub fn App.selected_conflict(self) -> Size? { @current.conflict_at(try @selected()) }

pub fn App.go_to_next_conflict(edit self) {
  conflicts = @current.conflicts
  if conflicts.is_empty() {
    @notice = :info("There are no conflicts.")
    return
  }

  next = if @selected_conflict() is some(at) { (at + 1) % conflicts.size } else { 0 }
  @go_to_cell(conflicts[next].cells()[0])
}

pub fn App.go_to_next_cell_in_conflict(edit self) {
  at = @selected_conflict() else return @go_to_next_conflict()
  cells = @current.conflicts[at].cells()
  here = cells.find_where(cell => cell == @selected()) else panic("it's the selected conflict")
  @go_to_cell(cells[(here + 1) % cells.size])
}

fn App.go_to_cell(edit self, cell: Cell) { @go_to(Position { row: cell.row, column: cell.column }) }

// Puts the asset of the cursor's row in a set, or takes it out.
pub fn App.toggle_asset(edit self, side: Side) { @choose(@block.toggled(side, @cursor.row)) }

pub fn App.add_sector(edit self, side: Side) {
  @choose(@block.with_assets(side, @sectors.peers(@cursor.row)))
}

pub fn App.empty_sets(edit self) { @choose(Block {}) }

fn App.choose(edit self, take block: Block) {
  (@block, @stress) = (block, Stress(block, @current.matrix, @locks.value))
}

// While it has, edits act on the block and not on the selected cell.
pub fn App.has_block(self) -> Bool { not @stress.cells.is_empty() }

// Returns the selected cell, or else tells the user that it's on the diagonal.
fn App.selected_or_warn(edit self) -> Cell? {
  if @selected() is none {
    @notice = :warning("An asset's correlation with itself is always 1.")
  }

  @selected()
}

// Returns the selected cell, or else tells the user why it can't be changed.
fn App.editable_cell(edit self) -> Cell? {
  cell = try @selected_or_warn()
  if not @locks.has(cell) { return cell }
  @notice = :warning("This cell is locked. Space unlocks it.")
  none
}

// Returns the cells that an edit acts on, or else tells the user why there are none.
fn App.editable_cells(edit self) -> Set<Cell>? {
  if not @has_block() { return Set.of([try @editable_cell()]) }
  if not @stress.unlocked.is_empty() { return @stress.unlocked }
  @notice = :warning("Every cell of the block is locked. Space unlocks them.")
  none
}

fn App.version(self) -> Version {
  Version { matrix: @current.matrix, locks: @locks, cursor: @cursor }
}

// A search or a preview would be for the old matrix, so this ends it.
fn App.switch_to(edit self, take matrix: Matrix, take locks: Frozen<Set<Cell>>, cursor: Position) {
  claim @current.matrix == old matrix and @mode is :browsing and identical(@locks, old locks)

  (@locks, @cursor, @mode) = (locks, cursor, :browsing)
  if matrix != @current.matrix { @current = Frozen.of(Assessment(matrix)) }
  (@range, @group_range) = ranges_at(@current.value, @cursor)
  @stress = Stress(@block, @current.matrix, @locks.value)
}

fn App.set(edit self, cell: Cell, value: Correlation) {
  @replace_matrix(@current.matrix.with_value(cell, value))
}

// It's one step of undo, unless nothing changes.
fn App.replace_matrix(edit self, take matrix: Matrix) {
  if matrix == @current.matrix { return }
  @history.record(@version())
  @switch_to(matrix, @locks, @cursor)
}

// Makes the change in all of its cells, or in none if one would go past 1 or -1.
fn App.apply(edit self, change: Change, amount: Amount, is_rounded: Bool = false) {
  spec before = (old self).current.matrix
  claim if change.fits(before, amount) {
    change.gives(@current.matrix, before, amount)
      and @current.is_valid() == change.permits(before, amount)
  } else {
    @current.matrix == before and @notice is some(:warning(_))
  }

  if change.overflow(@current.matrix, amount) is some(cell) {
    pair = "{@names[cell.column]} × {@names[cell.row]}"
    @notice = :warning("Nothing changed, since {pair} would go past {amount.sign()}.")
    return
  }

  @replace_matrix(change.applied(@current.matrix, amount))

  var remarks = List<Text>()
  if is_rounded { remarks.push("Rounded to {correlation.text(amount)}.") }
  if @stress.locked_count() > 0 {
    remarks.push("Left {@stress.locked_count().with_noun("locked cell", "locked cells")} alone.")
  }

  if not remarks.is_empty() { @notice = :info(remarks.join(" ")) }
}

// Locks the whole block, or unlocks it if it's all locked. With no block, it's the selected cell.
pub fn App.toggle_lock(edit self) {
  spec was = old self
  claim every other: Cell {
    @locks.has(other)
      == if not was.has_block() {
        was.locks.has(other) != (other == @selected())
      } else if was.stress.cells.has(other) {
        not was.stress.unlocked.is_empty()
      } else {
        was.locks.has(other)
      }
  }

  cells = if @has_block() {
    Set.of(@stress.cells)
  } else {
    Set.of([@selected_or_warn() else return])
  }

  prove every cell in @stress.unlocked { cells.has(cell) and not @locks.has(cell) }
  @history.record(@version())
  @mode = :browsing
  @locks.edit_value(locks => {
    if locks.has_all(cells) { locks.remove_all(cells) } else { locks.add_all(cells) }
  })

  @stress = Stress(@block, @current.matrix, @locks.value)
}

pub fn App.undo(edit self) { @restore(@history.undo(@version()), "undo") }
pub fn App.redo(edit self) { @restore(@history.redo(@version()), "redo") }

fn App.restore(edit self, version: Frozen<Version>?, action: Str) {
  restored = version else {
    @notice = :warning("There's nothing to {action}.")
    return
  }

  @switch_to(restored.matrix, restored.locks, restored.cursor)
}

// Leaves a question, a search, a preview or a value that's being typed.
pub fn App.cancel(edit self) { @mode = :browsing }

pub fn App.open_help(edit self) { @mode = :showing_help }
pub fn App.ask_before_quitting(edit self) { @mode = :confirming_quit }

// `text` is all that has been typed so far.
pub fn App.set_typed(edit self, kind: Kind, text: Str) {
  if @editable_cells() is not none { @mode = :typing(kind, text) }
}

// Sets or shifts the block, or else the selected cell. Text that can't be read stays on the screen,
// to be corrected.
pub fn App.enter(edit self, kind: Kind, text: Str) {
  cells = @editable_cells() else return
  reading = read_typed(kind, text) catch e {
    @notice = :warning("\"{text}\" {e.message}.")
    return
  }

  @mode = :browsing
  @apply(Change { kind, cells }, reading.value, reading.is_rounded)
}

fn read_typed(kind: Kind, text: Str) -> Reading {
  match kind {
    :value => correlation.read(text)
    :shift => correlation.read_shift(text)
  }
}

// With no block, the value stops at -1 and 1.
pub fn App.nudge(edit self, step: Correlation) {
  if @has_block() {
    cells = @editable_cells() else return
    return @apply(Change { kind: :shift, cells }, step)
  }

  cell = @editable_cell() else return
  @set(cell, (@current.matrix.at(cell) + step).clamp(-one, one))
}

pub fn App.set_to_end(edit self, end: End) {
  // If a block has a permitted shift, this leaves the matrix valid.
  claim if old @stress.shifts is not none { @current.is_valid() }

  if @has_block() { return @shift_to_end(end) }

  // With no block there are no shifts, so the claim asks nothing of what follows.
  prove every cell in @stress.unlocked { @stress.cells.has(cell) }
  prove @stress.unlocked.is_empty()
  prove @stress.shifts is none

  cell = @editable_cell() else return
  ends = (@range else @group_range) else {
    @notice = :warning("This cell has no range.")
    return
  }

  @set(cell, ends.at(end))
}

fn App.shift_to_end(edit self, end: End) {
  cells = @editable_cells() else return
  shifts = @stress.shifts else {
    @notice = :warning("No shift is permitted, so nothing has changed.")
    return
  }

  @apply(Change { kind: :shift, cells }, shifts.at(end))
}

pub fn App.start_repair(edit self, scope: Scope) {
  // Whatever `export` would refuse as invalid gets a search, or a warning that it can't have one.
  claim if not is_exportable(old @current.matrix, @places) {
    @mode is :repairing(_) or @notice is some(:warning(_))
  }

  if @current.is_valid() and repair.survives_rounding(@current.matrix, @places) {
    @notice = :info("The matrix is valid already.")
  } else if @current.is_valid() {
    // It has no conflicts, so the narrower scopes are empty.
    @mode = :repairing(Search(@current, @locks, :whole, @places))
  } else if @locked_conflict() is some(at) {
    @notice = :warning("No repair exists, since every cell of group {at + 1} is locked.")
  } else {
    @mode = :repairing(Search(@current, @locks, scope))
  }
}

spec fn is_exportable(matrix: Matrix, places: Places) -> Bool {
  is_possible(matrix) and is_possible(matrix.rounded(places))
}

fn App.locked_conflict(self) -> Size? {
  @current.conflicts.find_where(conflict => conflict.cells().all(cell => @locks.has(cell)))
}

// Takes one step of the search, if there is one.
pub fn App.continue_repair(edit self) {
  // The search changes nothing, and doesn't end without a preview or a warning.
  claim @current.matrix == (old self).current.matrix
  claim if old @mode is :repairing(_) {
    @mode is :repairing(_) | :previewing(_) or @notice is some(:warning(_))
  }

  outcome = if edit @mode is :repairing(search) { search.step() } else { return }
  match outcome {
    :working => {}
    :found(found) => {
      before = @current.matrix
      changes = before.differences(found.matrix)
        .sorted_by(cell => -(found.matrix.at(cell) - before.at(cell)).abs())
      @mode = :previewing(Frozen.of(Preview { repair: found, changes }))
    }
    :not_found => {
      @mode = :browsing
      @notice = :warning(no_repair_found)
    }
  }
}

pub fn App.widen_repair(edit self) {
  :previewing(preview) = @mode else return
  if preview.repair.scope.wider() is some(wider) {
    @start_repair(wider)
  } else {
    @notice = :info("This repair may already change every cell that isn't locked.")
  }
}

pub fn App.accept_repair(edit self) {
  claim if old @mode is :previewing(preview) {
    @current.matrix == preview.repair.matrix and @current.is_valid()
  }

  // After a repair of a matrix that was only refused for rounding, `export` doesn't refuse it.
  claim if old @mode is :previewing(_) and is_possible(old @current.matrix) {
    is_exportable(@current.matrix, @places)
  }

  :previewing(preview) = copy @mode else return
  @history.record(@version())
  @switch_to(preview.repair.matrix, @locks, @cursor)
  @notice = :info("Changed {preview.changes.size.with_noun("cell", "cells")}. u undoes it.")
}

pub fn App.has_unexported_changes(self) -> Bool {
  @current.matrix != (@exported else @opened).matrix
}

// It asks before it replaces anything but this session's last export.
pub fn App.export(edit self, is_confirmed: Bool = false) {
  claim before io.save(path, _, _) {
    is_confirmed or any io.read_text(read_from, _) returned text {
      read_from == path
        and old @exported is some(last)
        and text.bytes == file_bytes(old @names, last.matrix, old @places)
    }
  }

  // Exporting changes no value, no lock and nothing that undo brings back.
  claim identical(self, App { ..old self, mode: @mode, notice: @notice, exported: @exported })

  // A possible matrix is only refused by `export.save`, which says when.
  claim if is_possible(old @current.matrix) { export.save called }

  // It only counts as exported once it's been saved.
  claim identical(@exported, old @exported) or io.save returned _ or io.save_new returned _

  @mode = :browsing
  if not @current.is_valid() {
    @notice = :warning("Not exported: the matrix is invalid.")
    return
  }

  scenario = Scenario { names: @names, matrix: @current.matrix }
  may_replace = is_confirmed or @is_last_export_in_place()
  outcome = export.save(@out, scenario, @places, may_replace) catch e {
    @notice = :warning("Not exported: {e.unquoted()}.")
    return
  }

  precision = @places.with_noun("place", "places")
  match outcome {
    :saved(verdict) => {
      @exported = @current
      done = "Exported to {@out.display()}"

      // With fewer places, the verdict on the screen isn't the file's.
      @notice = if @places == correlation.shown_places {
        :info("{done}.")
      } else if verdict is :singular {
        :warning(
          "{done}, with {precision} saved. The file is singular, so it has no Cholesky factor."
        )
      } else {
        :info("{done}, with {precision} saved.")
      }
    }
    :invalid => @notice = :warning(
      "Not exported: your matrix is valid, but wouldn't be once rounded to {precision}. "
        + "Press r to look for a nearby one that would."
    )
    :already_exists => @mode = :confirming_replace
  }
}

fn App.is_last_export_in_place(self) -> Bool {
  last = @exported else return false
  export.is_saved_at(@out, Scenario { names: @names, matrix: last.matrix }, @places)
}
