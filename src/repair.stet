// Looks for a valid matrix near the user's, without changing a locked cell. Theirs is either
// invalid on the screen (`plain_repair`), or only once it's rounded for an export
// (`rounding_repair`). It works a step at a time, so that the user can stop it, and checks whatever
// is proposed.
import ./assessment { Assessment }
import ./attempt { Attempt, Room }
import ./correlation { Places }
import ./matrix { Cell, Matrix }
import ./plain_repair
import ./rounding_repair
import ./twins
import ./validity
import ./variance { is_possible, value_at }

// Which of the unlocked cells a repair may change. A slow attempt is given less patience if there's
// a wider scope to try.
pub table Scope | description: Str                  | patience: Size {
  conflicts     | "within the conflicts"            | 12
  rows          | "in the conflicting assets' rows" | 12
  whole         | "anywhere in the matrix"          | 60
}

pub fn Scope.wider(self) -> Scope? { Scope.all.get(Int(self) + 1) }

pub fn Scope.covers(self, original: Assessment, cell: Cell) -> Bool {
  assets = original.conflicting_assets
  match self {
    :conflicts => original.conflict_at(cell) is not none
    :rows => assets.has(cell.row) or assets.has(cell.column)
    :whole => true
  }
}

// It's possible both as it is and once it's rounded to `places`.
pub type Repair {
  pub readonly matrix: Matrix,
  pub readonly scope: Scope,
  pub readonly places: Places,
}
  claim is_possible(@matrix) and is_possible(@matrix.rounded(@places))

// Whether `after` has every locked cell as `before` does.
pub spec fn keeps_locks(after: Matrix, before: Matrix, locks: Set<Cell>) -> Bool {
  after.size() == before.size() and every cell in locks {
    cell.row >= before.size() or value_at(after, cell) == value_at(before, cell)
  }
}

// Whether `after` differs from the original only in cells that the scope covers.
pub spec fn keeps_to_scope(after: Matrix, original: Assessment, scope: Scope) -> Bool {
  every cell: Cell {
    cell.row >= original.matrix.size()
      or scope.covers(original, cell)
      or value_at(after, cell) == value_at(original.matrix, cell)
  }
}

pub type Outcome = working | found(Repair) | not_found

pub type Search {
  pub readonly original: Frozen<Assessment>,
  pub readonly locks: Frozen<Set<Cell>>,
  pub readonly scope: Scope,
  pub readonly places: Places,
  pub readonly steps: Size = 0,
  attempt: Attempt,
}

pub spec fn Search.is_for(self, matrix: Matrix, locks: Set<Cell>) -> Bool {
  @original.matrix == matrix and identical(@locks.value, locks)
}

// It starts with `scope`, and goes on to the wider ones if it has to. With fewer places than the
// screen's, it's a repair for rounding.
pub fn Search.new(
  take original: Frozen<Assessment>,
  take locks: Frozen<Set<Cell>>,
  scope: Scope,
  places: Places = correlation.shown_places,
) -> Search {
  attempt = start(original.value, locks.value, scope, places, :margin)
  Search { original, locks, scope, places, attempt }
}

fn start(
  original: Assessment,
  locks: Set<Cell>,
  scope: Scope,
  places: Places,
  room: Room,
) -> Attempt {
  // Some assets are only twins once they're rounded.
  families =
    twins.find(original.matrix.rounded(places), cell => is_fixed(original, locks, scope, cell))
  Attempt(
    original.matrix,
    cell => is_fixed(original, locks, scope, cell),
    families,
    room,
    scope.patience,
  )
}

fn is_fixed(original: Assessment, locks: Set<Cell>, scope: Scope, cell: Cell) -> Bool {
  locks.has(cell) or not scope.covers(original, cell)
}

pub fn Search.step(edit self) -> Outcome {
  claim @original.matrix == (old self).original.matrix and identical(@locks, old @locks)
  claim @places == old @places and if result is :found(repair) { repair.places == @places }
  claim if result is :found(repair) { keeps_locks(repair.matrix, @original.matrix, @locks.value) }
  claim if result is :found(repair) { keeps_to_scope(repair.matrix, @original.value, repair.scope) }

  @steps += 1
  outcome = if @places == correlation.shown_places {
    plain_repair.step(edit @attempt)
  } else {
    rounding_repair.step(edit @attempt, @original.matrix, @locks.value, @places)
  }

  if outcome is :working { return :working }
  if outcome is :proposed(matrix)
      and passes(matrix, @original.value, @locks.value, @scope)
      and survives_rounding(matrix, @places) {
    return :found(Repair { matrix, scope: @scope, places: @places })
  }

  // The locked cells may leave no room for a margin, so the last try uses a barrier.
  if @attempt.room is :barrier { return :not_found }
  wider = @scope.wider()
  room: Room = if wider is none { :barrier } else { :margin }
  @scope = wider else @scope
  @attempt = start(@original.value, @locks.value, @scope, @places, room)
  :working
}

fn passes(proposed: Matrix, original: Assessment, locks: Set<Cell>, scope: Scope) -> Bool {
  proposed.size() == original.matrix.size()
    and locks.all(cell => proposed.at(cell) == original.matrix.at(cell))
    and original.matrix.differences(proposed).all(cell => scope.covers(original, cell))
    and validity.is_valid(proposed)
}

// A valid matrix always does in four places, so it isn't judged again.
pub fn survives_rounding(valid: Matrix, places: Places) -> Bool {
  claim if is_possible(valid) { result == is_possible(valid.rounded(places)) }

  places == correlation.shown_places or validity.is_valid(valid.rounded(places))
}
