// One try at a valid matrix, in four places, that keeps a given set of cells, and is still valid
// when it's rounded to `places`.
import ./correlation { Correlation, Places, one }
import ./eigen { Eigenpair }
import ./floats { Square, dot }
import ./matrix { Cell, Matrix }
import ./nearest { Floor, Problem, Progress, Solver }
import ./twins { Families }
import ./validity

// The nearest valid matrix is singular, so rounding it usually makes it invalid again. The solver
// therefore keeps the eigenvalues above a floor, which rises until the rounded matrix passes.
pub type Attempt {
  original: Matrix,
  fixed: List<Cell>,
  places: Places,
  solver: Solver,
  families: Families,
  room: Room,
  // How many steps the solver may crawl for at one floor, and how many it has.
  patience: Size,
  crawled: Size = 0,
}

// How room is made for rounding. A margin changes the matrix less, but a barrier works even when
// the fixed cells are themselves very near the edge.
pub type Room = margin | barrier

const first_margin = 0.000_05
const negligible_barrier = 1e-14
const min_useful_barrier = 1e-8
const max_barrier = 0.1

// A proposal still has to be checked, since fixed cells can contradict each other through twins.
pub type Outcome = working | proposed(Matrix) | failed

pub fn Attempt.new(
  original: Matrix,
  places: Places,
  is_fixed: fn(Cell) -> Bool,
  room: Room,
  patience: Size,
) -> Attempt {
  // Fixed twins leave no room for a margin, and their rows have to round alike. So each family of
  // them is solved for as one asset. That includes those that are only twins once they're rounded.
  families = twins.find(original.rounded(places), is_fixed)
  size = families.sizes.size
  var merged = List.filled(size, List.filled(size, Merged {}))
  for a, first in families.origins {
    for b, second in families.origins {
      value = floats.of_correlation(first.sign * second.sign * original.get(a, b))
      cell = Cell.at(a, b)
      if cell is none or first.asset != second.asset {
        merged[first.asset][second.asset].add(value, cell.map(pair => is_fixed(pair)) else true)
      }
    }
  }

  // The solver sees each entry scaled, so that its square counts once for each cell that it's for.
  target = floats.square(size, (a, b) => {
    entry = merged[a][b]
    scale(families, a, b) * (entry.fixed else (entry.total / F64(entry.count)))
  })

  fixed_entries = merged.map(row => row.map(entry => entry.fixed is not none))
  floor = Floor {
    margin: if room is :margin { first_margin } else { 0.0 },
    barrier: negligible_barrier,
  }

  solver = Solver(Problem { target, is_fixed: fixed_entries }, floor)
  fixed = original.cells().filter(cell => is_fixed(cell))
  Attempt { original, fixed, places, solver, families, room, patience }
}

fn scale(families: Families, a: Size, b: Size) -> F64 {
  F64(families.sizes[a] * families.sizes[b]).sqrt()
}

// The correlations between the members of two families. They become their mean, unless one is
// fixed.
type Merged { total: F64 = 0.0, count: Size = 0, fixed: F64? = none }

fn Merged.add(edit self, value: F64, is_fixed: Bool) {
  @total += value
  @count += 1
  if is_fixed { @fixed = value }
}

pub fn Attempt.step(edit self) -> Outcome {
  progress = @solver.step()
  if progress is :moving { return :working }

  // An estimate that hasn't settled can be beyond 1, and then 1 is the nearest correlation.
  estimate = floats.square(@families.sizes.size, (row, column) => {
    (@solver.estimate(row, column) / scale(@families, row, column)).clamp(-1.0, 1.0)
  })

  rounded = Matrix.filled_by(estimate.size, (row, column) => {
    (estimate[row][column] * F64(one)).round().to_int_clamped(-one, one)
  })

  check = validity.check(rounded.rounded(@places))
  if check.verdict is :definite or (check.verdict is :singular and @room is :barrier) {
    proposal = twins.expand(rounded, @families.origins)
    if @places == correlation.places { return :proposed(proposal) }

    eased = @with_least_change(proposal)
    shown = validity.check(eased)
    if shown.verdict.is_valid { return :proposed(eased) }
    return @raise_floor(progress, shown.smallest.value)
  }

  if progress is :crawling and not @is_spoiled_by_rounding(estimate, check.smallest) {
    @crawled += 1
    return if @crawled < @patience { :working } else { :failed }
  }

  @raise_floor(progress, check.smallest.value)
}

// The matrix that's nearest to the original and has the same file as the proposal, if that's valid.
// Otherwise it's the proposal, with the fixed cells put back that were moved to make twins.
fn Attempt.with_least_change(self, take proposal: Matrix) -> Matrix {
  least = Matrix.filled_by(proposal.size(), (row, column) => {
    saved = correlation.rounded(proposal.get(row, column), @places)
    nearest_saved_as(saved, @original.get(row, column), @places)
  })

  if validity.is_valid(least) { return least }
  for cell in @fixed { proposal.set(cell, @original.at(cell)) }
  proposal
}

// The correlation that's nearest to `value`, of those that round to `saved`.
fn nearest_saved_as(saved: Correlation, value: Correlation, places: Places) -> Correlation {
  half = correlation.last_place(places) / 2
  edge = value.clamp(saved - half, saved + half)
  if correlation.rounded(edge, places) == saved { edge } else { edge + (saved - edge).sign() }
}

// `smallest` is the eigenvalue that was too low.
fn Attempt.raise_floor(edit self, progress: Progress, smallest: F64) -> Outcome {
  var floor = copy @solver.floor
  match @room {
    :margin if @places == correlation.places => floor.margin += first_margin - 1.5 * smallest
    :margin => floor.margin = gently_raised(floor.margin, smallest, @places)
    :barrier => floor.barrier = max(3.0 * floor.barrier, min_useful_barrier)
  }

  if progress is :stuck or floor.margin > 1.0 or floor.barrier > max_barrier { return :failed }
  @solver.set_floor(floor)
  @crawled = 0
  :working
}

// With fewer places, the user would notice too much margin, so it rises in smaller steps. They slow
// down near 1, which is all the margin that even uncorrelated assets have.
fn gently_raised(margin: F64, smallest: F64, places: Places) -> F64 {
  share = min(0.1 * margin - 0.5 * smallest, 0.5)
  margin + share * (1.0 - margin) + 0.05 / F64(10.pow(places))
}

// Whether the rounded estimate's weakest portfolio has lost more to rounding than to the solver's
// error. If it has, more steps won't help, and a higher floor will.
fn Attempt.is_spoiled_by_rounding(self, estimate: Square, weakest: Eigenpair) -> Bool {
  unrounded = dot(weakest.vector, estimate.map(row => dot(row, weakest.vector)))
  unrounded - weakest.value >= @solver.floor.margin - unrounded
}
