// One try at a valid matrix that keeps a given set of cells. It has what both kinds of repair need,
// and `plain_repair` and `rounding_repair` each take it through their own steps.
import ./correlation { one }
import ./eigen { Eigenpair }
import ./floats { Square, dot }
import ./matrix { Cell, Matrix }
import ./nearest { Floor, Problem, Progress, Solver }
import ./twins { Families }
import ./validity { Verdict }

// The nearest valid matrix is singular, so rounding it usually makes it invalid again. The solver
// therefore keeps the eigenvalues above a floor, which rises until the rounded matrix passes.
pub type Attempt {
  solver: Solver,
  families: Families,
  pub readonly room: Room,
  // How many steps the solver may crawl for at one floor, and how many it has.
  patience: Size,
  crawled: Size = 0,
}

// How room is made for rounding. A margin changes the matrix less, but a barrier works even when
// the fixed cells are themselves very near the edge.
pub type Room = margin | barrier

const first_margin = 0.000_05
const negligible_barrier = 1e-14
const min_useful_barrier = 1e-8
const max_barrier = 0.1

// The barrier that's needed could be of any size between those two, so each rise multiplies it.
// Fifteen of these go all the way.
const barrier_growth = 3.0

// What the solver has found so far, with one asset for each family of twins. `matrix` is in the
// screen's four places.
pub type Estimate { pub readonly matrix: Matrix, unrounded: Square, progress: Progress }

// A proposal still has to be checked, since fixed cells can contradict each other through twins.
pub type Outcome = working | proposed(Matrix) | failed

// Fixed twins leave no room for a margin, and their rows have to round alike. So each of the
// `families` is solved for as one asset.
pub fn Attempt.new(
  original: Matrix,
  is_fixed: fn(Cell) -> Bool,
  take families: Families,
  room: Room,
  patience: Size,
) -> Attempt {
  size = families.sizes.size
  var merged = List.filled(size, List.filled(size, Merged {}))
  for a, first in families.origins {
    for b, second in families.origins {
      value = floats.of_correlation(first.sign * second.sign * original.get(a, b))
      cell = Cell.at(a, b)
      if cell is none or first.asset != second.asset {
        merged[first.asset][second.asset].add(value, cell.map(pair => is_fixed(pair)) else true)
      }
    }
  }

  // The solver sees each entry scaled, so that its square counts once for each cell that it's for.
  target = floats.square(size, (a, b) => {
    entry = merged[a][b]
    scale(families, a, b) * (entry.fixed else (entry.total / F64(entry.count)))
  })

  fixed_entries = merged.map(row => row.map(entry => entry.fixed is not none))
  floor = Floor {
    margin: if room is :margin { first_margin } else { 0.0 },
    barrier: negligible_barrier,
  }

  solver = Solver(Problem { target, is_fixed: fixed_entries }, floor)
  Attempt { solver, families, room, patience }
}

fn scale(families: Families, a: Size, b: Size) -> F64 {
  F64(families.sizes[a] * families.sizes[b]).sqrt()
}

// The correlations between the members of two families. They become their mean, unless one is
// fixed.
type Merged { total: F64 = 0.0, count: Size = 0, fixed: F64? = none }

fn Merged.add(edit self, value: F64, is_fixed: Bool) {
  @total += value
  @count += 1
  if is_fixed { @fixed = value }
}

// Takes one step of the solver. Returns none while it's moving too fast to be worth judging.
pub fn Attempt.advance(edit self) -> Estimate? {
  progress = @solver.step()
  if progress is :moving { return none }

  // An estimate that hasn't settled can be beyond 1, and then 1 is the nearest correlation.
  unrounded = floats.square(@families.sizes.size, (row, column) => {
    (@solver.estimate(row, column) / scale(@families, row, column)).clamp(-1.0, 1.0)
  })

  matrix = Matrix.filled_by(unrounded.size, (row, column) => {
    (unrounded[row][column] * F64(one)).round().to_int_clamped(-one, one)
  })

  Estimate { matrix, unrounded, progress }
}

// A singular matrix only does with a barrier, since that's the last try.
pub fn Attempt.accepts(self, verdict: Verdict) -> Bool {
  verdict is :definite or (verdict is :singular and @room is :barrier)
}

// The estimate for all of the assets.
pub fn Attempt.with_twins(self, estimate: Estimate) -> Matrix {
  twins.expand(estimate.matrix, @families.origins)
}

// `weakest` is the weakest portfolio once the estimate is rounded. If it has lost less to rounding
// than to the solver's error, more steps may help. Otherwise only a higher floor will.
pub fn Attempt.needs_more_steps(self, estimate: Estimate, weakest: Eigenpair) -> Bool {
  if estimate.progress is not :crawling { return false }
  variance = dot(weakest.vector, estimate.unrounded.map(row => dot(row, weakest.vector)))
  not variance - weakest.value >= @margin() - variance
}

// Stays at this floor, for as long as the patience lasts.
pub fn Attempt.crawl_on(edit self) -> Outcome {
  @crawled += 1
  if @crawled < @patience { :working } else { :failed }
}

pub fn Attempt.margin(self) -> F64 { @solver.floor.margin }

// Goes on with this margin. An attempt that makes room by a barrier raises that instead.
pub fn Attempt.raise_floor(edit self, estimate: Estimate, margin: F64) -> Outcome {
  var floor = copy @solver.floor
  match @room {
    :margin => floor.margin = margin
    :barrier => floor.barrier = max(barrier_growth * floor.barrier, min_useful_barrier)
  }

  if estimate.progress is :stuck or floor.margin > 1.0 or floor.barrier > max_barrier {
    return :failed
  }

  @solver.set_floor(floor)
  @crawled = 0
  :working
}
