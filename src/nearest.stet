// Finds the matrix that's nearest to a target, by least squares, among those that keep the target's
// fixed entries and have no eigenvalue below a floor.
//
// Lifting the low eigenvalues of the target would give the nearest such matrix, but would move the
// fixed entries. So this looks for other values to stand in for them, from which lifting moves
// them to just where they should be. It's Newton's method on the dual problem (Qi and Sun, 2006).
import ./cholesky { Factor }
import ./eigen { Eigenpair }
import ./floats { Square, add_scaled, dot, inner_product }

// No eigenvalue is left below `margin`. `barrier` pushes them further from it, but only where the
// fixed entries leave room. It's the weight of the logarithm of the determinant, and isn't 0.
pub data Floor { margin: F64, barrier: F64 }

// `reach` limits the length of the next step. `steps` and `work` are counted for each floor.
pub type Solver {
  problem: Problem,
  pub readonly floor: Floor,
  point: Point,
  reach: F64 = 10.0,
  steps: Size = 0,
  work: Size = 0,
}

// `is_fixed` is symmetric, and true on the diagonal.
pub data Problem { target: Square, is_fixed: List<List<Bool>> }

// `lifted` is `guess` with its eigenvalues lifted, and `error` is how far its fixed entries are
// off.
type Point { guess: Square, pairs: List<Eigenpair>, lifted: Square, error: Square }

// It's stuck if the fixed entries don't allow the floor, or no step helps. If many eigenvalues of
// the answer are on the floor, as with a large locked block, it comes near quickly but may never
// settle. It's then crawling, with cheaper steps, and the caller has to say when that's near
// enough.
pub type Progress = moving | crawling | settled | stuck

// It usually settles in under ten steps. After this many at one floor, it counts as crawling.
const steps_before_crawling = 60

const max_halvings = 30
const max_conjugate_steps = 200
const crawling_conjugate_steps = 20
const min_tolerance = 1e-10

// Up to this size it's cheap to go on without room, and the estimate may still be valid.
const small_size = 50

pub fn Solver.new(take problem: Problem, floor: Floor) -> Solver {
  point = problem.evaluate(problem.target, floor)
  Solver { problem, floor, point }
}

// The fixed entries are exact, and the others are the best so far.
pub fn Solver.estimate(self, row: Size, column: Size) -> F64 {
  if @problem.is_fixed[row][column] { return @problem.target[row][column] }
  @point.lifted[row][column]
}

// It carries on from the answer for the last floor.
pub fn Solver.set_floor(edit self, floor: Floor) {
  (@floor, @steps, @work) = (floor, 0, 0)
  @point = @problem.evaluate(@point.guess, floor)
}

pub fn Solver.step(edit self) -> Progress {
  error = inner_product(@point.error, @point.error).sqrt()
  if error < max(@floor.margin / 100.0, min_tolerance) { return :settled }
  if @is_hopeless() { return :stuck }
  if @steps == 0 and @point.pairs.size > small_size and not @problem.has_room(@floor.margin) {
    return :stuck
  }

  @steps += 1

  // The step is halved until it no longer overshoots by much.
  direction = @newton_direction(error / @reach)
  slope = inner_product(@point.error, direction)
  var length = 1.0
  for _ in 0..max_halvings {
    var guess = copy @point.guess
    floats.add_scaled_square(edit guess, length, direction)
    next = @problem.evaluate(guess, @floor)
    if inner_product(next.error, direction) <= -0.3 * slope {
      @point = next
      @reach *= if length == 1.0 { 4.0 } else { length }
      return if @is_crawling() { :crawling } else { :moving }
    }

    length /= 2.0
  }

  :stuck
}

// The height above the margin to which an eigenvalue is lifted. It's written in two ways, so that
// neither subtracts numbers that are nearly equal.
fn Floor.height(self, eigenvalue: F64) -> F64 {
  (excess, spread) = (eigenvalue - @margin, @spread(eigenvalue))
  if excess > 0.0 { (excess + spread) / 2.0 } else { 2.0 * @barrier / (spread - excess) }
}

fn Floor.spread(self, eigenvalue: F64) -> F64 {
  ((eigenvalue - @margin).powi(2) + 4.0 * @barrier).sqrt()
}

// The share of a small change between two eigenvectors that lifting takes away again.
fn Floor.loss(self, a: F64, b: F64) -> F64 {
  1.0 - (@height(a) + @height(b)) / (@spread(a) + @spread(b))
}

fn Problem.evaluate(self, take guess: Square, floor: Floor) -> Point {
  pairs = eigen.decompose(guess)
  var lifted = floats.square(guess.size, (_, _) => 0.0)
  for pair in pairs {
    value = floor.margin + floor.height(pair.value)
    floats.add_outer_product(edit lifted, value, pair.vector, pair.vector)
  }

  var error = copy lifted
  floats.add_scaled_square(edit error, -1.0, @target)
  Point { guess, pairs, lifted, error: @fixed_part(error) }
}

// The result is exactly symmetric, though rounding may have left `matrix` only nearly so.
fn Problem.fixed_part(self, matrix: Square) -> Square {
  floats.square(matrix.size, (row, column) => {
    if @is_fixed[row][column] { matrix[max(row, column)][min(row, column)] } else { 0.0 }
  })
}

// No answer has more margin than a submatrix whose entries are all fixed. If that's only just
// short, `is_hopeless` would take very many steps to tell. This looks at one such submatrix, a
// large one.
fn Problem.has_room(self, margin: F64) -> Bool {
  rows = List.filled_by(@target.size, row => row)
  var chosen = List<Size>(), lower = Factor.new(0.0)
  for row in rows.sorted_by(at => @is_fixed[at].count(is_fixed => not is_fixed)) {
    if not chosen.all(column => @is_fixed[row][column]) { continue }
    loadings = lower.solve(chosen.map(column => @target[row][column]))
    variance = @target[row][row] - margin + min_tolerance - dot(loadings, loadings)
    if not variance > 0.0 { return false }
    lower.add(row, loadings, variance)
    chosen.push(row)
  }

  true
}

// What lifting adds has no negative eigenvalue, so its inner product with any answer, less the
// margin, is at least 0. There's no answer if that's negative even with the best free entries,
// each of which is limited by the diagonal.
fn Solver.is_hopeless(self) -> Bool {
  var best = 0.0
  for row, targets in @problem.target {
    for column, target in targets {
      added = @point.lifted[row][column] - @point.guess[row][column]
      largest = (targets[row] * @problem.target[column][column]).sqrt()
      best += if @problem.is_fixed[row][column] { target * added } else { largest * added.abs() }
      if row == column { best -= @floor.margin * added }
    }
  }

  best < -1e-6
}

// Solves for the change that would cancel the error, roughly, by conjugate gradients.
fn Solver.newton_direction(edit self, damping: F64) -> Square {
  var direction = floats.square(@point.guess.size, (_, _) => 0.0)
  var residual = @point.error.map(row => row.map(entry => -entry))
  var search = copy residual, remaining = inner_product(residual, residual)
  enough = remaining / 1000.0
  for count in 0..max_conjugate_steps {
    @work += @low_count()
    if @is_crawling() and count >= crawling_conjugate_steps { break }

    var response = @response(search)
    floats.add_scaled_square(edit response, damping, search)
    curvature = inner_product(search, response)
    if not curvature > 0.0 { break }
    floats.add_scaled_square(edit direction, remaining / curvature, search)
    floats.add_scaled_square(edit residual, -remaining / curvature, response)

    before = replace(edit remaining, inner_product(residual, residual))
    if remaining < enough { break }
    previous = replace(edit search, copy residual)
    floats.add_scaled_square(edit search, remaining / before, previous)
  }

  direction
}

// Work is counted in the low eigenvalues that `response` goes through. The limit takes as long as
// about twenty decompositions, or a tenth of a second if that's longer.
fn Solver.is_crawling(self) -> Bool {
  size = @point.pairs.size
  @steps > steps_before_crawling or @work > max(60 * size, 50_000_000 / (size * size))
}

fn Solver.low_count(self) -> Size {
  @point.pairs.partition_point(pair => @floor.loss(pair.value, pair.value) > 0.01)
}

// How the error responds to a small change in the guess. Lifting hardly touches the high
// eigenvalues, so this takes time only for the low ones, which are usually few.
fn Solver.response(self, change: Square) -> Square {
  pairs = @point.pairs
  low_count = @low_count()
  var response = copy change
  for low in pairs[..low_count] {
    moved = change.map(row => dot(row, low.vector))
    var lost = List.filled(pairs.size, 0.0)
    for at, other in pairs {
      // Two low eigenvalues meet twice.
      share = @floor.loss(low.value, other.value) / if at < low_count { 2.0 } else { 1.0 }
      add_scaled(edit lost, share * dot(moved, other.vector), other.vector)
    }

    floats.add_outer_product(edit response, -1.0, low.vector, lost)
    floats.add_outer_product(edit response, -1.0, lost, low.vector)
  }

  @problem.fixed_part(response)
}
