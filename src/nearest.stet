// Moves toward the matrix that's nearest to a target, by least squares, among those that keep the
// target's fixed entries and have no eigenvalue below a margin. It's the alternating direction
// method of multipliers (ADMM), which meets the two conditions in turn.
import ./eigen
import ./floats { Square, add_scaled }

// `estimate` always has the fixed entries. `pressure` adds up how far it has been from having the
// margin, and `stiffness` is how much that counts against staying near the target.
pub type Solver {
  target: Square,
  is_fixed: List<List<Bool>>,
  pub readonly estimate: Square,
  pressure: Square,
  stiffness: F64 = 1.0,
  steps: Size = 0,
}

// It's stuck if the conditions seem to contradict each other, or it's taking too long to tell.
pub type Progress = moving | settled | stuck

// These are well below the 0.0001 to which the answer is rounded.
const settled_gap = 1e-5
const settled_movement = 1e-4

// The stiffness doubles without end if the conditions can't both be met.
const max_stiffness = 1e6
const max_steps = 1000

// `is_fixed` has to be symmetric, and true on the diagonal.
pub fn Solver.new(take target: Square, take is_fixed: List<List<Bool>>) -> Solver {
  pressure = floats.square(target.size, (_, _) => 0.0)
  Solver { estimate: target, target, is_fixed, pressure }
}

// The margin may change from one step to the next.
pub fn Solver.step(edit self, margin: F64) -> Progress {
  lifted = lift_eigenvalues(
    floats.square(@target.size, (row, column) => @estimate[row][column] - @pressure[row][column]),
    margin,
  )

  (gap, movement) = @move_toward(lifted)
  @steps += 1
  if gap < settled_gap and movement < settled_movement { return :settled }

  // It converges fastest when the two errors are about the same size.
  if gap > 2.0 * movement { @scale_stiffness(2.0) }
  if movement > 10.0 * gap { @scale_stiffness(0.5) }
  if @stiffness > max_stiffness or @steps >= max_steps { :stuck } else { :moving }
}

// Returns the nearest matrix that has no eigenvalue below `margin`.
fn lift_eigenvalues(take matrix: Square, margin: F64) -> Square {
  for pair in eigen.decompose(matrix) {
    if pair.value >= margin { break }
    for at, edit row in matrix {
      add_scaled(edit row, (margin - pair.value) * pair.vector[at], pair.vector)
    }
  }

  matrix
}

// Returns how far the new estimate is from `lifted`, and how far it moved.
fn Solver.move_toward(edit self, lifted: Square) -> (F64, F64) {
  var gap = 0.0, movement = 0.0
  for row in 0..lifted.size {
    for column in 0..=row {
      (wanted, pressure) = (@target[row][column], @pressure[row][column])
      pulled = (wanted + @stiffness * (lifted[row][column] + pressure)) / (1.0 + @stiffness)
      next = if @is_fixed[row][column] { wanted } else { pulled }
      shortfall = lifted[row][column] - next
      gap += shortfall.powi(2)
      movement += (next - @estimate[row][column]).powi(2)
      set_both(edit @estimate, row, column, next)
      set_both(edit @pressure, row, column, pressure + shortfall)
    }
  }

  (gap.sqrt(), @stiffness * movement.sqrt())
}

fn set_both(edit matrix: Square, row: Size, column: Size, value: F64) {
  matrix[row][column] = value
  matrix[column][row] = value
}

fn Solver.scale_stiffness(edit self, factor: F64) {
  @stiffness *= factor
  for edit row in @pressure {
    for edit entry in row { entry /= factor }
  }
}
