import ./matrix { Matrix }
import ./samples

// Returns how it ended, and its estimate of each pair of three assets.
fn solve(target: Matrix, fixed: [(Size, Size)], margin: F64 = 0.0) -> (Progress, Text) {
  is_fixed =
    List.filled_by(3, a => List.filled_by(3, b => a == b or fixed.has((min(a, b), max(a, b)))))
  problem = Problem { target: floats.of_matrix(target), is_fixed }
  var solver = Solver(problem, Floor { margin, barrier: 1e-14 }), progress = Progress.moving
  while progress is :moving { progress = solver.step() }
  found = [solver.estimate(0, 1), solver.estimate(0, 2), solver.estimate(1, 2)]
  (progress, found.map(value => value.to_fixed(3)).join(" "))
}

test "the example in Higham's paper of 2002" {
  expect solve(samples.triple(10_000, 0, 10_000), []) == (:settled, "0.761 0.157 0.761")
}

test "with two entries fixed, the third goes to the end of its range" {
  expect solve(samples.triple(9000, 9000, 0), [(0, 1), (0, 2)]) == (:settled, "0.900 0.900 0.620")
}

test "it leaves the margin that it's asked for" {
  expect solve(samples.uniform(3, -9000), [], 0.1) == (:settled, "-0.450 -0.450 -0.450")
}

test "it gives up if the fixed entries are impossible" {
  expect solve(samples.uniform(3, -9000), [(0, 1), (0, 2), (1, 2)]).0 == :stuck
}

test "it settles when a fixed entry leaves very little room" {
  // By hand, the other two can differ by 0.0135 at most, and their best mean is 0.2989.
  expect solve(samples.triple(9999, 8000, -2000), [(0, 1)]) == (:settled, "1.000 0.306 0.292")
}

test "it gives up at once if a fixed submatrix is just short of the margin, and not if it just has it" {
  // The first two of many assets are fixed at 0.99, so they have an eigenvalue of 0.01.
  target = floats.of_matrix(Matrix.filled_by(60, (row, _) => if row == 1 { 9900 } else { -500 }))
  is_fixed = List.filled_by(60, a => List.filled_by(60, b => a == b or a + b == 1))
  (margin, expected) = each((0.010_001, Progress.stuck), (0.009_999, Progress.moving))
  var solver = Solver(Problem { target, is_fixed }, Floor { margin, barrier: 1e-14 })
  expect solver.step() == expected
}
