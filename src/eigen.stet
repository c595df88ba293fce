// The eigenvalues and eigenvectors of a symmetric matrix, by Householder reflections and then the
// implicit QL method.
import ./floats { Square, add_scaled, dot }

// `vector` has a length of 1.
pub data Eigenpair { value: F64, vector: List<F64> }

// Correlations are about 1 in size, so a squared length below this is only rounding error, and
// dividing by it could overflow.
const negligible = 1e-60

// The QL method takes about two sweeps for each eigenvalue.
const max_sweeps = 200

// Returns the pairs from the smallest eigenvalue to the largest.
pub fn decompose(take matrix: Square) -> List<Eigenpair> {
  var form = tridiagonalize(matrix)
  form.diagonalize()

  var pairs = List<Eigenpair>()
  for at, vector in take form.basis { pairs.push(Eigenpair { value: form.diagonal[at], vector }) }
  pairs.sort_by(pair => pair.value)
  pairs
}

// The matrix as it's seen from the rows of `basis`. `beside[i]` joins i to i + 1, and ends with
// a 0.
type Tridiagonal { diagonal: List<F64>, beside: List<F64>, basis: Square }

fn tridiagonalize(take matrix: Square) -> Tridiagonal {
  size = matrix.size
  var beside = List.filled(size, 0.0), normals = List<List<F64>>()
  for k in 0..size - 1 {
    (normal, image) = reflection(matrix[k][k + 1..])
    beside[k] = image
    reflect_corner(edit matrix, normal)
    normals.push(normal)
  }

  var basis = floats.square(size, (row, column) => if row == column { 1.0 } else { 0.0 })
  for k, normal in reverse normals {
    for edit row in basis[k + 1..] {
      factor = -2.0 * dot(row[k + 1..], normal)
      add_scaled(edit row[k + 1..], factor, normal)
    }
  }

  Tridiagonal { diagonal: List.filled_by(size, at => matrix[at][at]), beside, basis }
}

// Returns the unit normal of a mirror that takes `vector` onto the first axis, and where it lands.
// The normal is zero if it's there already.
fn reflection(vector: [F64]) -> (List<F64>, F64) {
  if dot(vector[1..], vector[1..]) < negligible {
    return (List.filled(vector.size, 0.0), vector[0])
  }

  // The far side of the axis is chosen, so that the subtraction doesn't cancel.
  length = dot(vector, vector).sqrt()
  image = if vector[0] > 0.0 { -length } else { length }
  var normal = copy vector
  normal[0] -= image
  normal_length = dot(normal, normal).sqrt()
  (normal.map(part => part / normal_length), image)
}

// Reflects the last rows and columns of `matrix`, as many as `normal` has.
fn reflect_corner(edit matrix: Square, normal: [F64]) {
  first = matrix.size - normal.size
  var partner = matrix[first..].map(row => 2.0 * dot(row[first..], normal))
  overlap = dot(partner, normal)
  add_scaled(edit partner, -overlap, normal)

  for at, edit row in matrix[first..] {
    add_scaled(edit row[first..], -normal[at], partner)
    add_scaled(edit row[first..], -partner[at], normal)
  }
}

fn Tridiagonal.diagonalize(edit self) {
  scale = (dot(@diagonal, @diagonal) + dot(@beside, @beside)).sqrt()
  for first in 0..@diagonal.size {
    var sweeps = 0
    loop {
      var last = first
      while @beside[last].abs() > F64.epsilon() * scale { last += 1 }
      if last == first { break }
      if sweeps == max_sweeps { panic("the eigenvalues didn't converge") }
      @sweep(first, last)
      sweeps += 1
    }
  }
}

// Shrinks `beside[first]`, by rotating each pair of neighbors from `last` up to `first`.
fn Tridiagonal.sweep(edit self, first: Size, last: Size) {
  // Wilkinson's shift is the eigenvalue of the first 2 by 2 submatrix that's nearer to its corner.
  gap = (@diagonal[first + 1] - @diagonal[first]) / (2.0 * @beside[first])
  root = if gap < 0.0 { -gap.hypot(1.0) } else { gap.hypot(1.0) }
  shift = @diagonal[first] - @beside[first] / (gap + root)

  var pivot = @diagonal[last] - shift, sine = 1.0, cosine = 1.0, carry = 0.0
  for at in reverse first..last {
    bulge = sine * @beside[at]
    coupling = cosine * @beside[at]
    length = bulge.hypot(pivot)
    if at + 1 < last { @beside[at + 1] = length }
    (sine, cosine) = if length == 0.0 { (0.0, 1.0) } else { (bulge / length, pivot / length) }

    below = @diagonal[at + 1] - carry
    mixed = (@diagonal[at] - below) * sine + 2.0 * cosine * coupling
    carry = sine * mixed
    @diagonal[at + 1] = below + carry
    pivot = cosine * mixed - coupling
    rotate(edit @basis[at], edit @basis[at + 1], sine, cosine)
  }

  @diagonal[first] -= carry
  @beside[first] = pivot
  @beside[last] = 0.0
}

fn rotate(edit upper: [F64], edit lower: [F64], sine: F64, cosine: F64) {
  require upper.size == lower.size

  for at in 0..upper.size {
    (a, b) = (upper[at], lower[at])
    upper[at] = cosine * a - sine * b
    lower[at] = sine * a + cosine * b
  }
}
