// An edit of several cells at once, by one amount.
import ./correlation { Amount, one }
import ./matrix { Cell, Matrix }
import ./variance { entry, is_possible, is_semidefinite, triangle, value_at }

// The amount either becomes each cell's value, or is added to it.
pub type Kind = value | shift

pub data Change { kind: Kind, cells: Set<Cell> }

// What a cell holds afterward, which may be past 1 or -1.
pub spec fn Change.outcome(self, matrix: Matrix, cell: Cell, amount: Int) -> Int {
  if not @cells.has(cell) { return value_at(matrix, cell) }
  match @kind {
    :value => amount
    :shift => value_at(matrix, cell) + amount
  }
}

pub spec fn Change.gives(self, after: Matrix, before: Matrix, amount: Int) -> Bool {
  after.size() == before.size() and every cell: Cell {
    cell.row >= before.size() or value_at(after, cell) == @outcome(before, cell, amount)
  }
}

// Whether every cell stays from -1 to 1.
pub spec fn Change.fits(self, matrix: Matrix, amount: Int) -> Bool {
  every cell in @cells { -one <= @outcome(matrix, cell, amount) <= one }
}

// Whether the change can be made, and leaves a possible matrix.
pub spec fn Change.permits(self, matrix: Matrix, amount: Int) -> Bool {
  @fits(matrix, amount) and is_semidefinite(@rows(matrix, amount), matrix.size())
}

// The lower triangle afterward, with the diagonal.
pub spec fn Change.rows(self, matrix: Matrix, amount: Int) -> [List<Int>] {
  claim every i in 0..matrix.size(), j in 0..=i {
    entry(result, i, j) == @outcome_at(matrix, i, j, amount)
  }

  range_list(0, matrix.size())
    .map(i => range_list(0, i + 1).map(j => @outcome_at(matrix, i, j, amount)))
}

spec fn Change.outcome_at(self, matrix: Matrix, i: Int, j: Int, amount: Int) -> Int {
  if 0 <= j < i < matrix.size() {
    @outcome(matrix, Cell { row: i, column: j }, amount)
  } else {
    one
  }
}

// What the amount is added to, in one of the change's cells.
pub fn Change.base(self, matrix: Matrix, cell: Cell) -> Int {
  claim result == if @kind is :shift { value_at(matrix, cell) } else { 0 }

  if @kind is :shift { matrix.at(cell) } else { 0 }
}

// Returns the cell that would go furthest past 1 or -1, if any would.
pub fn Change.overflow(self, matrix: Matrix, amount: Amount) -> Cell? {
  claim (result is none) == @fits(matrix, amount)

  var furthest: Cell? = none, reach = one
  for cell in @cells {
    invariant reach >= one and (furthest is none) == (reach == one)

    size = (@base(matrix, cell) + amount).abs()
    if size > reach { (furthest, reach) = (cell, size) }
  }

  furthest
}

// The amount has to fit.
pub fn Change.applied(self, matrix: Matrix, amount: Amount) -> Matrix {
  require @cells.all(cell => cell.row < matrix.size())
  claim @gives(result, matrix, amount)
  claim is_possible(result) == @permits(matrix, amount)

  changed = Matrix.filled_by(matrix.size(), (row, column) => {
    cell = Cell { row, column }
    if @cells.has(cell) { @base(matrix, cell) + amount } else { matrix.at(cell) }
  })

  proof variance.equals_are_semidefinite(triangle(changed), @rows(matrix, amount), matrix.size())
  changed
}

// A lower triangle with 1 in each of the change's cells, and 0 elsewhere.
pub fn Change.direction(self, size: Size) -> List<List<Int>> {
  claim result.size == size and @is_direction(result, size)

  List.filled_by(size, row => List.filled_by(row + 1, column => {
    if column < row and @cells.has(Cell { row, column }) { 1 } else { 0 }
  }))
}

pub spec fn Change.is_direction(self, rows: [List<Int>], size: Size) -> Bool {
  every i in 0..size, j in 0..=i { entry(rows, i, j) == @direction_at(size, i, j) }
}

spec fn Change.direction_at(self, size: Size, i: Int, j: Int) -> Int {
  if 0 <= j < i < size and @cells.has(Cell { row: i, column: j }) { 1 } else { 0 }
}

pub proof fn Change.moves_in_a_line(
  self,
  matrix: Matrix,
  from: Int,
  to: Int,
  direction: [List<Int>],
) {
  require @is_direction(direction, matrix.size())
  claim variance.is_moved(
    @rows(matrix, to),
    @rows(matrix, from),
    to - from,
    direction,
    matrix.size(),
  )
}

// The permitted amounts have no gaps.
pub proof fn Change.permits_between(self, matrix: Matrix, low: Int, amount: Int, high: Int) {
  require low <= amount <= high, @permits(matrix, low), @permits(matrix, high)
  claim @permits(matrix, amount)

  direction = range_list(0, matrix.size())
    .map(i => range_list(0, i + 1).map(j => @direction_at(matrix.size(), i, j)))

  // Both ends are on one line through the matrix that `amount` gives.
  @moves_in_a_line(matrix, amount, low, direction)
  @moves_in_a_line(matrix, amount, high, direction)
  variance.semidefinite_between(
    @rows(matrix, low),
    @rows(matrix, amount),
    @rows(matrix, high),
    low - amount,
    high - amount,
    direction,
    matrix.size(),
  )
}
