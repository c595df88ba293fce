// What's worked out about a block. It's kept, so that moving the cursor doesn't repeat the work.
import ./block { Block }
import ./block_range
import ./change { Change }
import ./matrix { Cell, Matrix }
import ./range { Range }

// It has no ranges if no cell is unlocked.
pub data Stress {
  cells: List<Cell> = [],
  unlocked: Set<Cell> = Set(),
  values: Range? = none,
  shifts: Range? = none,
}

pub spec fn Stress.is_for(self, block: Block, matrix: Matrix, locks: Set<Cell>) -> Bool {
  every cell: Cell {
    @cells.has(cell) == (cell.row < matrix.size() and block.has(cell))
      and @unlocked.has(cell) == (@cells.has(cell) and not locks.has(cell))
  }
}

// Whether each range has just the amounts that make the matrix possible.
pub spec fn Stress.has_exact_ranges(self, matrix: Matrix) -> Bool {
  if @unlocked.is_empty() { return @values is none and @shifts is none }
  block_range.is_exact(@values, matrix, Change { kind: :value, cells: @unlocked })
    and block_range.is_exact(@shifts, matrix, Change { kind: :shift, cells: @unlocked })
}

pub fn Stress.new(block: Block, matrix: Matrix, locks: Set<Cell>) -> Stress {
  claim result.is_for(block, matrix, locks) and result.has_exact_ranges(matrix)

  if block.first.is_empty() { return Stress {} }
  cells = matrix.cells().filter(cell => block.has(cell))
  unlocked = Set.of(cells.filter(cell => not locks.has(cell)))
  if unlocked.is_empty() { return Stress { cells } }

  values = block_range.permitted(matrix, Change { kind: :value, cells: unlocked })
  shifts = block_range.permitted(matrix, Change { kind: :shift, cells: unlocked })
  Stress { cells, unlocked, values, shifts }
}

pub fn Stress.locked_count(self) -> Int { @cells.size - @unlocked.size }
