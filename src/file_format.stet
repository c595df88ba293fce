// What the proofs mean by the file of a scenario. It's written without the editor's reader or
// writer, so that a slip in those isn't shared. Nothing here runs.
import csv
import ./matrix { Matrix }
import ./variance { mirrored, triangle }

// A line that names the assets, and then a line for each, with its name and all its correlations.
pub spec fn file_bytes(names: [Text], matrix: Matrix) -> [u8] {
  first_lines(names, matrix, names.size)
}

// The header, and the lines of the first `count` assets.
pub spec fn first_lines(names: [Text], matrix: Matrix, count: Int) -> [u8] {
  if not 0 < count <= names.size { return line("asset", as_bytes(names)) }
  first_lines(names, matrix, count - 1) + line(names[count - 1], numbers(matrix, count - 1))
}

// An asset's correlation with each asset in turn, in four places, as in -0.0500.
pub spec fn numbers(matrix: Matrix, row: Int) -> [List<u8>] {
  range_list(0, matrix.size())
    .map(column => fixed_point_text(mirrored(triangle(matrix), row, column), 4))
}

pub spec fn as_bytes(cells: [Text]) -> [List<u8>] { cells.map(cell => cell.bytes) }

pub spec fn line(first: [u8], rest: [List<u8>]) -> [u8] { joined(first, rest, rest.size) + "\n" }

// A cell is quoted if it has a comma, a quote or a line break.
spec fn joined(first: [u8], rest: [List<u8>], count: Int) -> [u8] {
  if not 0 < count <= rest.size { return csv.format_cell(first, false, ',') }
  joined(first, rest, count - 1) + "," + csv.format_cell(rest[count - 1], false, ',')
}

pub proof fn row_is_joined(cells: [Text], rest: [List<u8>], count: Int) {
  require cells.size == rest.size + 1, rest.size > 0, 0 <= count <= rest.size
  require every at in 0..rest.size { cells[at + 1] == rest[at] }
  claim csv.format_row(cells, count + 1, ',') == joined(cells[0], rest, count)

  if count > 0 { row_is_joined(cells, rest, count - 1) }
}
