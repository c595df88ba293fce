// What the proofs mean by the file of a scenario. It's written without the editor's reader or
// writer, so that a slip in those isn't shared. Nothing here runs.
import csv
import ./matrix { Matrix }
import ./variance { mirrored, triangle }

// A line that names the assets, and then a line for each, with its name and all its correlations.
pub spec fn file_bytes(names: [Text], matrix: Matrix, places: Int) -> [u8] {
  first_lines(names, matrix, places, names.size)
}

// The header, and the lines of the first `count` assets.
pub spec fn first_lines(names: [Text], matrix: Matrix, places: Int, count: Int) -> [u8] {
  if not 0 < count <= names.size { return line("asset", as_bytes(names)) }
  first_lines(names, matrix, places, count - 1)
    + line(names[count - 1], numbers(matrix, count - 1, places))
}

// An asset's correlation with each asset in turn, as in -0.0500 for four places, or -0.1 for one.
pub spec fn numbers(matrix: Matrix, row: Int, places: Int) -> [List<u8>] {
  range_list(0, matrix.size()).map(
    column => fixed_point_text(digits(mirrored(triangle(matrix), row, column), places), places)
  )
}

// The digits that are written for a value of four places, so -3050 in two places is -31. They go
// up by one if the first digit that's dropped is 5 or more, whatever the sign.
pub spec fn digits(value: Int, places: Int) -> Int {
  if places >= 4 { return value }
  with_next = max(value, -value) / pow10(3 - places)
  magnitude = with_next / 10 + if with_next % 10 >= 5 { 1 } else { 0 }
  if value < 0 { -magnitude } else { magnitude }
}

pub spec fn as_bytes(cells: [Text]) -> [List<u8>] { cells.map(cell => cell.bytes) }

pub spec fn line(first: [u8], rest: [List<u8>]) -> [u8] { joined(first, rest, rest.size) + "\n" }

// A cell is quoted if it has a comma, a quote or a line break.
spec fn joined(first: [u8], rest: [List<u8>], count: Int) -> [u8] {
  if not 0 < count <= rest.size { return csv.format_cell(first, false, ',') }
  joined(first, rest, count - 1) + "," + csv.format_cell(rest[count - 1], false, ',')
}

pub proof fn row_is_joined(cells: [Text], rest: [List<u8>], count: Int) {
  require cells.size == rest.size + 1, rest.size > 0, 0 <= count <= rest.size
  require every at in 0..rest.size { cells[at + 1] == rest[at] }
  claim csv.format_row(cells, count + 1, ',') == joined(cells[0], rest, count)

  if count > 0 { row_is_joined(cells, rest, count - 1) }
}
