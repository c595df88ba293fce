// A scenario as CSV, with the assets' names along the top and down the side.
import csv
import ./correlation { Correlation, Places, Reading, one }
import ./csv_file { BadFile }
import ./file_format { file_bytes }
import ./matrix { Matrix }
import ./scenario { Scenario }

// `rounded_pairs` counts the correlations that had more places than are kept.
pub data Loaded { scenario: Scenario, rounded_pairs: Size }

const no_names = "it has no names. Put them along the top and down the side, with a word such as "
  + "asset in the corner"

// The matrix needn't be valid, since the editor is there to mend it. A blank cell takes its
// mirror's value, so a triangle is enough.
pub fn decode(text: Str) -> Loaded {
  rows = csv_file.rows(text)
  header = rows.first() else fail BadFile { message: "it's empty" }
  body = rows[1..]
  if is_row_of_values(header, body) { fail BadFile { message: no_names } }

  names = copy header[1..]
  if scenario.problem_with_names(names) is some(message) { fail BadFile { message } }
  check_shape(names, body)

  var triangle = List<List<Correlation>>(), rounded_pairs = 0
  for row, name in names {
    if read_cell(names, body, row, row) is some(diagonal) and diagonal.value != one {
      fail BadFile { message: "the correlation of {name} with itself isn't 1" }
    }

    var values = List<Correlation>()
    for column in 0..row {
      reading = read_pair(names, body, row, column)
      values.push(reading.value)
      if reading.is_rounded { rounded_pairs += 1 }
    }

    triangle.push(values)
  }

  Loaded { scenario: Scenario { names, matrix: Matrix.from_rows(triangle) }, rounded_pairs }
}

// A bare matrix is symmetric, so its first row and column would pass for names. What gives it away
// is that its corner is on the diagonal, and is 1, or blank as the next cell of the diagonal is.
fn is_row_of_values(header: [Text], body: [List<Text>]) -> Bool {
  if not header[0].is_empty() { return value_of(header[0]) == one }
  next_on_diagonal = body.first()?.get(1) else return false
  next_on_diagonal.is_empty() and header[1..].all(cell => value_of(cell) is not none)
}

fn value_of(cell: Str) -> Correlation? {
  reading = correlation.read(cell) catch _ { return none }
  reading.value
}

fn check_shape(names: [Text], body: [List<Text>]) {
  if body.size != names.size {
    assets = names.size.with_noun("asset", "assets")
    fail BadFile { message: "its header names {assets}, so it needs as many rows below that" }
  }

  for at, row in body {
    if row[0] != names[at] {
      fail BadFile { message: "the row for {names[at]} is named \"{row[0]}\"" }
    }

    if row.size > names.size + 1 {
      fail BadFile { message: "the row for {names[at]} has more cells than the header" }
    }
  }

  // In a lower triangle, only the diagonal shows that the last correlation has all of its digits.
  last = names.size - 1
  if read_cell(names, body, 0, 0) is not none and body[last].size <= names.size {
    fail BadFile {
      message: "it may be cut short, since the row for {names[last]} stops before its 1",
    }
  }
}

// Returns none for a cell that's blank or left off the end of its row.
fn read_cell(names: [Text], body: [List<Text>], row: Size, column: Size) -> Reading? {
  text = try body[row].get(column + 1)
  if text.is_empty() { return none }
  correlation.read(text) catch e {
    fail BadFile { message: "\"{text}\", for {names[row]} and {names[column]}, {e.message}" }
  }
}

fn read_pair(names: [Text], body: [List<Text>], row: Size, column: Size) -> Reading {
  lower = read_cell(names, body, row, column)
  upper = read_cell(names, body, column, row)
  if lower is some(a) and upper is some(b) and a.value != b.value {
    values = "{correlation.text(a.value)} and {correlation.text(b.value)}"
    fail BadFile { message: "it isn't symmetric: {names[row]} and {names[column]} have {values}" }
  }

  (lower else upper) else fail BadFile { message: "{names[row]} and {names[column]} have no value" }
}

pub fn encode(saved: Scenario, places: Places = correlation.shown_places) -> Text {
  claim result == file_bytes(saved.names, saved.matrix, places)

  var out = ""
  add_line(edit out, "asset", saved.names)
  for row, name in saved.names {
    values = List.filled_by(saved.names.size, column => {
      correlation.rounded_text(saved.matrix.get(row, column), places)
    })

    prove file_format.as_bytes(values) == file_format.numbers(saved.matrix, row, places)
    add_line(edit out, name, values)
  }

  out
}

fn add_line(edit out: Text, first: Str, rest: [Text]) {
  require rest.size > 0
  claim out == old out + file_format.line(first, file_format.as_bytes(rest))

  var cells: List<Text> = [first]
  cells.extend(rest)
  proof file_format.row_is_joined(cells, file_format.as_bytes(rest), rest.size)
  csv.add_exact_row(edit out, cells, ',', line_ending: :lf)
}
