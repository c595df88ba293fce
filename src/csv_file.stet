// What the files that the editor reads have in common.
import csv
import unicode

// Says what's wrong with a file, for the user to read.
pub data BadFile { message: Text }

// Returns the rows of a CSV file, with each cell trimmed.
pub fn rows(text: Str) -> List<List<Text>> {
  parsed = csv.rows(text, ',') catch e { fail BadFile { message: "{e}" } }
  parsed.map(row => row.map(cell => copy unicode.trim(cell)))
}

// A file with a heading, and then a row each for some of the assets. `width` is the number of
// `columns` as a word, for a message. With `allows_quoted_commas`, a heading such as `"a,b",c` will
// do.
pub data Form { columns: List<Text>, width: Text, allows_quoted_commas: Bool = false }

// The heading may be in any case.
fn Form.has_heading(self, row: [Text]) -> Bool {
  row.join(",").lower_ascii() == @columns.join(",")
    and (@allows_quoted_commas or row.size == @columns.size)
}

// Gives `read_row` each row in turn, with its asset's position in `names`. So a file is refused for
// the first fault that's met, whether this finds it or `read_row` does.
pub fn each_asset_row(
  text: Str,
  form: Form,
  names: [Text],
  read_row: fn(Size, [Text]) fails BadFile,
) {
  all_rows = rows(text)
  if all_rows.is_empty() or not form.has_heading(all_rows[0]) {
    fail BadFile { message: "its first line has to be {form.columns.join(",")}" }
  }

  var listed = Set<Size>()
  for row in all_rows[1..] {
    name = row[0]
    if row.size != form.columns.size {
      fail BadFile { message: "the row for {name} doesn't have {form.width} cells" }
    }

    asset = names.find(name) else fail BadFile { message: "{name} isn't in the matrix" }
    if not listed.add(asset) { fail BadFile { message: "{name} is listed twice" } }
    read_row(asset, row)
  }
}
