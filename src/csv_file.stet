// What the files that the editor reads have in common.
import csv
import unicode

// Says what's wrong with a file, for the user to read.
pub data BadFile { message: Text }

// Returns the rows of a CSV file, with each cell trimmed.
pub fn rows(text: Str) -> List<List<Text>> {
  parsed = csv.rows(text, ',') catch e { fail BadFile { message: "{e}" } }
  parsed.map(row => row.map(cell => copy unicode.trim(cell)))
}
