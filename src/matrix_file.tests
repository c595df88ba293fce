import unicode
import ./samples

fn refusal(text: Str) -> Text {
  _ = decode(text) catch e { return e.message }
  "accepted"
}

test "a file has both triangles and the diagonal" {
  pair = Scenario { names: ["A", "B, Inc"], matrix: Matrix.from_rows([[], [-500]]) }
  expect encode(pair) == "asset,A,\"B, Inc\"\nA,1.0000,-0.0500\n\"B, Inc\",-0.0500,1.0000\n"
  expect decode(encode(pair)).scenario == pair
}

test "a scenario reads back as it was written" (values: [Correlation; 6]) {
  written = Scenario {
    names: ["A", "\"B\"", "日経", "D\nE"],
    matrix: Matrix.filled_by(4, (row, column) => values[row * (row - 1) / 2 + column]),
  }

  expect decode(encode(written)) == Loaded { scenario: written, rounded_pairs: 0 }
}

test "with fewer places, only the numbers differ" {
  pair = Scenario { names: ["0.1234", "B, Inc"], matrix: Matrix.from_rows([[], [-500]]) }
  expect encode(pair, 1) == "asset,0.1234,\"B, Inc\"\n0.1234,1.0,-0.1\n\"B, Inc\",-0.1,1.0\n"
}

test "a file reads back as the rounded matrix" (values: [Correlation; 3], places: Places) {
  names: List<Text> = ["A", "B", "C"]
  matrix = samples.triple(values[0], values[1], values[2])
  expect decode(encode(Scenario { names, matrix }, places)).scenario
    == Scenario { names, matrix: matrix.rounded(places) }
}

test "either triangle is enough, as is a spreadsheet's layout" {
  text = each(",A,B\nA,1\nB,.5,1", ",A,B\nA,,.5\nB,,", "\u{feff},A, B\r\nA,1, .5\r\nB,.5,1\r\n\r\n")
  expect decode(text).scenario
    == Scenario { names: ["A", "B"], matrix: Matrix.from_rows([[], [5000]]) }
}

test "values are rounded as they're read" {
  loaded = decode(",A,B\nA,0.9999999999,0.123456\nB,0.123457,1")
  expect loaded.scenario.matrix.get(0, 1) == 1235 and loaded.rounded_pairs == 1
}

test "a file that isn't a correlation matrix is refused" {
  expect refusal("") == "it's empty"
  expect refusal("asset") == "there are no assets"
  expect refusal(",A,\n") == "an asset has no name"
  expect refusal(",A,A\nA,1,0\nA,0,1") == "two assets are named A"
  expect refusal(",A,B\nA,1,0") == "its header names 2 assets, so it needs as many rows below that"
  expect refusal(",A,B\nB,1,0\nA,0,1") == `the row for A is named "B"`
  expect refusal(",A\nA,1,0") == "the row for A has more cells than the header"
  expect refusal(",A\nA,0.04") == "the correlation of A with itself isn't 1"
  expect refusal(",A,B\nA,1,.2\nB,.3,1") == "it isn't symmetric: B and A have 0.3000 and 0.2000"
  expect refusal(",A,B\nA,1\nB,,1") == "B and A have no value"
  expect refusal(",A,B\nA,1\nB,NaN,1") == `"NaN", for B and A, isn't a number`
  expect refusal(",A,B\nA,1\nB,80,1") == `"80", for B and A, isn't between -1 and 1`
  expect refusal(",A\n\"A,1").contains("line 2")
}

test "no text causes a panic" (text: Text) { _ = refusal(text) }

// The editor panics rather than export what doesn't read back.
test "any names that can be given can be exported" (typed: List<Text>) {
  names = typed.map(name => copy unicode.trim(name))
  if scenario.problem_with_names(names) is not none { return }
  written = scenario.uncorrelated(names)
  expect decode(encode(written)).scenario == written
}

test "awkward names can be exported" {
  name: Text = each("\u{feff}A", "A\r\nB", "A\rB", "\"", `\.`, "=A1", "asset", "1.0000", "\x00")
  written = scenario.uncorrelated([name, "B"])
  expect decode(encode(written)).scenario == written
}

test "a file of bare numbers doesn't lose its first asset" {
  // This is impossible, but it's valid without its first row and column.
  expect refusal("1.0,0.9,0.8\n0.9,1.0,-0.3\n0.8,-0.3,1.0\n").starts_with("it has no names")
}

// The matrix's cells, as another program might write them.
fn written_cells(matrix: Matrix, diagonal: Str, places: Size) -> List<List<Text>> {
  matrix.assets().map(row => matrix.assets().map(column => {
    value = F64(matrix.get(row, column)) / 10_000.0
    if row == column { copy diagonal } else { value.to_fixed(places) }
  }))
}

fn as_file(rows: [List<Text>]) -> Text { rows.map(row => row.join(",") + "\n").join("") }

test "a file opens with all of its assets if it has names, and is refused if it hasn't" {
  (diagonal, places) = (each("1", "1.000e+00", "0.9999999999999998", ""), each(4, 18))
  for seed in u64(0)..50 {
    matrix = samples.small(seed)
    cells = written_cells(matrix, diagonal, places)
    expect refusal(as_file(cells)).starts_with("it has no names")

    // Names can be numbers too, such as tickers or positions.
    for first_name in [0, 7203] {
      names = matrix.assets().map(at => "{first_name + at}")
      body = matrix.assets().map(at => [copy names[at]] + cells[at])
      for corner in ["", "asset", "2027"] {
        text = "{corner},{names.join(",")}\n{as_file(body)}"

        // Blank,0,1 over a blank diagonal could be either.
        if corner == "" and diagonal == "" and names == ["0", "1"] {
          expect refusal(text).starts_with("it has no names")
        } else {
          expect decode(text).scenario == Scenario { names, matrix }
        }
      }
    }
  }
}

test "a triangle that's cut off in its last correlation doesn't open with another value" {
  // The last line was C,.25,.75,1.
  expect refusal(",A,B,C\nA,1\nB,.5,1\nC,.25,.7").contains("cut short")
}

test "a file that's cut short at any byte is refused, or has lost nothing" {
  layout = each("square", "lower", "upper")
  for seed in u64(0)..20 {
    matrix = samples.small(seed)
    names = matrix.assets().map(at => "A{at}")
    cells = written_cells(matrix, "1.0000", 4)
    body = matrix.assets().map(
      at => [copy names[at]] + match layout {
        "lower" => copy cells[at][..=at]
        "upper" => List.filled(at, Text()) + cells[at][at..]
        else => copy cells[at]
      }
    )

    text = "asset,{names.join(",")}\n{as_file(body)}"
    expect refusal(text) == "accepted"
    for size in 0..text.size {
      loaded = decode(text[..size]) catch _ { continue }
      expect loaded.scenario == Scenario { names, matrix }
    }
  }
}
