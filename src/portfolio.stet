// A sample portfolio, which shows what a correlation does to risk.
import ./correlation
import ./csv_file { BadFile, Form }
import ./floats
import ./matrix { Cell, Matrix }

// `exposures` has each asset's weight times its volatility, in the order of the matrix.
pub data Portfolio { exposures: List<F64> }

// The volatility that every asset has if no portfolio is given.
const usual_volatility = 0.2

pub fn equal_weights(size: Size) -> Portfolio {
  Portfolio { exposures: List.filled(size, usual_volatility / F64(size)) }
}

const form = Form {
  columns: ["asset", "weight", "volatility"],
  width: "three",
  allows_quoted_commas: true,
}

// Reads rows of an asset, its weight and its volatility. An asset that's left out isn't held.
pub fn decode(text: Str, names: [Text]) -> Portfolio {
  var exposures = List.filled(names.size, 0.0)
  csv_file.each_asset_row(text, form, names, (asset, row) => {
    volatility = read_number(row[2])
    if volatility < 0.0 {
      fail BadFile { message: "{names[asset]} has a negative volatility" }
    }

    exposures[asset] = read_number(row[1]) * volatility
  })

  // This is the largest variance that any matrix could give.
  if not exposures.sum(exposure => exposure.abs()).powi(2).is_finite() {
    fail BadFile { message: "its numbers are too large" }
  }

  Portfolio { exposures }
}

// Reads 0.25 or 25%.
fn read_number(text: Str) -> F64 {
  if text.trim_suffix("%").to_float() is some(number) and number.is_finite() {
    return if text.ends_with("%") { number / 100.0 } else { number }
  }

  fail BadFile { message: "\"{text}\" isn't a number" }
}

pub fn Portfolio.variance(self, matrix: Matrix) -> F64 {
  require @exposures.size == matrix.size()

  var total = 0.0
  for row, a in @exposures {
    for column, b in @exposures {
      total += a * b * floats.of_correlation(matrix.get(row, column))
    }
  }

  total
}

// How much the variance grows if this cell grows by `change` in its last place.
pub fn Portfolio.variance_change(self, cell: Cell, change: Int) -> F64 {
  2.0 * @exposures[cell.row] * @exposures[cell.column] * (F64(change) / F64(correlation.one))
}

// Returns none for a negative variance, which an invalid matrix can give. A perfect hedge can come
// out a rounding error below 0, and that counts as 0.
pub fn Portfolio.volatility(self, variance: F64) -> F64? {
  rounding = 1e-12 * @exposures.sum(exposure => exposure.abs()).powi(2)
  if variance < -rounding { none } else { max(variance, 0.0).sqrt() }
}

pub fn Portfolio.volatility_text(self, variance: F64) -> Text {
  volatility = @volatility(variance) else return "undefined"
  "{(volatility * 100.0).to_fixed(2)}%"
}
