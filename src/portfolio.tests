import ./samples

const names: List<Text> = ["A", "B", "C"]
const header = "asset,weight,volatility\n"

fn refusal(text: Str) -> Text {
  _ = decode(text, names) catch e { return e.message }
  "accepted"
}

test "assets are matched by name, and one that's left out isn't held" {
  held = decode("Asset,Weight,Volatility\nC,-50%,0.5\nA,1,25%\n", names)
  expect held.exposures == [0.25, 0.0, -0.25]
}

test "the heading may have its commas in quotes" {
  heading = each(`"asset,weight,volatility"`, `"asset,weight",volatility`)
  expect decode("{heading}\nA,1,25%", names).exposures == [0.25, 0.0, 0.0]
}

test "the risk of 60/40, as it's worked out by hand" {
  // 0.12² + 0.04² + 2 × 0.25 × 0.12 × 0.04 is 0.0184.
  held = decode("{header}A,0.6,0.2\nB,0.4,0.1", names)
  expect held.volatility_text(held.variance(samples.triple(2500, 9000, 0))) == "13.56%"
}

test "a cell's effect is the difference that it makes to the variance" {
  held = Portfolio { exposures: [0.1, -0.2, 0.3] }
  difference = held.variance(samples.triple(0, 0, 7000)) - held.variance(samples.triple(0, 0, 2000))
  expect (held.variance_change(Cell { row: 2, column: 1 }, 5000) - difference).abs() < 1e-15
}

test "a perfect hedge has no risk, and a negative variance has no volatility" {
  hedge = Portfolio { exposures: [0.1, 0.2, -0.3] }
  expect hedge.volatility_text(hedge.variance(samples.uniform(3, 10_000))) == "0.00%"
  equal = equal_weights(3)
  expect equal.volatility_text(equal.variance(samples.uniform(3, -5001))) == "undefined"
}

test "a file that isn't a portfolio is refused" {
  expect refusal(each("", "A,1,0.2")) == "its first line has to be asset,weight,volatility"
  expect refusal("{header}A,1") == "the row for A doesn't have three cells"
  expect refusal("{header}D,1,0.2") == "D isn't in the matrix"
  expect refusal("{header}A,1,0.2\nA,1,0.2") == "A is listed twice"
  expect refusal("{header}A,1,-0.2") == "A has a negative volatility"
  expect refusal("{header}A,nan,0.2") == `"nan" isn't a number`
  expect refusal("{header}A,1e200,1") == "its numbers are too large"
}
