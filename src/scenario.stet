// A scenario is a matrix whose assets have names.
import ./matrix { Matrix }

pub data Scenario { names: List<Text>, matrix: Matrix }
  where names.size == matrix.size() and names.size > 0

// Returns why these can't be a scenario's names, or none if they can.
pub fn problem_with_names(names: [Text]) -> Text? {
  if names.is_empty() { return "there are no assets" }
  var seen = Set<Text>()
  for name in names {
    if name.is_empty() { return "an asset has no name" }
    if seen.has(name) { return "two assets are named {name}" }
    seen.add(name)
  }

  none
}

pub fn uncorrelated(names: [Text]) -> Scenario {
  Scenario { names: copy names, matrix: Matrix.identity(names.size) }
}

// A calm market, to try the editor on.
pub fn sample() -> Scenario {
  Scenario {
    names: ["US eq", "EU eq", "EM eq", "Credit", "Bonds", "Gold", "Oil"],
    matrix: Matrix.from_rows([
      [],
      [8000],
      [7000, 7200],
      [6500, 6000, 5800],
      [-3000, -2800, -2200, -500],
      [500, 800, 2000, 1000, 3000],
      [3000, 2800, 3800, 3500, -2000, 1500],
    ]),
  }
}
