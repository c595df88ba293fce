// Two assets are twins if their correlation is 1 or -1, so that one is a copy of the other.
import ./correlation { one }
import ./matrix { Cell, Matrix }
import ./variance { is_possible, triangle }

// Which of the distinct assets an asset is a copy of. `sign` is -1 if it moves the opposite way.
pub data Origin { asset: Size, sign: Sign }

pub type Sign = Int where it == 1 or it == -1

// `sizes` has how many assets are in each family of twins. `origins` has an item for every asset,
// whose `asset` is a position in `sizes`.
pub data Families { sizes: List<Size>, origins: List<Origin> }

// Only the cells that `counts` accepts make their assets twins.
pub fn find(matrix: Matrix, counts: fn(Cell) -> Bool) -> Families {
  var sizes = List<Size>(), origins = List<Origin?>.filled(matrix.size(), none)
  for first in 0..matrix.size() {
    if origins[first] is not none { continue }
    var waiting: List<(Size, Sign)> = [(first, 1)], members: Size = 0
    while waiting.pop() is some((asset, sign)) {
      if origins[asset] is not none { continue }
      origins[asset] = Origin { asset: sizes.size, sign }
      members += 1
      for other in 0..matrix.size() {
        cell = Cell.at(asset, other) else continue
        if matrix.at(cell).abs() == one and counts(cell) {
          waiting.push((other, if matrix.at(cell) > 0 { sign } else { -sign }))
        }
      }
    }

    sizes.push(members)
  }

  Families { sizes, origins: origins.map(origin => origin else panic("each asset was visited")) }
}

// Returns the matrix of all the assets, given that of the distinct ones.
pub fn expand(distinct: Matrix, origins: [Origin]) -> Matrix {
  require origins.all(origin => origin.asset < distinct.size())
  claim if is_possible(distinct) { is_possible(result) }

  expanded = Matrix.filled_by(origins.size, (a, b) => {
    origins[a].sign * origins[b].sign * distinct.get(origins[a].asset, origins[b].asset)
  })

  spec sources = origins.map(origin => Int(origin.asset))
  spec signs = origins.map(origin => Int(origin.sign))

  proof variance.copies_are_semidefinite(
    triangle(expanded),
    triangle(distinct),
    distinct.size(),
    sources,
    signs,
    origins.size,
  )
  expanded
}
