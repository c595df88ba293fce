// A matrix together with what's been worked out about it, so that the two can't get out of step.
import ./conflicts { Conflict }
import ./matrix { Cell, Matrix }
import ./validity { Check }
import ./variance { is_possible }

pub type Assessment {
  pub readonly matrix: Matrix,
  pub readonly check: Check,
  pub readonly conflicts: List<Conflict>,
  pub readonly conflicting_assets: Set<Size>,
  conflict_by_cell: Map<Cell, Size>,
}
  claim @check.verdict.is_valid == is_possible(@matrix)
  // An impossible matrix has a group to show, and each group really is impossible.
  claim @conflicts.is_empty() == is_possible(@matrix)
  claim conflicts.are_impossible(@conflicts, @matrix)

pub fn Assessment.new(take matrix: Matrix) -> Assessment {
  claim result.matrix == old matrix

  check = validity.verdict_with_eigenvalue(matrix)
  found: List<Conflict> = if check.verdict.is_valid { [] } else { conflicts.find(matrix) }
  var conflict_by_cell = Map<Cell, Size>()
  for at, conflict in found {
    for cell in conflict.cells() { conflict_by_cell[cell] = at }
  }

  conflicting_assets = Set.of(found.flat_map(conflict => conflict.assets))
  Assessment { matrix, check, conflicts: found, conflicting_assets, conflict_by_cell }
}

pub fn Assessment.is_valid(self) -> Bool { @check.verdict.is_valid }

// Returns the position in `conflicts` of the group that has this cell.
pub fn Assessment.conflict_at(self, cell: Cell) -> Size? { @conflict_by_cell.get(cell) }
