// The two sets of assets that the user has chosen, and the cells that they pick out.
import ./matrix { Cell, Matrix }
import ./variance { value_at }

pub type Side = first | second

pub data Block { first: Set<Size> = Set(), second: Set<Size> = Set() }

pub fn Block.has_assets(self) -> Bool { not @first.is_empty() or not @second.is_empty() }

// With no second set, it has every pair within the first. Otherwise it has every pair with one
// asset from each.
pub fn Block.has(self, cell: Cell) -> Bool {
  claim result == any a in @first {
    any b in if @second.is_empty() { @first } else { @second } { Cell.at(a, b) == cell }
  }

  if @second.is_empty() { return @first.has(cell.row) and @first.has(cell.column) }
  (@first.has(cell.row) and @second.has(cell.column))
    or (@second.has(cell.row) and @first.has(cell.column))
}

// Whether `after` differs from `before` only in the block's cells.
pub spec fn Block.confines(self, after: Matrix, before: Matrix) -> Bool {
  after.size() == before.size() and every cell: Cell {
    cell.row >= before.size() or @has(cell) or value_at(after, cell) == value_at(before, cell)
  }
}

// This block, but with the asset put in that set, or else taken out of it.
pub fn Block.toggled(take self, side: Side, asset: Size) -> Block {
  edit assets = if side is :first { @first } else { @second }
  if not assets.add(asset) { assets.swap_remove(asset) }
  self
}

pub fn Block.with_assets(take self, side: Side, added: [Size]) -> Block {
  edit assets = if side is :first { @first } else { @second }
  assets.extend(added)
  self
}
