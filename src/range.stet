// The values or the shifts from one end to the other, for a single cell or for a block.
import ./correlation { Amount }

pub data Range { low: Amount, high: Amount } where low <= high

pub type End = low | high

pub fn Range.has(self, amount: Amount) -> Bool { @low <= amount <= @high }

pub fn Range.at(self, end: End) -> Amount {
  if end is :low { @low } else { @high }
}

pub fn Range.opposite(self, end: End) -> Amount {
  if end is :low { @high } else { @low }
}

// An empty range is none.
pub fn between(low: Int, high: Int) -> Range? {
  if low <= high { Range { low, high } } else { none }
}

pub spec fn is_within(range: Range?, amount: Int) -> Bool {
  range is some(ends) and ends.low <= amount <= ends.high
}
