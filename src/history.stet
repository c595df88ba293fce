// Versions of a value, for undo and redo.

pub type History<T: Owned> { past: List<Frozen<T>> = [], future: List<Frozen<T>> = [] }

pub fn History.new<T: Owned>() -> History<T> { History {} }

// Call this with the version that's about to be replaced.
pub fn History.record(edit self, take version: T) {
  @past.push(Frozen.of(version))
  @future.clear()
}

// Returns the version to go back to, or none if there isn't one.
pub fn History.undo(edit self, take current: T) -> Frozen<T>? {
  earlier = try @past.pop()
  @future.push(Frozen.of(current))
  earlier
}

pub fn History.redo(edit self, take current: T) -> Frozen<T>? {
  later = try @future.pop()
  @past.push(Frozen.of(current))
  later
}
