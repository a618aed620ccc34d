// What a list of changes means, read one change at a time. Only the types are ever built.
import ./geometry { Bounds }

// `place` also brings back a removed part.
pub type Change = add(Bounds) | place(Int, Bounds) | remove(Int)

pub spec fn Change.box(self) -> Bounds? {
  match self {
    :add(box) | :place(_, box) => box
    :remove(_) => none
  }
}

// The next unused number after the changes before `end`, if it was `first_new` before them.
pub spec fn next_after(changes: [Change], end: Int, first_new: Int) -> Int {
  claim result >= first_new

  if not (0 < end <= changes.size) { return first_new }
  next_after(changes, end - 1, first_new) + Int(changes[end - 1] is :add(_))
}

// The last change before `end` that names a part.
pub spec fn last_change(changes: [Change], end: Int, first_new: Int, number: Int) -> Change? {
  if not (0 < end <= changes.size) { return none }

  named = match changes[end - 1] {
    :add(_) => next_after(changes, end - 1, first_new)
    :place(other, _) | :remove(other) => other
  }

  if named == number { changes[end - 1] } else { last_change(changes, end - 1, first_new, number) }
}
