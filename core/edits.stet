// What edits have done to a tree. The packed bytes never change, and nor does the decoded box of a
// part that no edit has named.
import ./hidden { Hidden }

pub type Change = remove(Int)

// These hold the position of the first faulty change, and the least budget that would do.
pub type EditError = no_such_part(Size) | budget_too_small(Size)

pub EditError is Shown {
  fn text(self) -> Text {
    match self {
      :no_such_part(at) => "change {at} names a part that was never added, or removes one twice"
      :budget_too_small(least) => "this edit needs a budget of at least {least} bytes"
    }
  }
}

pub type Edits { pub readonly hidden: Hidden, built_count: Size, pub readonly part_count: Size }

// The budget is charged this much for an Edits itself, apart from its lists.
const header_size = 40

pub fn Edits.new(built_count: Size) -> Edits {
  Edits { hidden: Hidden(built_count), built_count, part_count: built_count }
}

pub fn Edits.size_in_bytes(self) -> Int { header_size + @hidden.size_in_bytes() }

// Edits never take more than this, if they've changed that many parts.
pub fn allowance(built_count: Size, changed_count: Size) -> Int {
  4096 + built_count.ceil_div(8) + 100 * changed_count
}

// Makes all of the changes or none. `built_size` is what the rest of the tree takes of the budget.
pub fn Edits.apply(edit self, changes: [Change], built_size: Size, budget_bytes: Int)
    fails EditError {
  removed = @outcome_of(changes)
  least = built_size + @size_in_bytes()
  if budget_bytes < least { fail :budget_too_small(least) }

  for number in removed { @hidden.add(number) }
  @part_count -= removed.size
}

fn Edits.outcome_of(self, changes: [Change]) -> Set<Int> fails EditError {
  var removed = Set<Int>()
  for at, change in changes {
    match change {
      :remove(number) => {
        if removed.has(number) or not @has(number) { fail :no_such_part(at) }
        removed.add(number)
      }
    }
  }

  removed
}

fn Edits.has(self, number: Int) -> Bool { 0 <= number < @built_count and not @hidden.has(number) }
