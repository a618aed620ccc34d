// The terms of the claims about edits.
part of edits

spec fn hold(layers: [Layer], number: Int, box: Bounds) -> Bool {
  any one in layers { one.holds(number, box) }
}

spec fn are_apart(layers: [Layer]) -> Bool {
  every later in 0..layers.size {
    every earlier in 0..later {
      every number: Int {
        every a: Bounds {
          every b: Bounds {
            not (layers[earlier].holds(number, a) and layers[later].holds(number, b))
          }
        }
      }
    }
  }
}

spec fn Edits.is_there(self, number: Int) -> Bool {
  @is_as_built(number) or any box: Bounds { @places(number, box) }
}

// A change names a number that was never given out, or removes a part that's gone by then.
spec fn Edits.lacks_part(self, changes: [Change], at: Int) -> Bool {
  0 <= at < changes.size and match changes[at] {
    :add(_) => false
    :place(number, _) => not (0 <= number < next_after(changes, at, @next_number))
    :remove(number) => match last_change(changes, at, @next_number, number) {
      some(earlier) => earlier is :remove(_)
      none => not @is_there(number)
    }
  }
}

spec fn has_bad_box(changes: [Change], at: Int) -> Bool {
  0 <= at < changes.size and changes[at].box() is some(box) and not is_good(box)
}

// No change before `end` is faulty.
pub spec fn Edits.accepts(self, changes: [Change], end: Int) -> Bool {
  every at in 0..end {
    not @lacks_part(changes, at) and not has_bad_box(changes, at)
  }
}

spec fn Edits.is_first_fault(self, changes: [Change], problem: EditError) -> Bool {
  match problem {
    :no_such_part(at) => @accepts(changes, at) and @lacks_part(changes, at)
    :bad_box(at) =>
      @accepts(changes, at) and not @lacks_part(changes, at) and has_bad_box(changes, at)
    :budget_too_small(_) => false
  }
}

pub spec fn Edits.is_refused(
  self,
  changes: [Change],
  budget_bytes: Int,
  problem: EditError,
) -> Bool {
  @is_first_fault(changes, problem)
    or (problem is :budget_too_small(least)
      and budget_bytes < least
      and @accepts(changes, changes.size))
}

// Each part is as its last change left it, or else as it was.
pub spec fn Edits.follows(self, before: Edits, changes: [Change]) -> Bool {
  @built_count == before.built_count
    and @next_number == next_after(changes, changes.size, before.next_number)
    and every number: Int {
      every box: Bounds {
        match last_change(changes, changes.size, before.next_number, number) {
          some(change) =>
            not @is_as_built(number) and @places(number, box) == identical(change.box(), box)
          none => @is_as_built(number) == before.is_as_built(number)
            and @places(number, box) == before.places(number, box)
        }
      }
    }
}

spec fn Outcome.places(self, number: Int, box: Bounds) -> Bool {
  @latest.get(number) is some(latest) and identical(latest, box)
}

// This is what the changes before `end` come to.
spec fn Outcome.is_of(self, edits: Edits, changes: [Change], end: Int) -> Bool {
  @next_number == next_after(changes, end, edits.next_number) and every number: Int {
    match last_change(changes, end, edits.next_number, number) {
      some(change) => @latest.get(number) is some(latest)
        and identical(latest, change.box())
        and (latest is none or 0 <= number < @next_number)
        and (if latest is some(box) { is_good(box) })
      none => not @latest.has(number)
    }
  }
}

// `loose` has the parts that an edit places, and those that it doesn't name in the layers that go.
spec fn Merge.is_of(self, layers: [Layer], outcome: Outcome) -> Bool {
  @kept <= layers.size and every number: Int {
    every box: Bounds {
      lists(@loose, number, box)
        == if outcome.latest.has(number) {
          outcome.places(number, box)
        } else {
          any k in @kept..layers.size { layers[k].holds(number, box) }
        }
    }
  }
}
