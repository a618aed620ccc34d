// Why a search loses nothing on its way down the tree.
part of search

// A part that a search may have to find, and for a ray, how far along it that part is.
spec data Goal { entry: Entry, progress: Progress }

// A query has to find the goal, and a ray's window still has it.
spec fn Query.is_heading(self, window: Window, goal: Goal) -> Bool {
  match self {
    :ray(probe) => probe.is_in(goal.entry.box, goal.progress) and window.holds(goal.progress)
    :region(cells) => cells.overlaps(goal.entry.box)
  }
}

spec fn Visit.leads(self, tree: Packed, query: Query, is_leaf: Bool, goal: Goal) -> Bool {
  opaque

  query.is_heading(@window, goal) and format.leads_to(tree, @node, is_leaf, goal.entry)
}

spec fn any_leads(
  tree: Packed,
  query: Query,
  visits: [Visit],
  are_leaves: Bool,
  goal: Goal,
) -> Bool {
  any visit in visits { visit.leads(tree, query, are_leaves, goal) }
}

spec fn starts_toward(tree: Packed, query: Query, window: Window, goal: Goal) -> Bool {
  tree.root() is some(root) and Visit { node: root, window }.leads(tree, query, false, goal)
}

proof fn root_leads_to(tree: Packed, entry: Entry) {
  require format.entries(tree).has(entry)

  claim tree.box.contains(entry.box)
    and tree.root() is some(root)
    and format.leads_to(tree, root, false, entry)

  if tree.root() is some(root) {
    format.entries_are_reached(tree, root, false, tree.box, root.count, entry)
  }
}

spec fn Batch.lane_leads(self, tree: Packed, query: Query, lane: Int, goal: Goal) -> Bool {
  has_bit(@to_all, lane) and @visit(lane).leads(tree, query, has_bit(@to_leaves, lane), goal)
}

spec fn Batch.leads(self, tree: Packed, query: Query, end: Int, goal: Goal) -> Bool {
  any lane in 0..end { @lane_leads(tree, query, lane, goal) }
}

spec fn Batch.is_clear_from(self, lane: Int) -> Bool {
  has_none_from(@to_all, lane) and has_none_from(@to_leaves, lane)
}

spec fn has_none_from(mask: u64, lane: Int) -> Bool {
  lane >= batch_lanes or (lane >= 0 and mask >> lane == 0)
}

// A queue has all that it had, and after that a visit for each of some lanes.
spec fn Batch.has_queued(self, lanes: u64, was: [Visit], now: [Visit]) -> Bool {
  was.size <= now.size
    and (every i in 0..was.size { identical(now[i], was[i]) })
    and every lane in 0..batch_lanes {
      if has_bit(lanes, lane) {
        any i in was.size..now.size { identical(now[i], @visit(lane)) }
      }
    }
}

spec fn Find.has(self, tree: Packed, part: Int) -> Bool {
  any lane in 0..fan_out { @lanes.has(lane) and tree.number_in(@tail(), lane) == part }
}

// Each of a leaf's candidates is in `found`, before `end`.
spec fn Find.is_listed(self, tree: Packed, found: [Int], end: Int) -> Bool {
  every lane in 0..fan_out {
    if @lanes.has(lane) {
      any i in 0..min(end, found.size) { found[i] == tree.number_in(@tail(), lane) }
    }
  }
}

proof fn Find.lists(self, tree: Packed, found: [Int], start: Int) {
  require 0 <= start
  require every lane in 0..fan_out {
    if @lanes.has(lane) {
      start + @lanes.place_of(lane) < found.size
        and found[start + @lanes.place_of(lane)] == tree.number_in(@tail(), lane)
    }
  }

  claim @is_listed(tree, found, start + @lanes.size())
}
