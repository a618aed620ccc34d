// What bits cost, by their ranks.
part of budget

// How many of an axis's bits have a higher rank. They're its first ones.
spec fn bits_above(ranks: Ranks, rank: Int) -> Int {
  claim 0 <= result <= max_bits
  claim if never_rises(ranks) {
    every bit in 0..max_bits { (bit < result) == (ranks[bit] > rank) }
  }

  ranks.count(own => own > rank)
}

spec fn axis_cost_at(ranks: Ranks, count: Int, rank: Int) -> Int {
  field_size(count, bits_above(ranks, rank - 1)) - field_size(count, bits_above(ranks, rank))
}

spec fn Bid.cost_above(self, count: Int, rank: Int) -> Int {
  field_size(count, bits_above(@ranks[0], rank))
    + field_size(count, bits_above(@ranks[1], rank))
    + field_size(count, bits_above(@ranks[2], rank))
}

// These add up the nodes before `end`.
spec fn cost_above(bids: [Bid], counts: [ChildCount], rank: Int, end: Int) -> Int {
  if not (0 < end <= min(bids.size, counts.size)) { return 0 }
  cost_above(bids, counts, rank, end - 1) + bids[end - 1].cost_above(counts[end - 1], rank)
}

spec fn cost_at(bids: [Bid], counts: [ChildCount], rank: Int, end: Int) -> Int {
  cost_above(bids, counts, rank - 1, end) - cost_above(bids, counts, rank, end)
}

proof fn nothing_is_above_the_top(bids: [Bid], counts: [ChildCount], end: Int) {
  claim cost_above(bids, counts, 255, end) == 0
}

proof fn costs_as_ranked(
  bids: [Bid],
  counts: [ChildCount],
  precisions: [Precision],
  rank: Int,
  end: Int,
) {
  require counts.size == bids.size, precisions.size == bids.size
  require every node in 0..bids.size {
    every axis in 0..3 {
      precisions[node][axis] == bits_above(bids[node].ranks[axis], rank)
    }
  }

  claim spent(counts, precisions, end) == cost_above(bids, counts, rank, end)
}

proof fn one_node_changed(
  counts: [ChildCount],
  was: [Precision],
  now: [Precision],
  node: Int,
  end: Int,
) {
  require was.size == counts.size,
    now.size == counts.size,
    0 <= node < counts.size,
    end <= counts.size
  require every other in 0..counts.size { other == node or now[other] == was[other] }

  claim spent(counts, now, end) - spent(counts, was, end)
    == if node < end {
      offsets_size(counts[node], now[node]) - offsets_size(counts[node], was[node])
    } else {
      0
    }
}
