// What bits cost, by their ranks.
part of budget

// How many of an axis's bits have a higher rank. They're its first ones.
spec fn bits_above(ranks: Ranks, rank: Int) -> Int {
  claim 0 <= result <= max_bits
  claim if never_rises(ranks) {
    every bit in 0..max_bits { (bit < result) == (ranks[bit] > rank) }
  }

  ranks.count(own => own > rank)
}

spec fn axis_cost_at(ranks: Ranks, count: Int, rank: Int) -> Int {
  field_size(count, bits_above(ranks, rank - 1)) - field_size(count, bits_above(ranks, rank))
}

spec fn Bid.cost_above(self, count: Int, rank: Int) -> Int {
  field_size(count, bits_above(@ranks[0], rank))
    + field_size(count, bits_above(@ranks[1], rank))
    + field_size(count, bits_above(@ranks[2], rank))
}

// These add up the nodes before `end`.
spec fn cost_above(bids: [Bid], counts: [ChildCount], rank: Int, end: Int) -> Int {
  if not (0 < end <= min(bids.size, counts.size)) { return 0 }
  cost_above(bids, counts, rank, end - 1) + bids[end - 1].cost_above(counts[end - 1], rank)
}

spec fn cost_at(bids: [Bid], counts: [ChildCount], rank: Int, end: Int) -> Int {
  cost_above(bids, counts, rank - 1, end) - cost_above(bids, counts, rank, end)
}

proof fn nothing_is_above_the_top(bids: [Bid], counts: [ChildCount], end: Int) {
  claim cost_above(bids, counts, 255, end) == 0
}

proof fn costs_as_ranked(
  bids: [Bid],
  counts: [ChildCount],
  precisions: [Precision],
  rank: Int,
  end: Int,
) {
  require counts.size == bids.size, precisions.size == bids.size
  require every node in 0..bids.size {
    every axis in 0..3 {
      precisions[node][axis] == bits_above(bids[node].ranks[axis], rank)
    }
  }

  claim spent(counts, precisions, end) == cost_above(bids, counts, rank, end)
}

proof fn one_node_changed(
  counts: [ChildCount],
  was: [Precision],
  now: [Precision],
  node: Int,
  end: Int,
) {
  require was.size == counts.size,
    now.size == counts.size,
    0 <= node < counts.size,
    end <= counts.size
  require every other in 0..counts.size { other == node or now[other] == was[other] }

  claim spent(counts, now, end) - spent(counts, was, end)
    == if node < end {
      offsets_size(counts[node], now[node]) - offsets_size(counts[node], was[node])
    } else {
      0
    }
}

// What the bits of one rank cost, along the axes before `end`.
spec fn Bid.cost_at(self, count: Int, rank: Int, end: Int) -> Int {
  (if end > 0 { axis_cost_at(@ranks[0], count, rank) } else { 0 })
    + (if end > 1 { axis_cost_at(@ranks[1], count, rank) } else { 0 })
    + (if end > 2 { axis_cost_at(@ranks[2], count, rank) } else { 0 })
}

// What's bought before a node's bits of some rank.
spec fn cost_before(bids: [Bid], counts: [ChildCount], rank: Int, node: Int) -> Int {
  cost_above(bids, counts, rank, bids.size) + cost_at(bids, counts, rank, node)
}

// What a bit costs, along with those before it that have the same rank and axis.
spec fn cost_through(ranks: Ranks, count: Int, bit: Int) -> Int {
  require 0 <= bit < max_bits

  field_size(count, bit + 1) - field_size(count, bits_above(ranks, ranks[bit]))
}

// The spare bytes that it takes to get a bit. It doesn't depend on how many there are.
spec fn price(bids: [Bid], counts: [ChildCount], node: Int, axis: Int, bit: Int) -> Int {
  opaque

  require 0 <= node < min(bids.size, counts.size), 0 <= axis < 3, 0 <= bit < max_bits

  (bid, count) = (bids[node], counts[node])
  rank = bid.ranks[axis][bit]
  cost_before(bids, counts, rank, node)
    + bid.cost_at(count, rank, axis)
    + cost_through(bid.ranks[axis], count, bit)
}

// A node has each bit whose price can be paid, and no other.
spec fn has_what_fits(
  bids: [Bid],
  counts: [ChildCount],
  node: Int,
  precision: Precision,
  spare: Int,
) -> Bool {
  opaque

  require 0 <= node < min(bids.size, counts.size)

  every axis in 0..3 {
    every bit in 0..max_bits {
      (bit < precision[axis]) == (price(bids, counts, node, axis, bit) <= spare)
    }
  }
}

// An axis has its bits above a rank, and those at it that `left` pays for.
spec fn has_bought_along(ranks: Ranks, count: Int, rank: Int, bits: Int, left: Int) -> Bool {
  every bit in 0..max_bits {
    (bit < bits)
      == (ranks[bit] > rank or (ranks[bit] == rank and cost_through(ranks, count, bit) <= left))
  }
}

spec fn Bid.has_bought(self, count: Int, rank: Int, precision: Precision, left: Int) -> Bool {
  every axis in 0..3 {
    has_bought_along(@ranks[axis], count, rank, precision[axis], left - @cost_at(count, rank, axis))
  }
}

// All the bits above `rank` can be paid for, and none below it can.
spec fn is_last_rank(bids: [Bid], counts: [ChildCount], rank: Int, spare: Int) -> Bool {
  counts.size == bids.size
    and cost_above(bids, counts, rank, bids.size) <= spare
    and (rank == 0 or spare < cost_above(bids, counts, rank - 1, bids.size))
}

proof fn lower_ranks_cost_more(
  bids: [Bid],
  counts: [ChildCount],
  low: Int,
  high: Int,
  start: Int,
  end: Int,
) {
  require low <= high, 0 <= start <= end <= bids.size, counts.size == bids.size
  decreases end

  claim 0
    <= cost_above(bids, counts, low, start) - cost_above(bids, counts, high, start)
    <= cost_above(bids, counts, low, end) - cost_above(bids, counts, high, end)

  if end > 0 {
    lower_ranks_cost_more(bids, counts, low, high, min(start, end - 1), end - 1)
    axis_costs_more(bids[end - 1].ranks[0], counts[end - 1], low, high)
    axis_costs_more(bids[end - 1].ranks[1], counts[end - 1], low, high)
    axis_costs_more(bids[end - 1].ranks[2], counts[end - 1], low, high)
  }
}

proof fn axis_costs_more(ranks: Ranks, count: ChildCount, low: Int, high: Int) {
  require low <= high

  claim field_size(count, bits_above(ranks, high)) <= field_size(count, bits_above(ranks, low))
}

proof fn more_bits_cost_more(count: ChildCount, few: Int, many: Int) {
  require 0 <= few <= many

  claim field_size(count, few) <= field_size(count, many)
}

proof fn price_is_within_rank(bids: [Bid], counts: [ChildCount], node: Int, axis: Axis, bit: Int) {
  require 0 <= node < bids.size, counts.size == bids.size, 0 <= bit < max_bits

  spec (ranks, count) = (bids[node].ranks, counts[node])
  spec rank = Int(ranks[axis][bit])
  claim cost_above(bids, counts, rank, bids.size)
    <= price(bids, counts, node, axis, bit)
    <= cost_above(bids, counts, rank - 1, bids.size)
  claim 0 <= cost_through(ranks[axis], count, bit) and 0 <= bids[node].cost_at(count, rank, axis)

  lower_ranks_cost_more(bids, counts, rank - 1, rank, node, node + 1)
  lower_ranks_cost_more(bids, counts, rank - 1, rank, node + 1, bids.size)
  axis_costs_more(ranks[0], count, rank - 1, rank)
  axis_costs_more(ranks[1], count, rank - 1, rank)
  axis_costs_more(ranks[2], count, rank - 1, rank)
  more_bits_cost_more(count, bits_above(ranks[axis], rank), bit + 1)
  more_bits_cost_more(count, bit + 1, bits_above(ranks[axis], rank - 1))
}

proof fn bought_what_fits(
  bids: [Bid],
  counts: [ChildCount],
  rank: Int,
  node: Int,
  precision: Precision,
  spare: Int,
) {
  require is_last_rank(bids, counts, rank, spare), 0 <= node < bids.size
  require bids[node].has_bought(
    counts[node],
    rank,
    precision,
    spare - cost_before(bids, counts, rank, node),
  )

  claim has_what_fits(bids, counts, node, precision, spare)

  prove every axis in 0..3 {
    every bit in 0..max_bits {
      (bit < precision[axis]) == (price(bids, counts, node, axis, bit) <= spare)
    }
  } by {
    own = Int(bids[node].ranks[axis][bit])
    price_is_within_rank(bids, counts, node, axis, bit)
    if own > rank {
      lower_ranks_cost_more(bids, counts, rank, own - 1, bids.size, bids.size)
    }

    if own < rank {
      lower_ranks_cost_more(bids, counts, own, rank - 1, bids.size, bids.size)
    }
  }
}

proof fn nothing_more_fits(
  bids: [Bid],
  counts: [ChildCount],
  rank: Int,
  node: Int,
  later: Int,
  precision: Precision,
  spare: Int,
) {
  require is_last_rank(bids, counts, rank, spare), 0 <= node < later < bids.size
  require spare < cost_before(bids, counts, rank, node + 1)
  require precision == bids[later].precision_above(rank)

  claim has_what_fits(bids, counts, later, precision, spare)

  lower_ranks_cost_more(bids, counts, rank - 1, rank, node + 1, later)
  prove every axis in 0..3 {
    every bit in 0..max_bits {
      0 <= cost_through(bids[later].ranks[axis], counts[later], bit)
        and 0 <= bids[later].cost_at(counts[later], bids[later].ranks[axis][bit], axis)
    }
  } by {
    price_is_within_rank(bids, counts, later, axis, bit)
  }

  bought_what_fits(bids, counts, rank, later, precision, spare)
}
