// Shares out a fixed number of bytes among the nodes, as bits for their children's offsets.
part proofs/budget

import parallel
import ./geometry { Axis, greater, lesser, per_axis }
import ./pairs { field_size, pairs_size }
import ./row { ChildCount }
import ./span { max_bits }

type StoredBits = u8 where it <= max_bits

// A node's bits for each side, along each axis.
pub type Precision = [StoredBits; 3]

// The bytes that a node's offsets take.
pub spec fn offsets_size(count: Int, precision: Precision) -> Int {
  field_size(count, precision[0])
    + field_size(count, precision[1])
    + field_size(count, precision[2])
}

// The bytes that the offsets of the nodes before `end` take.
pub spec fn spent(counts: [ChildCount], precisions: [Precision], end: Int) -> Int {
  if not (0 < end <= min(counts.size, precisions.size)) { return 0 }
  spent(counts, precisions, end - 1) + offsets_size(counts[end - 1], precisions[end - 1])
}

// The work that a node is expected to waste, by the number of bits and then by axis. The fourth
// lane only fills a vector.
pub type WasteCurves = [[F32; 4]; max_bits + 1]

// What each further bit would save for its size, as a logarithm.
pub type Ranks = [u8; max_bits]

spec fn never_rises(ranks: Ranks) -> Bool {
  every bit in 1..max_bits { ranks[bit] <= ranks[bit - 1] }
}

// A node's case for more bits, along each axis.
pub type Bid { ranks: [Ranks; 3] }
  claim every axis in 0..3 { never_rises(@ranks[axis]) }

pub inline fn Bid.blank() -> Bid { Bid { ranks: [[0; max_bits]; 3] } }

// Ranks each axis's bits. One that only pays off together with the next few gets their average, so
// that a node isn't passed over because its first bit doesn't help.
pub inline fn Bid.new(curves: WasteCurves) -> Bid {
  var savings = [[F32.infinity(); 4]; max_bits]
  for start in 0..max_bits {
    var best = [F32(0); 4]
    for last in reverse 0..max_bits {
      if last < start { continue }
      for k in 0..4 {
        average = (curves[start][k] - curves[last + 1][k]) * reciprocals[last - start]
        best[k] = greater(average, best[k])
        savings[last][k] = lesser(best[k], savings[last][k])
      }
    }
  }

  Bid { ranks: per_axis(axis => ranks_along(savings, axis)) }
}

// Returns the bid for savings that have been doubled this many times. Each doubling is two ranks,
// but a bit that saves nothing stays at rank 0.
pub fn Bid.doubled(self, times: Size) -> Bid {
  Bid { ranks: per_axis(axis => raised(@ranks[axis], 2 * times)) }
}

inline fn raised(ranks: Ranks, gain: Int) -> Ranks {
  claim if never_rises(ranks) { never_rises(result) }

  var higher = ranks
  for bit in 0..max_bits {
    higher[bit] = if ranks[bit] == 0 { 0 } else { u8(min(Int(ranks[bit]) + gain, 255)) }
  }

  higher
}

inline fn ranks_along(savings: [[F32; 4]; max_bits], axis: Axis) -> Ranks {
  claim never_rises(result)

  // The savings shouldn't rise either, but the budget mustn't rest on how floats round.
  var ranks = [u8(0); max_bits], least = u8(255)
  for bit in 0..max_bits {
    least = min(least, rank_of(savings[bit][axis]))
    ranks[bit] = least
  }

  ranks
}

const reciprocals: [F32; max_bits] = [
  1.0,
  1.0 / 2.0,
  1.0 / 3.0,
  1.0 / 4.0,
  1.0 / 5.0,
  1.0 / 6.0,
  1.0 / 7.0,
  1.0 / 8.0,
]

// There are two ranks to an octave, from 2^-111 to 2^17. The top of a float's bits is its
// logarithm.
inline fn rank_of(saving: F32) -> u8 { u8((saving.bits() >> 22).clamp(32, 32 + 255) - 32) }

// Returns each node's precision, after buying the best bits that `spare` bytes can. Node i has
// `counts[i]` children.
//
// Bits are bought by rank, and then by node and axis, until one doesn't fit.
pub fn allocate(bids: [Bid], counts: [ChildCount], spare: Int) -> List<Precision> {
  require counts.size == bids.size
  proved require spare >= 0

  claim result.size == bids.size
  claim spent(counts, result, bids.size) <= spare
  claim every node in 0..bids.size { has_what_fits(bids, counts, node, result[node], spare) }

  costs = cost_of_each_rank(bids, counts)
  var left = spare, last_rank = 255
  proof nothing_is_above_the_top(bids, counts, bids.size)
  while last_rank > 0 and costs[last_rank] <= left {
    invariant 0 <= left == spare - cost_above(bids, counts, last_rank, bids.size)

    left -= costs[last_rank]
    last_rank -= 1
  }

  // All that's above `last_rank` is paid for, and some of what's at it will be.
  var precisions = parallel.map(bids, bid => bid.precision_above(last_rank))
  proof costs_as_ranked(bids, counts, precisions, last_rank, bids.size)
  for node, bid in bids {
    invariant 0 <= left == spare - spent(counts, precisions, bids.size)
    invariant left == spare - cost_before(bids, counts, last_rank, node)

    // This is why a larger budget keeps every bit: no price depends on `spare`.
    invariant every earlier in 0..node {
      has_what_fits(bids, counts, earlier, precisions[earlier], spare)
    }

    spec before = precisions
    bid.buy(counts[node], last_rank, edit precisions[node], edit left)
    proof one_node_changed(counts, before, precisions, node, bids.size)
    proof bought_what_fits(bids, counts, last_rank, node, precisions[node], spare)
    if left < 0 {
      prove spare < cost_before(bids, counts, last_rank, node + 1)

      prove every later in node + 1..bids.size {
        has_what_fits(bids, counts, later, precisions[later], spare)
      } by {
        nothing_more_fits(bids, counts, last_rank, node, later, precisions[later], spare)
      }

      break
    }
  }

  precisions
}

// More spare bytes never take a bit from any node.
pub proof fn more_bytes_keep_every_bit(bids: [Bid], counts: [ChildCount], few: Int, many: Int) {
  require 0 <= few <= many, counts.size == bids.size

  claim is_as_fine(allocate(bids, counts, many), allocate(bids, counts, few))
}

pub spec fn is_as_fine(fine: [Precision], coarse: [Precision]) -> Bool {
  fine.size == coarse.size and every node in 0..fine.size {
    every axis in 0..3 { fine[node][axis] >= coarse[node][axis] }
  }
}

// Adds a node's bits of one rank, until `left` falls below 0.
inline fn Bid.buy(self, count: ChildCount, rank: Int, edit precision: Precision, edit left: Int) {
  proved require precision == @precision_above(rank) and left >= 0

  claim offsets_size(count, precision) - offsets_size(count, old precision) <= old left
  claim if left >= 0 {
    offsets_size(count, precision) - offsets_size(count, old precision) == old left - left
  }

  claim @has_bought(count, rank, precision, old left)
  claim if left >= 0 {
    left == old left - @cost_at(count, rank, 3)
  } else {
    old left < @cost_at(count, rank, 3)
  }

  buy_along(@ranks[0], count, rank, edit precision[0], edit left)
  buy_along(@ranks[1], count, rank, edit precision[1], edit left)
  buy_along(@ranks[2], count, rank, edit precision[2], edit left)
}

inline fn buy_along(
  ranks: Ranks,
  count: ChildCount,
  rank: Int,
  edit bits: StoredBits,
  edit left: Int,
) {
  proved require never_rises(ranks) and bits == bits_above(ranks, rank)

  spec all = axis_cost_at(ranks, count, rank)
  claim field_size(count, bits) - field_size(count, old bits) <= max(old left, 0)
  claim if left >= 0 {
    bits == bits_above(ranks, rank - 1) and left == old left - all
  } else {
    old left < all
  }

  claim left <= old left and all >= 0
  claim has_bought_along(ranks, count, rank, bits, old left)

  while bits < max_bits and ranks[Int(bits)] == rank {
    invariant left == old left - field_size(count, bits) + field_size(count, old bits)
    invariant bits == old bits or left >= 0
    invariant old bits <= bits <= bits_above(ranks, rank - 1)

    left -= cost_of_bit(count, bits)
    if left < 0 { return }
    bits += 1
  }
}

inline fn Bid.precision_above(self, least_rank: Int) -> Precision {
  claim every axis in 0..3 { result[axis] == bits_above(@ranks[axis], least_rank) }

  per_axis(axis => StoredBits(@ranks[axis].count(rank => rank > least_rank)))
}

const nodes_per_job = 16_384

fn cost_of_each_rank(bids: [Bid], counts: [ChildCount]) -> [Int; 256] {
  require counts.size == bids.size

  claim every rank in 0..256 { result[rank] == cost_at(bids, counts, rank, bids.size) }

  jobs = parallel.filled_by(bids.size.ceil_div(nodes_per_job), job => {
    costs_between(bids, counts, job * nodes_per_job, min((job + 1) * nodes_per_job, bids.size))
  })

  var costs = [0; 256]
  for job, more in jobs {
    invariant every rank in 0..256 {
      costs[rank] == cost_at(bids, counts, rank, min(job * nodes_per_job, bids.size))
    }

    for rank in 0..256 { costs[rank] += more[rank] }
  }

  costs
}

fn costs_between(bids: [Bid], counts: [ChildCount], start: Size, end: Size) -> [Int; 256] {
  require start <= end <= bids.size, counts.size == bids.size

  claim every rank in 0..256 {
    result[rank] == cost_at(bids, counts, rank, end) - cost_at(bids, counts, rank, start)
  }

  var costs = [0; 256]
  for node in start..end {
    invariant every rank in 0..256 {
      costs[rank] == cost_at(bids, counts, rank, node) - cost_at(bids, counts, rank, start)
    }

    [x, y, z] = bids[node].ranks
    add_costs(x, counts[node], edit costs)
    add_costs(y, counts[node], edit costs)
    add_costs(z, counts[node], edit costs)
  }

  costs
}

inline fn add_costs(ranks: Ranks, count: ChildCount, edit costs: [Int; 256]) {
  proved require never_rises(ranks)

  claim every rank in 0..256 {
    costs[rank] == (old costs)[rank] + axis_cost_at(ranks, count, rank)
  }

  for bit in 0..max_bits {
    invariant every rank in 0..256 {
      costs[rank] - (old costs)[rank]
        == field_size(count, min(bit, bits_above(ranks, rank - 1)))
          - field_size(count, min(bit, bits_above(ranks, rank)))
    }

    costs[Int(ranks[bit])] += cost_of_bit(count, bit)
  }
}

inline fn cost_of_bit(count: ChildCount, bit: Size) -> Int {
  claim result == field_size(count, bit + 1) - field_size(count, bit)

  pairs_size(count, bit + 1) - pairs_size(count, bit)
}
