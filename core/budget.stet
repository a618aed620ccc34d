// Shares out a fixed number of bytes among the nodes, as bits for their children's offsets.
import parallel
import ./geometry { greater, lesser, per_axis }
import ./pairs { pairs_size }
import ./row { ChildCount }
import ./span { max_bits }

type StoredBits = u8 where it <= max_bits

// A node's bits for each side, along each axis.
pub type Precision = [StoredBits; 3]

// The work that a node is expected to waste, by the number of bits and then by axis. The fourth
// lane only fills a vector.
pub type WasteCurves = [[F32; 4]; max_bits + 1]

// What each further bit would save for its size, as a logarithm. These never rise along the list.
pub type Ranks = [u8; max_bits]

// A node's case for more bits, along each axis.
pub data Bid { ranks: [Ranks; 3], count: ChildCount }

// Ranks each axis's bits. One that only pays off together with the next few gets their average, so
// that a node isn't passed over because its first bit doesn't help.
pub inline fn ranks_of(curves: WasteCurves) -> [Ranks; 3] {
  var savings = [[F32.infinity(); 4]; max_bits]
  for start in 0..max_bits {
    var best = [F32(0); 4]
    for last in reverse 0..max_bits {
      if last < start { continue }
      for k in 0..4 {
        average = (curves[start][k] - curves[last + 1][k]) * reciprocals[last - start]
        best[k] = greater(average, best[k])
        savings[last][k] = lesser(best[k], savings[last][k])
      }
    }
  }

  var ranks = [[u8(0); max_bits]; 3]
  for axis in 0..3 {
    for bit in 0..max_bits { ranks[axis][bit] = rank_of(savings[bit][axis]) }
  }

  ranks
}

const reciprocals: [F32; max_bits] = [
  1.0,
  1.0 / 2.0,
  1.0 / 3.0,
  1.0 / 4.0,
  1.0 / 5.0,
  1.0 / 6.0,
  1.0 / 7.0,
  1.0 / 8.0,
]

// There are two ranks to an octave, from 2^-111 to 2^17. The top of a float's bits is its
// logarithm.
inline fn rank_of(saving: F32) -> u8 { u8((saving.bits() >> 22).clamp(32, 32 + 255) - 32) }

// Returns each node's precision, after buying the best bits that `spare` bytes can.
//
// Bits are bought by rank, and then by node and axis, until one doesn't fit. That order doesn't
// depend on `spare`, which is why a larger budget never takes a bit from any node.
pub fn allocate(bids: [Bid], spare: Int) -> List<Precision> {
  require spare >= 0

  claim result.size == bids.size

  costs = cost_of_each_rank(bids)
  var left = spare, last_rank = 255
  while last_rank > 0 and costs[last_rank] <= left {
    left -= costs[last_rank]
    last_rank -= 1
  }

  // All that's above `last_rank` is paid for, and some of what's at it will be.
  var precisions = parallel.map(bids, bid => bits_above(bid, last_rank))
  for node, bid in bids {
    for axis, edit bits in precisions[node] {
      while bits < max_bits and bid.ranks[axis][Int(bits)] == last_rank {
        left -= cost_of_bit(bid.count, bits)
        if left < 0 { return precisions }
        bits += 1
      }
    }
  }

  precisions
}

inline fn bits_above(bid: Bid, least_rank: Int) -> Precision {
  per_axis(axis => StoredBits(bid.ranks[axis].count(rank => rank > least_rank)))
}

fn cost_of_each_rank(bids: [Bid]) -> [Int; 256] {
  parallel.fold(
    bids.size,
    bids.size / 16_384 + 1,
    [0; 256],
    (edit costs, node) => {
      for bit in 0..max_bits {
        cost = cost_of_bit(bids[node].count, bit)
        for ranks in bids[node].ranks { costs[Int(ranks[bit])] += cost }
      }
    },
    (edit costs, take more) => {
      for rank in 0..256 { costs[rank] += more[rank] }
    },
  )
}

inline fn cost_of_bit(count: ChildCount, bit: Size) -> Int {
  pairs_size(count, bit + 1) - pairs_size(count, bit)
}
