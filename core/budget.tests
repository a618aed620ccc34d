type Curve = [F32; 9]

const steady: Curve = [16.0, 14.0, 12.0, 10.0, 8.0, 6.0, 4.0, 2.0, 0.0]

fn bid_along_x(curve: Curve) -> Bid {
  var curves = [[F32(0); 4]; 9]
  for bits, waste in curve { curves[bits][0] = waste }
  Bid(curves)
}

// With four children, each bit takes a byte.
test "bits go where they save the most" {
  halving: Curve = [24.0, 12.0, 6.0, 3.0, 1.5, 0.75, 0.5, 0.25, 0.125]
  bids = [bid_along_x(halving), bid_along_x(steady)]
  expect allocate(bids, [4, 4], 0) == [[0, 0, 0], [0, 0, 0]]
  expect allocate(bids, [4, 4], 5) == [[3, 0, 0], [2, 0, 0]]
  expect allocate(bids, [4, 4], 99) == [[8, 8, 8], [8, 8, 8]]
}

test "a node gets a bit that only helps along with later ones" {
  late: Curve = [9.0, 9.0, 9.0, 0.0, 0.0, 0.0, 0.0, 0.0, 0.0]
  expect allocate([bid_along_x(steady), bid_along_x(late)], [4, 4], 3) == [[0, 0, 0], [3, 0, 0]]
}

test "doubling a bid is like doubling its waste" {
  times = each(0, 1, 5, 40)
  soon_exact: Curve = [9.0, 4.0, 1.0, 0.0, 0.0, 0.0, 0.0, 0.0, 0.0]
  curve = each(steady, soon_exact)
  var larger = copy curve
  for edit waste in larger { waste *= F32(1 << times) }
  expect bid_along_x(curve).doubled(times) == bid_along_x(larger)
}

data RoughNode { levels: [[u8; 9]; 3], count: ChildCount }
type RoughNodes = List<RoughNode> where it.size <= 4

// These curves have many ties, and needn't fall.
fn rough_bid(node: RoughNode) -> Bid {
  var curves = [[F32(0); 4]; 9]
  for axis, levels in node.levels {
    for bits, level in levels { curves[bits][axis] = F32(level % 4) }
  }

  Bid(curves)
}

test "one more byte takes no bit away, and all but three bytes are spent" (nodes: RoughNodes) {
  (bids, counts) = (nodes.map(rough_bid), nodes.map(node => node.count))
  var fewer = allocate(bids, counts, 0)
  for spare in 0..=counts.sum(count => 6 * Int(count)) {
    more = allocate(bids, counts, spare)
    var used = 0
    for node, precision in more {
      for axis, bits in precision {
        expect bits >= fewer[node][axis]
        used += (2 * Int(counts[node]) * bits).ceil_div(8)
      }
    }

    expect spare - 3 <= used <= spare
    fewer = more
  }

  expect fewer.all(precision => precision == [8, 8, 8])
}
