import random
import ./span { Span }

fn plate(x: Int, y: Int, length: Int) -> GridBox {
  GridBox {
    spans: [
      Span { low: i32(x), high: i32(x + length - 1) },
      Span { low: i32(y), high: i32(y + length - 1) },
      Span { low: 0, high: 999 },
    ],
  }
}

fn shuffled_hierarchy(boxes: [GridBox]) -> Hierarchy {
  var parts = List.filled_by(boxes.size, number => Part { box: boxes[number], number })
  var rng = random.new(1)
  rng.shuffle(edit parts)
  Hierarchy(parts)
}

test "each part and each node has exactly one parent, which contains it" {
  count = each(0, 1, 15, 16, 17, 255, 256, 257, 4096, 4097, 8200)
  boxes = List.filled_by(count, i => plate(i * 7919 % 50_000, i * i % 30_000, 1 + i % 900))
  tree = shuffled_hierarchy(boxes)
  var numbers = List<Int>(), children = List<Int>()
  for node in tree.nodes {
    for k in 0..node.count {
      expect node.box.contains(tree.child_box(node, k))
      if node.is_leaf {
        numbers.push(tree.parts[node.first + k].number)
      } else {
        children.push(node.first + k)
      }
    }
  }

  expect numbers.sorted() == List.filled_by(count, i => i)
  expect children == List.filled_by(max(tree.nodes.size - 1, 0), i => i)
  expect tree.parts.all(part => part.box == boxes[part.number])
}

test "neighbors along a street share a leaf" {
  tree = shuffled_hierarchy(List.filled_by(512, i => plate(0, i * 1000, 1000)))
  expect tree.nodes[..32].all(leaf => leaf.box.spans[1].high - leaf.box.spans[1].low == 15_999)
}

test "large parts are kept apart from the small ones among them" {
  small = List.filled_by(16, i => plate(500_000 + i * 1000, 500_000, 1000))
  large = List.filled_by(16, i => plate(i * 1000, 0, 1_001_000))
  tree = shuffled_hierarchy(small + large)
  small_counts = tree.parts.chunks(16).map(leaf => leaf.count(part => part.number < 16))
  expect small_counts.sorted() == [0, 16]
}
