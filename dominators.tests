import random

// Returns each node's parent. The root has none, and nor does a node that isn't reached.
fn parents_by_node(node_count: Size, edges: [(Int, Int)]) -> List<Size?> {
  tree = find(node_count, edges) else panic("the graph is valid")
  List.filled_by(node_count, node => {
    if node != root and tree.ranks[node] is some(rank) {
      tree.nodes[tree.parents[rank]]
    } else {
      none
    }
  })
}

test "a node's parent is the last that every path to it passes" {
  // Two ways from 1 meet at 4. Node 6 leads to 5, but nothing leads to 6.
  edges = [(0, 1), (1, 2), (1, 3), (2, 4), (3, 4), (4, 5), (5, 1), (6, 5)]
  expect parents_by_node(7, edges) == [none, 0, 1, 1, 1, 4, none]
}

test "a way round a node's semidominator counts too" {
  // The search may come to 3 by 1 and 2, and 1 leads straight there. Yet 0, 2, 3 avoids 1.
  var edges = [(0, 2), (0, 1), (1, 3), (1, 2), (2, 3)]
  if each(false, true) { edges.reverse() }
  expect parents_by_node(4, edges) == [none, 0, 0, 0]
}

type NodeCount = Int where 1 <= it <= 300

test "the tree is the one that the graph package finds" (seed: u32, node_count: NodeCount) {
  var rng = random.new(seed), edges = List<(Int, Int)>()

  // Most edges join nodes that are near in number, which makes the tree deep.
  reach = 1 + rng.below(8)
  for node in 1..node_count { edges.push((max(node - 1 - rng.below(reach), 0), node)) }
  for _ in 0..rng.below(node_count) {
    from = rng.below(node_count)
    span = if rng.below(10) == 0 { node_count } else { reach * 2 }
    edges.push((from, (from + rng.below(span * 2) - span).floor_mod(node_count)))
  }

  rng.shuffle(edit edges)
  edges.truncate(max(edges.size - rng.below(3), 0))
  expected = (Graph.from_edges(node_count, edges) else panic("the graph is valid")).dominators(root)
  expect parents_by_node(node_count, edges)
    == List.filled_by(node_count, node => expected.immediate_dominator(node))
}
