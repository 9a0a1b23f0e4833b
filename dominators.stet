// Finds which nodes of a graph can only be reached through which others.
//
// A node dominates another if every path there from the root passes through it. This is the simple
// version of Lengauer and Tarjan's algorithm, in O(edges × log nodes) time. The graph package has
// that too, but makes no claim about its answer, so nothing could be proved of a review that used
// it.

import graph { Graph }

pub const root = 0

// The nodes that the root reaches, as a tree. A node's rank is its place in `nodes`, where the root
// is first, and every node comes after its parent.
pub type Tree {
  pub readonly nodes: List<Size>,
  // By node. One that isn't reached has none.
  pub readonly ranks: List<Size?>,
  // By rank, the rank of the parent.
  pub readonly parents: List<Size>,
}

// Returns the tree in which each node's parent is the nearest of the others that dominate it. It
// returns none if an edge's node isn't below `node_count`, or the graph is too large.
pub fn find(node_count: Size, edges: [(Int, Int)]) -> Tree? {
  require root < node_count

  var tree = search(try Graph.from_edges(node_count, edges))
  backward = try Graph.from_edges(node_count, edges.map(((from, to)) => (to, from)))
  tree.parents = tree.nearest_dominators(backward)
  tree
}

// Returns the tree of a depth-first search.
fn search(forward: Graph) -> Tree {
  var tree = Tree { nodes: [], ranks: List.filled(forward.node_count, none), parents: [] }
  var stack: List<(Size, Size)> = [(root, 0)]
  while stack.pop() is some((node, parent)) {
    if tree.ranks[node] is not none { continue }
    rank = tree.nodes.size
    tree.ranks[node] = rank
    tree.nodes.push(node)
    tree.parents.push(parent)
    for next in forward.successors(node) {
      if tree.ranks[next] is none { stack.push((next, rank)) }
    }
  }

  tree
}

// The search's tree, with shortcuts up it. These lists are by rank, and hold ranks.
type Forest {
  // The lowest rank that has a path to this one through higher ranks only: its semidominator.
  semis: List<Size>,
  ancestors: List<Size>,
  // The one with the lowest semidominator, from this one up to but not including its ancestor.
  labels: List<Size>,
}

// Returns the rank of each rank's nearest dominator, given the tree of a depth-first search.
fn Tree.nearest_dominators(self, backward: Graph) -> List<Size> {
  size = @nodes.size
  var forest = Forest {
    semis: @parents,
    ancestors: @parents,
    labels: List.filled_by(size, rank => rank),
  }

  // Each rank waits in a linked list until the loop comes to its semidominator. Its proxy is then
  // the label of the path between the two.
  var proxies = copy forest.labels
  var first_waiting = List<Size?>.filled(size, none), next_waiting = List<Size?>.filled(size, none)
  for rank in reverse 1..size {
    var waiting = first_waiting[rank]
    while waiting is some(below) {
      proxies[below] = forest.lowest_above(below, rank)
      waiting = next_waiting[below]
    }

    semi = @semidominator(rank, backward, edit forest)
    forest.semis[rank] = semi
    next_waiting[rank] = replace(edit first_waiting[semi], rank)
  }

  var nearest = copy forest.semis
  for rank in 1..size {
    proxy = proxies[rank]
    if forest.semis[proxy] < forest.semis[rank] { nearest[rank] = nearest[proxy] }
  }

  nearest
}

// Works out a rank's semidominator, once the forest has those of all the higher ranks.
fn Tree.semidominator(self, rank: Size, backward: Graph, edit forest: Forest) -> Size {
  var semi = @parents[rank]
  for node in backward.successors(@nodes[rank]) {
    from = @ranks[node] else continue
    if from <= rank {
      semi = min(semi, from)
    } else {
      lowest = forest.lowest_above(from, rank)
      semi = min(semi, forest.semis[lowest])
    }
  }

  semi
}

// Of `start` and those of its ancestors whose ranks are over `limit`, returns the one that has the
// lowest semidominator. It halves the path for next time, so a later limit can't be higher.
fn Forest.lowest_above(edit self, start: Size, limit: Size) -> Size {
  var at = start, lowest = start
  while at > limit {
    above = @ancestors[at]
    if above > limit {
      if @semis[@labels[above]] < @semis[@labels[at]] { @labels[at] = @labels[above] }
      @ancestors[at] = @ancestors[above]
    }

    if @semis[@labels[at]] < @semis[lowest] { lowest = @labels[at] }
    at = @ancestors[at]
  }

  lowest
}
