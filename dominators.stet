// Finds which nodes of a graph can only be reached through which others.
//
// A node dominates another if every path there from the root passes through it. This is the simple
// version of Lengauer and Tarjan's algorithm, in O(edges × log nodes) time. The graph package has
// that too, but makes no claim about its answer, so nothing could be proved of a review that used
// it.

part proofs/dominators

import graph { Graph }

pub const root = 0

// The nodes that the root reaches, as a tree. A node's rank is its place in `nodes`, where the root
// is first, and every node comes after its parent. A Graph has at most 2^30 nodes, so a u32 holds
// either, in half the memory of a Size.
pub type Tree {
  pub readonly nodes: List<u32>,
  // By node. One that isn't reached has none.
  pub readonly ranks: List<u32?>,
  // By rank, the rank of the parent.
  pub readonly parents: List<u32>,
}

// A node, and some others that can only be entered through it.
pub spec data Cut { blocked: Int, inside: List<Int> }

pub spec fn Cut.is_sealed(self, edges: [(Int, Int)]) -> Bool {
  @inside.has(@blocked) and not @inside.has(root) and every edge in edges {
    edge.1 == @blocked or @inside.has(edge.0) or not @inside.has(edge.1)
  }
}

pub spec fn Tree.is_ranked(self) -> Bool {
  @nodes.first() == root
    and @parents.size == @nodes.size
    and @parents[0] == 0
    and every rank in 1..@nodes.size { @parents[rank] < rank }
    and every rank, node in @nodes { node < @ranks.size and @ranks[node] == rank }
    and every node, found in @ranks {
      if found is some(rank) { rank < @nodes.size and @nodes[rank] == node }
    }
}

pub spec fn Tree.has(self, node: Int) -> Bool {
  0 <= node < @ranks.size and @ranks[node] is not none
}

// No edge leads out of the tree.
pub spec fn Tree.spans(self, edges: [(Int, Int)]) -> Bool {
  every edge in edges {
    if @has(edge.0) { @has(edge.1) }
  }
}

pub spec fn Tree.is_inside(self, cut: Cut, rank: Int) -> Bool {
  0 <= rank < @nodes.size and cut.inside.has(@nodes[rank])
}

// Whatever else cuts off `rank` cuts off `guard` too, or is `guard`.
pub spec fn Tree.guards(self, edges: [(Int, Int)], guard: Int, rank: Int) -> Bool {
  opaque
  every cut: Cut {
    if cut.is_sealed(edges) and @is_inside(cut, rank) and @nodes[rank] != cut.blocked {
      @is_inside(cut, guard)
    }
  }
}

// Every node that dominates another is among its ancestors. That each ancestor does dominate it is
// only tested.
pub spec fn Tree.misses_no_dominator(self, edges: [(Int, Int)]) -> Bool {
  every rank in 1..@parents.size { @guards(edges, @parents[rank], rank) }
}

// Returns the tree in which each node's parent is the nearest of the others that dominate it. It
// returns none if an edge's node isn't below `node_count`, or the graph is too large.
pub fn find(node_count: Size, take edges: List<(Int, Int)>) -> Tree? {
  require root < node_count
  claim if result is some(tree) {
    tree.ranks.size == node_count
      and tree.is_ranked()
      and tree.spans(old edges)
      and tree.misses_no_dominator(old edges)
  }

  var tree = search(try Graph.from_edges(node_count, edges), proof_only(edges))

  // The list is the largest thing in a review, so it's turned round in place.
  for edit edge in edges { edge = (edge.1, edge.0) }
  backward = try Graph.from_edges(node_count, edges)
  tree.parents = tree.nearest_dominators(backward, proof_only(old edges))
  tree
}

// Returns the tree of a depth-first search.
fn search(forward: Graph, edges: ProofOnly<List<(Int, Int)>>) -> Tree {
  proved require every edge in edges {
    0 <= edge.0 < forward.node_count and any next in forward.successors(edge.0) { next == edge.1 }
  }

  proved require every node in 0..forward.node_count {
    every next in forward.successors(node) { edges.has((node, Int(next))) }
  }

  claim result.ranks.size == forward.node_count and result.is_ranked() and result.spans(edges)
  claim every rank in 1..result.nodes.size {
    edges.has((result.nodes[result.parents[rank]], result.nodes[rank]))
  }

  var tree = Tree { nodes: [root], ranks: List.filled(forward.node_count, none), parents: [0] }
  tree.ranks[root] = 0
  var stack: List<(u32, u32)> = forward.successors(root).map(next => (next, u32(0)))
  while stack.pop() is some((node, parent)) {
    invariant tree.ranks.size == forward.node_count and tree.is_ranked()
    invariant every each in stack {
      each.1 < tree.nodes.size and edges.has((tree.nodes[each.1], each.0))
    }

    invariant every edge in edges {
      if tree.has(edge.0) {
        tree.has(edge.1) or any each in stack { each.0 == edge.1 }
      }
    }

    decreases (tree.ranks.count(found => found is none), stack.size)

    if tree.ranks[node] is not none { continue }
    rank = u32(tree.nodes.size)
    tree.ranks[node] = rank
    tree.nodes.push(node)
    tree.parents.push(parent)
    successors = forward.successors(node)
    for at, next in successors {
      invariant every each in stack {
        each.1 < tree.nodes.size and edges.has((tree.nodes[each.1], each.0))
      }

      invariant every edge in edges {
        if tree.has(edge.0) {
          tree.has(edge.1)
            or any each in stack { each.0 == edge.1 }
            or (edge.0 == node and any k in at..successors.size { successors[k] == edge.1 })
        }
      }

      if tree.ranks[next] is none { stack.push((next, rank)) }
    }
  }

  tree
}

// The search's tree, with shortcuts up it. These lists are by rank, and hold ranks.
type Forest {
  // The lowest rank that has a path to this one through higher ranks only: its semidominator.
  semis: List<u32>,
  ancestors: List<u32>,
  // The one with the lowest semidominator, from this one up to but not including its ancestor.
  labels: List<u32>,
}

// Returns the rank of each rank's nearest dominator, given the tree of a depth-first search.
fn Tree.nearest_dominators(self, backward: Graph, edges: ProofOnly<List<(Int, Int)>>) -> List<u32> {
  proved require @is_ranked() and @misses_no_dominator(edges) and is_reverse_of(backward, edges)
  claim result.size == @nodes.size and result[0] == 0
  claim every rank in 1..result.size { result[rank] < rank and @guards(edges, result[rank], rank) }

  size = @nodes.size
  var forest = Forest {
    semis: @parents,
    ancestors: @parents,
    labels: List.filled_by(size, rank => u32(rank)),
  }

  // Each rank waits in a linked list until the loop comes to its semidominator. Its proxy is then
  // the label of the path between the two.
  var proxies = copy forest.labels
  var first_waiting = List<u32?>.filled(size, none), next_waiting = List<u32?>.filled(size, none)
  for rank in reverse 1..size {
    // Every semidominator guards its rank, and every shortcut leads to an ancestor.
    invariant @is_backed_by(edges, forest, rank - 1) and forest.semis[0] == 0

    // A proxy lies between its rank and that rank's semidominator.
    invariant every each in 1..size { @is_between(edges, forest.semis[each], proxies[each], each) }
    invariant every each in 1..rank { proxies[each] == each }
    invariant every semi, first in first_waiting {
      if first is some(each) { rank <= each < size and forest.semis[each] == semi }
    }

    invariant every each, next in next_waiting {
      if next is some(other) {
        rank <= each < other < size and forest.semis[other] == forest.semis[each]
      }
    }

    var waiting = first_waiting[rank]
    while waiting is some(below) {
      // Shortening a path leaves the forest as sound as it was.
      invariant @is_backed_by(edges, forest, rank)
      invariant every each in 1..size {
        @is_between(edges, forest.semis[each], proxies[each], each)
      }

      invariant every each in 1..=rank { proxies[each] == each }
      invariant if waiting is some(each) { rank < each < size and forest.semis[each] == rank }
      decreases if waiting is some(each) { size - each } else { 0 }

      proxies[below] = forest.lowest_above(below, rank, proof_only(self), edges)
      waiting = next_waiting[below]
    }

    semi = @semidominator(rank, backward, edit forest, edges)
    forest.semis[rank] = semi
    next_waiting[rank] = replace(edit first_waiting[semi], u32(rank))
  }

  var nearest = copy forest.semis
  for rank in 1..size {
    invariant every each in 1..size { nearest[each] < each and @guards(edges, nearest[each], each) }

    proxy = proxies[rank]
    if forest.semis[proxy] < forest.semis[rank] {
      proof guards_by_proxy(self, edges, nearest[proxy], forest.semis[rank], proxy, rank)
      nearest[rank] = nearest[proxy]
    }
  }

  nearest
}

// Works out a rank's semidominator, once the forest has those of all the higher ranks.
fn Tree.semidominator(
  self,
  rank: Size,
  backward: Graph,
  edit forest: Forest,
  edges: ProofOnly<List<(Int, Int)>>,
) -> u32 {
  proved require @is_ranked() and @misses_no_dominator(edges) and is_reverse_of(backward, edges)
  proved require 1 <= rank < @nodes.size and @is_backed_by(edges, forest, rank)
  claim @is_backed_by(edges, forest, rank) and forest.semis == old forest.semis
  claim result < rank and @guards(edges, result, rank)

  var semi = @parents[rank]
  for node in backward.successors(@nodes[rank]) {
    // Each candidate guards the rank, so the lowest of them does.
    invariant semi < rank and @guards(edges, semi, rank)

    from = @ranks[node] else continue
    if from <= rank {
      semi = min(semi, from)
    } else {
      lowest = forest.lowest_above(from, rank, proof_only(self), edges)
      proof guards_from_higher_rank(self, edges, forest.semis[lowest], lowest, from, rank)
      semi = min(semi, forest.semis[lowest])
    }
  }

  semi
}

// Of `start` and those of its ancestors whose ranks are over `limit`, returns the one that has the
// lowest semidominator. It halves the path for next time, so a later limit can't be higher.
fn Forest.lowest_above(
  edit self,
  start: u32,
  limit: Size,
  tree: ProofOnly<Tree>,
  edges: ProofOnly<List<(Int, Int)>>,
) -> u32 {
  proved require limit < start < tree.nodes.size and tree.is_backed_by(edges, self, limit)
  claim tree.is_backed_by(edges, self, limit) and @semis == old @semis
  claim tree.is_between(edges, limit, result, start)

  var at = start, lowest = start
  while at > limit {
    invariant tree.is_backed_by(edges, self, limit)
    invariant at == start or (at < start and tree.descends(edges, at, start))

    above = @ancestors[at]
    if above > limit {
      if @semis[@labels[above]] < @semis[@labels[at]] { @labels[at] = @labels[above] }
      @ancestors[at] = @ancestors[above]
    }

    if @semis[@labels[at]] < @semis[lowest] { lowest = @labels[at] }
    at = @ancestors[at]
  }

  lowest
}
