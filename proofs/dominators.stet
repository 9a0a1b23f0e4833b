// Why each step up the tree passes no dominator.

part of dominators

// Each of the graph's edges is one of these, turned round.
spec fn is_reverse_of(backward: Graph, edges: [(Int, Int)]) -> Bool {
  every to in 0..backward.node_count {
    every from in backward.successors(to) { edges.has((Int(from), to)) }
  }
}

// The rank of the node that's blocked, or 0 if it isn't reached.
spec fn Tree.blocked_rank(self, cut: Cut) -> Int { (@ranks.get(cut.blocked) else none) else 0 }

// A cut that has the rank `to` inside but not `from` is blocked at a higher rank than `from`.
// That's so whenever the search's tree has a path from one to the other.
spec fn Tree.descends(self, edges: [(Int, Int)], from: Int, to: Int) -> Bool {
  opaque
  every cut: Cut {
    if cut.is_sealed(edges) and @is_inside(cut, to) {
      @is_inside(cut, from) or @blocked_rank(cut) > from
    }
  }
}

// What stays true of a forest while `lowest_above` is called with this limit or lower ones.
spec fn Tree.is_backed_by(self, edges: [(Int, Int)], forest: Forest, limit: Int) -> Bool {
  forest.semis.size == @nodes.size
    and forest.ancestors.size == @nodes.size
    and forest.labels.size == @nodes.size
    and every rank in 1..@nodes.size {
      forest.semis[rank] < rank and @guards(edges, forest.semis[rank], rank)
    }
    and every rank in 1..@nodes.size {
      forest.ancestors[rank] < rank and @descends(edges, forest.ancestors[rank], rank)
    }
    and every rank in 1..@nodes.size { @is_between(edges, limit, forest.labels[rank], rank) }
}

// `middle` is `rank` itself, or an ancestor of it that's over the limit.
spec fn Tree.is_between(self, edges: [(Int, Int)], limit: Int, middle: Int, rank: Int) -> Bool {
  middle == rank or (limit < middle < rank and @descends(edges, middle, rank))
}

// Whatever is cut off has a higher rank than the node that's blocked.
proof fn blocked_comes_first(tree: Tree, edges: [(Int, Int)], cut: Cut, rank: Int) {
  require tree.is_ranked(), tree.misses_no_dominator(edges), cut.is_sealed(edges)
  require tree.is_inside(cut, rank)
  claim tree.blocked_rank(cut) <= rank
  decreases rank

  if tree.nodes[rank] != cut.blocked { blocked_comes_first(tree, edges, cut, tree.parents[rank]) }
}

proof fn descents_join(tree: Tree, edges: [(Int, Int)], top: Int, middle: Int, bottom: Int) {
  about tree.descends(edges, top, middle), tree.descends(edges, middle, bottom)
  claim if top <= middle
      and tree.descends(edges, top, middle)
      and tree.descends(edges, middle, bottom) {
    tree.descends(edges, top, bottom)
  }
}

// If `near` guards a rank, then so does anything that guards an ancestor of `near`, provided that
// the ancestor's rank is too high to be the one that's blocked.
proof fn guards_from_higher_rank(
  tree: Tree,
  edges: [(Int, Int)],
  guard: Int,
  ancestor: Int,
  near: Int,
  rank: Int,
) {
  require tree.is_ranked(), tree.misses_no_dominator(edges), rank < ancestor
  require tree.guards(edges, near, rank), tree.guards(edges, guard, ancestor)
  require ancestor == near or tree.descends(edges, ancestor, near)
  claim tree.guards(edges, guard, rank)

  prove every cut: Cut {
    if cut.is_sealed(edges) and tree.is_inside(cut, rank) { tree.blocked_rank(cut) <= rank }
  } by {
    blocked_comes_first(tree, edges, cut, rank)
  }
}

// Anything that guards a rank's proxy guards that rank.
proof fn guards_by_proxy(
  tree: Tree,
  edges: [(Int, Int)],
  guard: Int,
  semi: Int,
  proxy: Int,
  rank: Int,
) {
  require tree.is_ranked(), tree.misses_no_dominator(edges), semi < proxy
  require tree.guards(edges, semi, rank), tree.guards(edges, guard, proxy)
  require tree.descends(edges, proxy, rank)
  claim tree.guards(edges, guard, rank)

  prove every cut: Cut {
    if cut.is_sealed(edges) and tree.is_inside(cut, semi) { tree.blocked_rank(cut) <= semi }
  } by {
    blocked_comes_first(tree, edges, cut, semi)
  }
}
