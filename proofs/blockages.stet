// How a blockage of the mine becomes a cut of the graph.

part of blockages

// The node that stands for a blockage.
spec fn node_of(mine: Mine, blockage: Blockage) -> Int {
  match blockage {
    :junction(id) => 1 + (mine.junctions.position(id) else -1)
    :tunnel(id) => if mine.tunnels.position(id) is some(at) {
      1 + mine.junctions.size + at
    } else {
      0
    }
  }
}

spec fn is_junction_node(mine: Mine, node: Int) -> Bool { 1 <= node <= mine.junctions.size }

// The graph has an edge from the root to each open refuge, and edges back along each exit.
spec fn has_edges_at(mine: Mine, edges: [(Int, Int)], id: JunctionId) -> Bool {
  (not mine.is_open_refuge(id) or has_edge(edges, root, node_of(mine, :junction(id))))
    and every tunnel: TunnelId { has_edges_along(mine, edges, id, tunnel) }
}

spec fn has_edges_along(mine: Mine, edges: [(Int, Int)], id: JunctionId, tunnel: TunnelId) -> Bool {
  exit = mine.exit(id, tunnel) else return true
  has_edge(edges, node_of(mine, :junction(exit.to)), node_of(mine, :tunnel(tunnel)))
    and has_edge(edges, node_of(mine, :tunnel(tunnel)), node_of(mine, :junction(id)))
}

spec fn has_edge(edges: [(Int, Int)], from: Int, to: Int) -> Bool {
  any edge in edges { edge.0 == from and edge.1 == to }
}

// It has no other edges.
spec fn is_edge(mine: Mine, from: Int, to: Int) -> Bool {
  if is_junction_node(mine, to) {
    id = mine.junctions.key_at(to - 1)
    if from == root { return mine.is_open_refuge(id) }
    tunnel_at(mine, from) is some(tunnel) and mine.exit(id, tunnel) is not none
  } else {
    is_junction_node(mine, from)
      and tunnel_at(mine, to) is some(tunnel)
      and leads_to(mine, tunnel, mine.junctions.key_at(from - 1))
  }
}

spec fn tunnel_at(mine: Mine, node: Int) -> TunnelId? {
  at = node - 1 - mine.junctions.size
  if 0 <= at < mine.tunnels.size { mine.tunnels.key_at(at) } else { none }
}

spec fn leads_to(mine: Mine, id: TunnelId, junction: JunctionId) -> Bool {
  tunnel = mine.tunnels.get(id) else return false
  mine.exit(tunnel.from, id)?.to == junction or mine.exit(tunnel.to, id)?.to == junction
}

// A tunnel is behind the blockage if each way along it leads to a junction that is.
spec fn is_behind(mine: Mine, blockage: Blockage, section: [JunctionId], node: Int) -> Bool {
  opaque
  if node == node_of(mine, blockage) { return true }
  if is_junction_node(mine, node) { return section.has(mine.junctions.key_at(node - 1)) }
  id = tunnel_at(mine, node) else return false
  every end: JunctionId {
    if leads_to(mine, id, end) { section.has(end) or blockage == :junction(end) }
  }
}

spec fn cut_of(mine: Mine, blockage: Blockage, section: [JunctionId]) -> Cut {
  opaque

  claim result.blocked == node_of(mine, blockage)
  claim every node: Int {
    result.inside.has(node)
      == (0 <= node <= mine.junctions.size + mine.tunnels.size
        and is_behind(mine, blockage, section, node))
  }

  nodes = range_list(0, 1 + mine.junctions.size + mine.tunnels.size)
  Cut {
    blocked: node_of(mine, blockage),
    inside: nodes.filter(node => is_behind(mine, blockage, section, node)),
  }
}

proof fn edge_stays_out(mine: Mine, blockage: Blockage, section: [JunctionId], from: Int, to: Int) {
  require mine.is_whole(), is_only_way_out(mine, blockage, section), is_edge(mine, from, to)
  require to != node_of(mine, blockage), is_behind(mine, blockage, section, to)
  claim is_behind(mine, blockage, section, from)
}

proof fn cut_is_sealed(mine: Mine, edges: [(Int, Int)], blockage: Blockage, section: [JunctionId]) {
  require mine.is_whole(), is_only_way_out(mine, blockage, section)
  require every edge in edges { is_edge(mine, edge.0, edge.1) }
  claim cut_of(mine, blockage, section).is_sealed(edges)

  prove every edge in edges {
    if edge.1 != node_of(mine, blockage) and is_behind(mine, blockage, section, edge.1) {
      is_behind(mine, blockage, section, edge.0)
    }
  } by {
    edge_stays_out(mine, blockage, section, edge.0, edge.1)
  }
}

// The tree has every junction that has a route.
proof fn route_is_in_tree(
  mine: Mine,
  routes: Routes,
  edges: [(Int, Int)],
  tree: Tree,
  id: JunctionId,
) {
  require mine.is_whole(), routes.fit(mine), tree.is_ranked(), tree.spans(edges)
  require every each, _ in mine.junctions { has_edges_at(mine, edges, each) }
  require routes.seconds(id) is not none
  claim tree.has(node_of(mine, :junction(id)))
  decreases routes.seconds(id) else 0

  prove routes.is_backed(mine, id) and mine.junctions.has(id) and has_edges_at(mine, edges, id)

  if routes.sign(id) is :follow(tunnel) and mine.exit(id, tunnel) is some(exit) {
    route_is_in_tree(mine, routes, edges, tree, exit.to)
    prove has_edges_along(mine, edges, id, tunnel)
    prove tree.has(node_of(mine, :tunnel(tunnel)))
  }
}

// A work area that a blockage would trap hangs in the tree from something that can be blocked.
proof fn trapped_has_blockable_parent(
  found: Dependencies,
  routes: Routes,
  blockage: Blockage,
  section: [JunctionId],
  id: JunctionId,
) {
  about found.has_blockable_parent(id),
    is_only_way_out(found.mine, blockage, section),
    routes.seconds(id)

  require found.is_sound(), routes.fit(found.mine), is_only_way_out(found.mine, blockage, section)
  require section.has(id), routes.seconds(id) is not none

  claim found.has_blockable_parent(id)

  route_is_in_tree(found.mine, routes, found.edges, found.tree, id)
  cut_is_sealed(found.mine, found.edges, blockage, section)
  cut = cut_of(found.mine, blockage, section)
  node = node_of(found.mine, :junction(id))
  prove found.mine.junctions.has(id) and is_behind(found.mine, blockage, section, node)
  if found.tree.ranks[node] is some(rank) {
    prove found.tree.is_inside(cut, rank)
      and found.tree.guards(found.edges, found.tree.parents[rank], rank)
    prove found.tree.is_inside(cut, found.tree.parents[rank])
    prove is_behind(found.mine, blockage, section, found.tree.nodes[found.tree.parents[rank]])
  }
}

spec fn Dependencies.has_blockable_parent(self, id: JunctionId) -> Bool {
  node = node_of(@mine, :junction(id))
  @tree.has(node)
    and @tree.ranks[node] is some(rank)
    and rank < @tree.parents.size
    and @tree.nodes.get(@tree.parents[rank]) is some(parent)
    and parent != root
    and not (is_junction_node(@mine, parent)
      and @mine.is_open_refuge(@mine.junctions.key_at(parent - 1)))
}

pub spec fn cut_off(mine: Mine, routes: Routes) -> [JunctionId] {
  opaque

  claim result.size <= mine.junctions.size
  claim every id: JunctionId {
    result.has(id) == (mine.junctions.has(id) and routes.seconds(id) is none)
  }

  mine.junctions.entry_list().map(each => each.key).filter(id => routes.seconds(id) is none)
}

// Before a tunnel was closed, it was the only way out of the places that are now cut off.
pub proof fn closure_is_only_way_out(mine: Mine, closed: Mine, routes: Routes, tunnel: TunnelId) {
  require mine.is_whole(), mine.tunnels.has(tunnel), routes.fit(closed)
  require closed.has_one_more_closure(mine, :tunnel(tunnel))
  claim is_only_way_out(mine, :tunnel(tunnel), cut_off(closed, routes))

  lost = cut_off(closed, routes)
  prove every id in lost { not mine.is_open_refuge(id) } by {
    prove routes.knows_refuge(closed, id)
    prove mine.is_open_refuge(id) == closed.is_open_refuge(id)
  }

  prove every id in lost {
    every way: TunnelId {
      if mine.exit(id, way) is some(exit) and way != tunnel { lost.has(exit.to) }
    }
  } by {
    prove closed.exit(id, way) == mine.exit(id, way)
    prove routes.is_no_shortcut(closed, id, way)
    prove if mine.exit(id, way) is some(exit) { closed.junctions.has(exit.to) }
  }
}
