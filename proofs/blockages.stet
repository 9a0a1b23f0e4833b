// How a blockage of the mine becomes a cut of the graph.

part of blockages

// The node that stands for a blockage.
spec fn node_of(mine: Mine, blockage: Blockage) -> Int {
  match blockage {
    :junction(id) => 1 + (mine.junctions.position(id) else -1)
    :tunnel(id) => if mine.tunnels.position(id) is some(at) {
      1 + mine.junctions.size + at
    } else {
      0
    }
  }
}

spec fn is_junction_node(mine: Mine, node: Int) -> Bool { 1 <= node <= mine.junctions.size }

// The graph has an edge from the root to each open refuge, and edges back along each exit.
spec fn has_edges_at(mine: Mine, edges: [(Int, Int)], id: JunctionId) -> Bool {
  (not mine.is_open_refuge(id) or has_edge(edges, root, node_of(mine, :junction(id))))
    and every tunnel: TunnelId { has_edges_along(mine, edges, id, tunnel) }
}

spec fn has_edges_along(mine: Mine, edges: [(Int, Int)], id: JunctionId, tunnel: TunnelId) -> Bool {
  exit = mine.exit(id, tunnel) else return true
  has_edge(edges, node_of(mine, :junction(exit.to)), node_of(mine, :tunnel(tunnel)))
    and has_edge(edges, node_of(mine, :tunnel(tunnel)), node_of(mine, :junction(id)))
}

spec fn has_edge(edges: [(Int, Int)], from: Int, to: Int) -> Bool {
  any edge in edges { edge.0 == from and edge.1 == to }
}

// It has no other edges.
spec fn is_edge(mine: Mine, from: Int, to: Int) -> Bool {
  if is_junction_node(mine, to) {
    id = mine.junctions.key_at(to - 1)
    if from == root { return mine.is_open_refuge(id) }
    tunnel_at(mine, from) is some(tunnel) and mine.exit(id, tunnel) is not none
  } else {
    is_junction_node(mine, from)
      and tunnel_at(mine, to) is some(tunnel)
      and leads_to(mine, tunnel, mine.junctions.key_at(from - 1))
  }
}

spec fn tunnel_at(mine: Mine, node: Int) -> TunnelId? {
  at = node - 1 - mine.junctions.size
  if 0 <= at < mine.tunnels.size { mine.tunnels.key_at(at) } else { none }
}

spec fn leads_to(mine: Mine, id: TunnelId, junction: JunctionId) -> Bool {
  tunnel = mine.tunnels.get(id) else return false
  mine.exit(tunnel.from, id)?.to == junction or mine.exit(tunnel.to, id)?.to == junction
}

// A tunnel is behind the blockage if each way along it leads to a junction that is.
spec fn is_behind(mine: Mine, blockage: Blockage, section: [JunctionId], node: Int) -> Bool {
  opaque
  if node == node_of(mine, blockage) { return true }
  if is_junction_node(mine, node) { return section.has(mine.junctions.key_at(node - 1)) }
  id = tunnel_at(mine, node) else return false
  every end: JunctionId {
    if leads_to(mine, id, end) { section.has(end) or blockage == :junction(end) }
  }
}

spec fn cut_of(mine: Mine, blockage: Blockage, section: [JunctionId]) -> Cut {
  opaque

  claim result.blocked == node_of(mine, blockage)
  claim every node: Int {
    result.inside.has(node)
      == (0 <= node <= mine.junctions.size + mine.tunnels.size
        and is_behind(mine, blockage, section, node))
  }

  nodes = range_list(0, 1 + mine.junctions.size + mine.tunnels.size)
  Cut {
    blocked: node_of(mine, blockage),
    inside: nodes.filter(node => is_behind(mine, blockage, section, node)),
  }
}

proof fn cut_is_sealed(mine: Mine, edges: [(Int, Int)], blockage: Blockage, section: [JunctionId]) {
  require mine.is_whole(), is_only_way_out(mine, blockage, section)
  require every edge in edges { is_edge(mine, edge.0, edge.1) }
  claim cut_of(mine, blockage, section).is_sealed(edges)
}

// The tree has every junction that has a route.
proof fn route_is_in_tree(
  mine: Mine,
  routes: Routes,
  edges: [(Int, Int)],
  tree: Tree,
  id: JunctionId,
) {
  require mine.is_whole(), routes.fit(mine), tree.is_ranked(), tree.spans(edges)
  require every each, _ in mine.junctions { has_edges_at(mine, edges, each) }
  require routes.seconds(id) is not none
  claim tree.has(node_of(mine, :junction(id)))
  decreases routes.seconds(id) else 0

  if routes.sign(id) is :follow(tunnel) and mine.exit(id, tunnel) is some(exit) {
    route_is_in_tree(mine, routes, edges, tree, exit.to)
    prove has_edges_along(mine, edges, id, tunnel)
  }
}

// A work area that a blockage would trap hangs in the tree from something that can be blocked.
proof fn trapped_has_blockable_parent(
  places: Dependencies,
  routes: Routes,
  blockage: Blockage,
  section: [JunctionId],
  id: JunctionId,
) {
  about places.has_blockable_parent(id),
    is_only_way_out(places.mine, blockage, section),
    routes.seconds(id)

  require places.is_sound(),
    routes.fit(places.mine),
    is_only_way_out(places.mine, blockage, section)
  require section.has(id), routes.seconds(id) is not none

  claim places.has_blockable_parent(id)

  route_is_in_tree(places.mine, routes, places.edges, places.tree, id)
  cut_is_sealed(places.mine, places.edges, blockage, section)
  cut = cut_of(places.mine, blockage, section)
  node = node_of(places.mine, :junction(id))
  prove places.mine.junctions.has(id) and is_behind(places.mine, blockage, section, node)
  if places.tree.ranks[node] is some(rank) {
    prove places.tree.is_inside(cut, rank)
      and places.tree.guards(places.edges, places.tree.parents[rank], rank)
    prove places.tree.is_inside(cut, places.tree.parents[rank])
    prove is_behind(places.mine, blockage, section, places.tree.nodes[places.tree.parents[rank]])
  }
}

pub spec fn Dependencies.has_blockable_parent(self, id: JunctionId) -> Bool {
  node = node_of(@mine, :junction(id))
  @tree.has(node)
    and @tree.ranks[node] is some(rank)
    and rank < @tree.parents.size
    and @tree.nodes.get(@tree.parents[rank]) is some(parent)
    and parent != root
    and not (is_junction_node(@mine, parent)
      and @mine.is_open_refuge(@mine.junctions.key_at(parent - 1)))
}

// The rank is a junction's, or has one behind it.
spec fn Dependencies.has_junction(self, behind: [Tally], rank: Int) -> Bool {
  (@tree.nodes.get(rank) is some(node) and is_junction_node(@mine, node))
    or is_blocking(behind, rank)
}

spec fn is_blocking(behind: [Tally], rank: Int) -> Bool {
  behind.get(rank) is some(tally) and tally.junctions > 0
}

spec fn Dependencies.passes_up(self, behind: [Tally], rank: Int) -> Bool {
  not @has_junction(behind, rank)
    or (@tree.parents.get(rank) is some(parent) and is_blocking(behind, parent))
}

spec fn people_behind(behind: [Tally], rank: Int) -> Int { behind.get(rank)?.people else 0 }

spec fn Dependencies.crew_at(self, rank: Int) -> Int {
  node = @tree.nodes.get(rank) else return 0
  if is_junction_node(@mine, node) { @mine.junctions.value_at(node - 1).crew else 0 } else { 0 }
}

spec fn Dependencies.passes_people_up(self, behind: [Tally], rank: Int) -> Bool {
  @tree.parents.get(rank) is some(parent)
    and people_behind(behind, parent) >= people_behind(behind, rank) + @crew_at(rank)
}

spec fn Dependencies.is_listed(self, behind: [Tally], found: [ChokePoint], rank: Int) -> Bool {
  node = @tree.nodes.get(rank) else return true
  is_refuge =
    is_junction_node(@mine, node) and @mine.is_open_refuge(@mine.junctions.key_at(node - 1))
  is_refuge or not is_blocking(behind, rank) or any each in found {
    node_of(@mine, each.blockage) == node
      and each.junctions >= 1
      and each.people == people_behind(behind, rank)
  }
}

spec fn Dependencies.is_ranked_from(self, blockage: Blockage, lowest: Int) -> Bool {
  @tree.ranks.get(node_of(@mine, blockage)) is some(some(rank)) and rank >= lowest
}

// A junction inside a cut is counted at each node up the tree, as far as the one that's blocked.
proof fn blocked_node_is_blocking(places: Dependencies, behind: [Tally], cut: Cut, rank: Int) {
  require places.is_sound(), cut.is_sealed(places.edges), places.tree.is_inside(cut, rank)
  require every each in 1..places.tree.nodes.size { places.passes_up(behind, each) }
  require every each in 1..places.tree.nodes.size { places.passes_people_up(behind, each) }
  require places.has_junction(behind, rank), places.tree.nodes[rank] != cut.blocked
  claim places.tree.has(cut.blocked)
    and places.tree.ranks[cut.blocked] is some(top)
    and is_blocking(behind, top)
    and people_behind(behind, top) >= people_behind(behind, rank) + places.crew_at(rank)
  decreases rank

  parent = places.tree.parents[rank]
  if places.tree.nodes[parent] != cut.blocked {
    blocked_node_is_blocking(places, behind, cut, parent)
  }
}

proof fn choke_point_is_listed(
  places: Dependencies,
  routes: Routes,
  behind: [Tally],
  found: [ChokePoint],
  blockage: Blockage,
  section: [JunctionId],
  id: JunctionId,
) {
  require places.is_sound(),
    routes.fit(places.mine),
    is_only_way_out(places.mine, blockage, section)
  require section.has(id), routes.seconds(id) is not none
  require every rank in 1..places.tree.nodes.size {
    places.passes_up(behind, rank) and places.is_listed(behind, found, rank)
  }

  require every rank in 1..places.tree.nodes.size { places.passes_people_up(behind, rank) }
  require every tally in behind { tally.people >= 0 }

  claim warns_of(places.mine, found, blockage, id)

  route_is_in_tree(places.mine, routes, places.edges, places.tree, id)
  cut_is_sealed(places.mine, places.edges, blockage, section)
  cut = cut_of(places.mine, blockage, section)
  node = node_of(places.mine, :junction(id))
  if places.tree.ranks[node] is some(rank) { blocked_node_is_blocking(places, behind, cut, rank) }
}

pub spec fn cut_off(mine: Mine, routes: Routes) -> [JunctionId] {
  opaque

  claim result.size <= mine.junctions.size
  claim every id: JunctionId {
    result.has(id) == (mine.junctions.has(id) and routes.seconds(id) is none)
  }

  mine.junctions.entry_list().map(each => each.key).filter(id => routes.seconds(id) is none)
}

// Before a tunnel was closed, it was the only way out of the places that are now cut off.
pub proof fn closure_is_only_way_out(mine: Mine, closed: Mine, routes: Routes, tunnel: TunnelId) {
  require mine.is_whole(), mine.tunnels.has(tunnel), routes.fit(closed)
  require closed.has_one_more_closure(mine, :tunnel(tunnel))
  claim is_only_way_out(mine, :tunnel(tunnel), cut_off(closed, routes))

  lost = cut_off(closed, routes)
  prove every id in lost { not mine.is_open_refuge(id) } by {
    prove mine.is_open_refuge(id) == closed.is_open_refuge(id)
  }

  prove every id in lost {
    every way: TunnelId {
      if mine.exit(id, way) is some(exit) and way != tunnel { lost.has(exit.to) }
    }
  } by {
    prove closed.exit(id, way) == mine.exit(id, way)
  }
}
