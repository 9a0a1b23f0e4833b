// Finds where one blockage would leave no way out.
//
// Junctions and tunnels both become nodes of a graph, whose edges run backward along every open
// walk, from a root that stands for safety. A blockage then cuts off just the nodes that it
// dominates, which are those that the root can only reach through it.

part proofs/blockages

import ./dominators { Cut, Tree, root }
import ./mine { JunctionId, Mine, TunnelId }
import ./routes { Routes }

// A blocked junction can't be walked through. The junction of an open refuge isn't counted as one
// that could be blocked, since a walk that gets there is over.
pub type Blockage = tunnel(TunnelId) | junction(JunctionId)

// A blockage that would cut off places which now have a route.
pub data ChokePoint {
  blockage: Blockage,
  // How many junctions would be cut off behind it, and the total of their crews.
  junctions: Int,
  people: Int,
}

// A work area that one blockage would cut off.
pub data SingleExit {
  work_area: JunctionId,
  crew: Int,
  // The first such blockage that the crew comes to on its way out.
  nearest: Blockage,
}

// This part of the mine has no open refuge, and anyone who leaves it has to pass the blockage.
pub spec fn is_only_way_out(mine: Mine, blockage: Blockage, section: [JunctionId]) -> Bool {
  can_block(mine, blockage) and every id in section {
    not mine.is_open_refuge(id) and blockage != :junction(id) and every tunnel: TunnelId {
      if mine.exit(id, tunnel) is some(exit) {
        section.has(exit.to) or blockage == :tunnel(tunnel) or blockage == :junction(exit.to)
      }
    }
  }
}

pub spec fn can_block(mine: Mine, blockage: Blockage) -> Bool {
  match blockage {
    :tunnel(id) => mine.tunnels.has(id)
    :junction(id) => mine.junctions.has(id) and not mine.is_open_refuge(id)
  }
}

// The blockage is this tunnel, or a junction at one of its ends.
pub spec fn Blockage.shuts(self, mine: Mine, tunnel: TunnelId) -> Bool {
  match self {
    :tunnel(id) => id == tunnel
    :junction(id) => mine.is_end(id, tunnel)
  }
}

pub spec fn Blockage.spares(self, mine: Mine, tunnels: [TunnelId]) -> Bool {
  every tunnel in tunnels { not @shuts(mine, tunnel) }
}

// The time of a walk through these tunnels, if it can be made, avoids the blockage and ends at an
// open refuge.
pub spec fn escape_time(
  mine: Mine,
  blockage: Blockage,
  start: JunctionId,
  tunnels: [TunnelId],
) -> Int? {
  end = try mine.arrival(start, tunnels)
  if blockage.spares(mine, tunnels) and mine.is_open_refuge(end.at) { end.seconds } else { none }
}

// Every work area that has a route, but that one blockage would trap, is among these.
pub spec fn lists_trapped_crews(mine: Mine, routes: Routes, found: [SingleExit]) -> Bool {
  every blockage: Blockage {
    every section: List<JunctionId> {
      every id in section {
        if is_only_way_out(mine, blockage, section)
            and routes.seconds(id) is not none
            and mine.junctions.get(id)?.crew is not none {
          any each in found { each.work_area == id }
        }
      }
    }
  }
}

// The blockage is among these, and its counts are enough to take in that junction and its crew.
pub spec fn warns_of(mine: Mine, found: [ChokePoint], blockage: Blockage, id: JunctionId) -> Bool {
  crew = mine.junctions.get(id)?.crew else 0
  any each in found {
    each.blockage == blockage and each.junctions >= 1 and each.people >= crew
  }
}

// Every blockage that would cut off a junction which has a route is among these.
pub spec fn lists_choke_points(mine: Mine, routes: Routes, found: [ChokePoint]) -> Bool {
  every blockage: Blockage {
    every section: List<JunctionId> {
      every id in section {
        if is_only_way_out(mine, blockage, section) and routes.seconds(id) is not none {
          warns_of(mine, found, blockage, id)
        }
      }
    }
  }
}

// Each is a different work area, with its true crew and something that can be blocked.
pub spec fn names_work_areas_in_order(mine: Mine, found: [SingleExit]) -> Bool {
  every each in found {
    mine.junctions.get(each.work_area)?.crew == each.crew and can_block(mine, each.nearest)
  } and every at in 1..found.size { found[at - 1].work_area < found[at].work_area }
}

// Each is a different thing that can be blocked, with the tunnels first.
pub spec fn names_blockages_in_order(mine: Mine, found: [ChokePoint]) -> Bool {
  every each in found { can_block(mine, each.blockage) } and every at in 1..found.size {
    match (found[at - 1].blockage, found[at].blockage) {
      (:tunnel(a), :tunnel(b)) => a < b
      (:junction(a), :junction(b)) => a < b
      (:tunnel(_), :junction(_)) => true
      (:junction(_), :tunnel(_)) => false
    }
  }
}

// Which places depend on which. Node 0 is the root, and the junctions and then the tunnels follow
// in the order that the mine keeps them.
pub type Dependencies {
  pub readonly mine: read Mine,
  tree: Tree,
  edges: ProofOnly<List<(Int, Int)>>,
}

// The graph is this mine's, and the tree misses none of its dominators.
pub spec fn Dependencies.is_sound(self) -> Bool {
  @mine.is_whole()
    and every edge in @edges { is_edge(@mine, edge.0, edge.1) }
    and every id, _ in @mine.junctions { has_edges_at(@mine, @edges, id) }
    and @tree.ranks.size == 1 + @mine.junctions.size + @mine.tunnels.size
    and @tree.is_ranked()
    and @tree.spans(@edges)
    and @tree.misses_no_dominator(@edges)
}

pub fn Dependencies.of(mine: Mine) -> Dependencies {
  proved require mine.is_whole()
  claim identical(result.mine, mine) and result.is_sound()

  var edges = List<(Int, Int)>()
  for id, _ in mine.junctions {
    invariant every edge in edges { is_edge(mine, edge.0, edge.1) }
    invariant every each, _ in mine.junctions { _rest.has(each) or has_edges_at(mine, edges, each) }

    spec earlier = edges
    from = junction_node(mine, id)
    if mine.is_open_refuge(id) { edges.push((root, from)) }
    tunnels = mine.tunnels_at(id)
    for tunnel in tunnels {
      invariant every edge in edges { is_edge(mine, edge.0, edge.1) }
      invariant every edge in earlier { edges.has(edge) }
      invariant not mine.is_open_refuge(id) or has_edge(edges, root, from)
      invariant every each: TunnelId { _rest.has(each) or has_edges_along(mine, edges, id, each) }

      exit = mine.exit(id, tunnel) else continue
      through = tunnel_node(mine, tunnel)
      edges.push((junction_node(mine, exit.to), through))
      edges.push((through, from))
    }
  }

  node_count = 1 + mine.junctions.size + mine.tunnels.size
  spec all_edges = edges
  tree = dominators.find(node_count, edges) else panic("the mine is too large to review")
  Dependencies { mine, tree, edges: proof_only(all_edges) }
}

fn junction_node(mine: Mine, id: JunctionId) -> Size {
  proved require mine.junctions.has(id)
  claim result == node_of(mine, :junction(id))

  1 + (mine.junctions.position(id) else panic("a tunnel ends at junctions that are drawn"))
}

fn tunnel_node(mine: Mine, id: TunnelId) -> Size {
  proved require mine.tunnels.has(id)
  claim result == node_of(mine, :tunnel(id))

  1 + mine.junctions.size + (mine.tunnels.position(id) else panic("an exit's tunnel is drawn"))
}

// Returns the blockage that a node stands for, if it can be blocked.
fn Dependencies.blockage_at(self, node: Int) -> Blockage? {
  if node == root { return none }
  if node > @mine.junctions.size {
    return :tunnel(@mine.tunnels.key_at(node - 1 - @mine.junctions.size))
  }

  id = @mine.junctions.key_at(node - 1)
  if @mine.is_open_refuge(id) { none } else { :junction(id) }
}

// Of the blockages that would cut off a junction, returns the first on its way out.
pub fn Dependencies.nearest_blockage(self, id: JunctionId) -> Blockage? {
  proved require @is_sound() and @mine.junctions.has(id)
  claim (result is not none) == @has_blockable_parent(id)
  claim if result is some(blockage) { can_block(@mine, blockage) }

  rank = try @tree.ranks[junction_node(@mine, id)]
  @blockage_at(@tree.nodes[@tree.parents[rank]])
}

// Returns the work areas that have only one way out, in order of id.
pub fn Dependencies.single_exits(self) -> List<SingleExit> {
  proved require @is_sound()
  claim names_work_areas_in_order(@mine, result)
  claim every area, drawn in @mine.junctions {
    if drawn.crew is not none and @has_blockable_parent(area) {
      any each in result { each.work_area == area }
    }
  }

  claim every routes: Routes {
    if routes.fit(@mine) { lists_trapped_crews(@mine, routes, result) }
  }

  var found = List<SingleExit>()
  for id, junction in @mine.junctions {
    invariant every each in found {
      @mine.junctions.get(each.work_area)?.crew == each.crew and can_block(@mine, each.nearest)
    }

    invariant every each in found { not _rest.has(each.work_area) }
    invariant every a in 0..found.size {
      every b in 0..a { found[a].work_area != found[b].work_area }
    }

    crew = junction.crew else continue
    nearest = @nearest_blockage(id) else continue
    found.push(SingleExit { work_area: id, crew, nearest })
  }

  found.sort_by(each => each.work_area)
  prove every area, drawn in @mine.junctions {
    if drawn.crew is not none and @has_blockable_parent(area) {
      any each in found { each.work_area == area }
    }
  }

  found
}

data Tally { junctions: Int = 0, people: Int = 0 }

// Returns every choke point: first the tunnels and then the junctions, each in order of id.
pub fn Dependencies.choke_points(self) -> List<ChokePoint> {
  proved require @is_sound()
  claim names_blockages_in_order(@mine, result)
  claim every routes: Routes {
    if routes.fit(@mine) { lists_choke_points(@mine, routes, result) }
  }

  var found = List<ChokePoint>(), behind = List.filled(@tree.nodes.size, Tally {})

  // All that a node dominates have higher ranks, so its tally is complete when its turn comes.
  for rank in reverse 1..@tree.nodes.size {
    invariant behind.size == @tree.nodes.size and every tally in behind { tally.junctions >= 0 }
    invariant every tally in behind { tally.people >= 0 }

    // Any junction or crew at or behind a node that's done has been counted at its parent.
    invariant every done in rank..behind.size { @passes_up(behind, done) }
    invariant every done in rank..behind.size { @passes_people_up(behind, done) }
    invariant every done in rank..behind.size { @is_listed(behind, found, done) }

    // Each has been listed once, at its own rank.
    invariant every each in found {
      can_block(@mine, each.blockage) and @is_ranked_from(each.blockage, rank)
    }

    invariant every a in 0..found.size {
      every b in 0..a { found[a].blockage != found[b].blockage }
    }

    (node, dominator) = (@tree.nodes[rank], @tree.parents[rank])
    var tally = copy behind[rank]
    if tally.junctions > 0 and @blockage_at(node) is some(blockage) {
      found.push(ChokePoint { blockage, junctions: tally.junctions, people: tally.people })
    }

    if node <= @mine.junctions.size {
      tally.junctions += 1
      tally.people += @mine.junctions.value_at(node - 1).crew else 0
    }

    behind[dominator].junctions += tally.junctions
    behind[dominator].people += tally.people
  }

  found.sort_by(each => match each.blockage {
    :tunnel(id) => (0, Int(id))
    :junction(id) => (1, Int(id))
  })

  prove every rank in 1..behind.size { @is_listed(behind, found, rank) }
  prove every routes: Routes {
    every blockage: Blockage {
      every section: List<JunctionId> {
        every id in section {
          if routes.fit(@mine)
              and is_only_way_out(@mine, blockage, section)
              and routes.seconds(id) is not none {
            warns_of(@mine, found, blockage, id)
          }
        }
      }
    }
  } by {
    choke_point_is_listed(self, routes, behind, found, blockage, section, id)
  }

  found
}
