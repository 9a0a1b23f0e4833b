// Finds where one blockage would leave no way out.
//
// Junctions and tunnels both become nodes of a graph, whose edges run backward along every open
// walk, from a root that stands for safety. A blockage then cuts off just the nodes that it
// dominates, which are those that the root can only reach through it.

import ./dominators { Tree, root }
import ./mine { JunctionId, Mine, TunnelId }

// A blocked junction can't be walked through. The junction of an open refuge isn't counted as one
// that could be blocked, since a walk that gets there is over.
pub type Blockage = tunnel(TunnelId) | junction(JunctionId)

// A blockage that would cut off places which now have a route.
pub data ChokePoint {
  blockage: Blockage,
  // How many junctions would be cut off behind it, and the total of their crews.
  junctions: Int,
  people: Int,
}

// A work area that one blockage would cut off.
pub data SingleExit {
  work_area: JunctionId,
  crew: Int,
  // The first such blockage that the crew comes to on its way out.
  nearest: Blockage,
}

// Which places depend on which. Node 0 is the root, and the junctions and then the tunnels follow
// in the order that the mine keeps them.
pub type Dependencies { mine: read Mine, tree: Tree }

pub fn Dependencies.of(mine: Mine) -> Dependencies {
  var edges = List<(Int, Int)>()
  for id, _ in mine.junctions {
    from = junction_node(mine, id)
    if mine.is_open_refuge(id) { edges.push((root, from)) }
    for tunnel in mine.tunnels_at(id) {
      exit = mine.exit(id, tunnel) else continue
      through = tunnel_node(mine, tunnel)
      edges.push((junction_node(mine, exit.to), through))
      edges.push((through, from))
    }
  }

  node_count = 1 + mine.junctions.size + mine.tunnels.size
  tree = dominators.find(node_count, edges) else panic("the mine is too large to review")
  Dependencies { mine, tree }
}

fn junction_node(mine: Mine, id: JunctionId) -> Size {
  1 + (mine.junctions.position(id) else panic("a tunnel ends at junctions that are drawn"))
}

fn tunnel_node(mine: Mine, id: TunnelId) -> Size {
  1 + mine.junctions.size + (mine.tunnels.position(id) else panic("an exit's tunnel is drawn"))
}

// Returns the blockage that a node stands for, if it can be blocked.
fn Dependencies.blockage_at(self, node: Int) -> Blockage? {
  if node == root { return none }
  if node > @mine.junctions.size {
    return :tunnel(@mine.tunnels.key_at(node - 1 - @mine.junctions.size))
  }

  id = @mine.junctions.key_at(node - 1)
  if @mine.is_open_refuge(id) { none } else { :junction(id) }
}

// Returns the work areas that have only one way out, in order of id.
pub fn Dependencies.single_exits(self) -> List<SingleExit> {
  var found = List<SingleExit>()
  for id, junction in @mine.junctions {
    crew = junction.crew else continue
    rank = @tree.ranks[junction_node(@mine, id)] else continue
    nearest = @blockage_at(@tree.nodes[@tree.parents[rank]]) else continue
    found.push(SingleExit { work_area: id, crew, nearest })
  }

  found.sort_by(each => each.work_area)
  found
}

data Tally { junctions: Int = 0, people: Int = 0 }

// Returns every choke point: first the tunnels and then the junctions, each in order of id.
pub fn Dependencies.choke_points(self) -> List<ChokePoint> {
  var found = List<ChokePoint>(), behind = List.filled(@tree.nodes.size, Tally {})

  // All that a node dominates have higher ranks, so its tally is complete when its turn comes.
  for rank in reverse 1..@tree.nodes.size {
    (node, dominator) = (@tree.nodes[rank], @tree.parents[rank])
    var tally = copy behind[rank]
    if tally.junctions > 0 and @blockage_at(node) is some(blockage) {
      found.push(ChokePoint { blockage, junctions: tally.junctions, people: tally.people })
    }

    if node <= @mine.junctions.size {
      tally.junctions += 1
      tally.people += @mine.junctions.value_at(node - 1).crew else 0
    }

    behind[dominator].junctions += tally.junctions
    behind[dominator].people += tally.people
  }

  found.sort_by(each => match each.blockage {
    :tunnel(id) => (0, Int(id))
    :junction(id) => (1, Int(id))
  })

  found
}
