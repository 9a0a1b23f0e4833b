// Short ways to write a mine in a test, and the answers that are expected of it.

import ./blockages { Blockage }
import ./change { Change }
import ./mine { Junction, JunctionId, Mine, Tunnel, TunnelId }
import ./refuge { Plan }
import ./routes { Routes, Visited, Walk }
import ./split { Split }
import ./turning { Briefing, Escape }

pub fn j(id: Int) -> JunctionId { JunctionId(id) }
pub fn t(id: Int) -> TunnelId { TunnelId(id) }

pub fn junction(id: Int) -> Junction { Junction { id: j(id) } }

pub fn chamber(id: Int, capacity: Int) -> Junction {
  Junction { id: j(id), refuge_capacity: capacity }
}

pub fn tunnel(id: Int, from: Int, to: Int, forward_seconds: Int?, back_seconds: Int?) -> Tunnel {
  Tunnel { id: t(id), from: j(from), to: j(to), forward_seconds, back_seconds }
}

pub fn work_area(id: Int, crew: Int) -> Junction { Junction { id: j(id), crew } }

pub fn limited_area(id: Int, crew: Int?, air_limit: Int) -> Junction {
  Junction { id: j(id), crew, air_limit }
}

pub fn split_at(tunnel: Int, percent: Int, new_junction: Int = 7, new_tunnel: Int = 70) -> Split {
  Split { tunnel: t(tunnel), new_junction: j(new_junction), new_tunnel: t(new_tunnel), percent }
}

pub fn walk(tunnels: [Int], refuge: Int, seconds: Int) -> Walk {
  Walk { tunnels: tunnels.map(id => t(id)), refuge: j(refuge), seconds }
}

pub fn turns_back(
  blockage: Blockage,
  at: Int,
  by: [Int],
  refuge: Int,
  total_seconds: Int,
) -> Briefing {
  escape = Escape { tunnels: by.map(id => t(id)), refuge: j(refuge), total_seconds }
  Briefing { blockage, turning_point: j(at), escape }
}

// The two parts of a plan, for the tests of the modules beneath it.
pub data RoutedMine { mine: Mine = Mine.new(), routes: Routes = Routes.new() }

pub fn RoutedMine.of(drawing: Change) -> RoutedMine {
  var loaded = RoutedMine {}
  _ = loaded.apply(drawing)
  loaded
}

// Makes an edit, and returns the junctions that the repair visited.
pub fn RoutedMine.apply(edit self, change: Change) -> Visited {
  affected = change.apply_to(edit @mine)
  @routes.repair(@mine, affected)
}

// Crews of 4 at junction 4 and of 3 at junction 6. Every sign but junction 5's leads to refuge 1.
//
//   (1) --12-- 2 --23-- 3 --35-- (5)
//              |        |
//              26       34
//              |        |
//              6        4
pub fn example_mine() -> Plan {
  var plan = Plan.new()
  _ = plan.apply(Change {
    junctions: [
      chamber(1, 20),
      junction(2),
      junction(3),
      work_area(4, 4),
      chamber(5, 20),
      work_area(6, 3),
    ],
    tunnels: [
      tunnel(12, 1, 2, 100, 100),
      tunnel(23, 2, 3, 100, 100),
      tunnel(26, 2, 6, 60, 60),
      tunnel(34, 3, 4, 50, 50),
      tunnel(35, 3, 5, 400, 300),
    ],
  })

  plan
}
