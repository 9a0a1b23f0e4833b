// Finds the worst blockage that people could meet as they follow the signs.

import ./blockages { Blockage, Dependencies }
import ./detours { Detours, Turn }
import ./mine { JunctionId, Mine, TunnelId }
import ./routes { Routes, Walk }

// A junction's worst blockage, and what people who start there have to do if they meet it.
pub data Briefing {
  blockage: Blockage,
  // The last junction before the blockage.
  turning_point: JunctionId,
  // There's none if they're caught.
  escape: Escape?,
}

// The quickest walk from a turning point that avoids the blockage.
pub data Escape {
  tunnels: List<TunnelId>,
  refuge: JunctionId,
  // The whole time, which includes the walk to the turning point.
  total_seconds: Int,
}

// The blockages that matter on the signed walk from some junction.
data Outlook {
  // The first with no way on from its turning point.
  first_trap: Turn? = none,
  // The first such one that wouldn't cut off the start as well.
  catching: Turn? = none,
  // Of those with a way on, the first that has the longest delay.
  slowest: Turn? = none,
}

// Takes in a blockage that comes before all of those so far.
fn Outlook.meet_first(edit self, turn: Turn) {
  if turn.delay is none {
    @first_trap = turn
  } else if turn.delay is some(delay) and delay >= (@slowest?.delay else delay) {
    @slowest = turn
  }
}

// What lies ahead of some junctions, and of the others on their walks.
pub type Outlooks { by_junction: Map<JunctionId, Outlook> = Map() }

pub fn Outlooks.of(dependencies: Dependencies, routes: Routes, starts: [JunctionId]) -> Outlooks {
  var outlooks = Outlooks {}
  for each in reverse detours.along_walks(dependencies, routes, starts) {
    outlook = outlooks.before(dependencies, routes, each)
    outlooks.by_junction[each.leg.from] = outlook
  }

  outlooks
}

// Returns the outlook from the beginning of a leg, given the one from its end.
fn Outlooks.before(self, dependencies: Dependencies, routes: Routes, next: Detours) -> Outlook {
  mine = dependencies.mine
  var outlook = @from(mine, next.leg.to)
  if next.junction is some(turn) { outlook.meet_first(turn) }
  outlook.meet_first(next.tunnel)

  // If the first trap would cut off the start, then every way out passes the end of the trap's leg.
  // So a later blockage catches people from here just if it catches those from there.
  outlook.catching = outlook.first_trap
  choke = dependencies.nearest_blockage(next.leg.from)
  if outlook.first_trap is some(trap) and choke == trap.blockage {
    trapped = detours.leg_from(mine, routes, trap.turning_point) else panic("it's on a walk")
    outlook.catching = @from(mine, trapped.to).catching
  }

  outlook
}

fn Outlooks.from(self, mine: Mine, junction: JunctionId) -> Outlook {
  if mine.is_open_refuge(junction) { return Outlook {} }
  @by_junction.get(junction) else panic("the junction is on one of the walks")
}

// Returns the worst blockage of one of the starts, which mustn't be cut off, if any counts.
pub fn Outlooks.worst_blockage(self, mine: Mine, start: JunctionId) -> Turn? {
  outlook = @from(mine, start)
  outlook.catching else outlook.slowest
}

// Returns none if the junction is cut off, or no blockage counts.
pub fn briefing(mine: Mine, routes: Routes, start: JunctionId) -> Briefing? {
  seconds = try routes.seconds(start)
  worst = try Outlooks.of(Dependencies.of(mine), routes, [start]).worst_blockage(mine, start)
  (blockage, turning_point) = (worst.blockage, worst.turning_point)
  walk = walk_around(mine, routes, blockage, turning_point)
    else return Briefing { blockage, turning_point, escape: none }
  walked = seconds - (routes.seconds(turning_point) else panic("it's on a walk"))
  escape = Escape {
    tunnels: walk.tunnels,
    refuge: walk.refuge,
    total_seconds: walked + walk.seconds,
  }

  Briefing { blockage, turning_point, escape }
}

// Returns the quickest walk that avoids a blockage, if there is one. A search keeps times and not
// walks, so this makes a trial of the blockage.
fn walk_around(mine: Mine, routes: Routes, blockage: Blockage, start: JunctionId) -> Walk? {
  var blocked = copy mine, rerouted = copy routes
  affected = close_off(edit blocked, blockage)
  _ = rerouted.repair(blocked, affected)
  rerouted.walk_by_lowest_ids(blocked, start)
}

// Closes the tunnels that a blockage puts out of use, and returns the junctions that this affects.
fn close_off(edit mine: Mine, blockage: Blockage) -> Set<JunctionId> {
  tunnels = match blockage {
    :tunnel(id) => Set.of([id])
    :junction(id) => copy mine.tunnels_at(id)
  }

  var affected = Set<JunctionId>()
  for tunnel in tunnels { mine.set_closed(:tunnel(tunnel), true, edit affected) }
  affected
}
