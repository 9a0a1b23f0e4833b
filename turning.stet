// Finds the worst blockage that people could meet as they follow the signs.

import ./blockages { Blockage, Dependencies }
import ./detours { Detours, Turn }
import ./mine { JunctionId, Mine, TunnelId }
import ./routes { Routes }

// A junction's worst blockage, and what people who start there have to do if they meet it.
pub data Briefing {
  blockage: Blockage,
  // The last junction before the blockage.
  turning_point: JunctionId,
  // There's none if they're caught.
  escape: Escape?,
}

// The quickest walk from a turning point that avoids the blockage.
pub data Escape {
  tunnels: List<TunnelId>,
  refuge: JunctionId,
  // The whole time, which includes the walk to the turning point.
  total_seconds: Int,
}

// The blockages that matter on the signed walk from some junction.
data Outlook {
  // The first with no way on from its turning point.
  first_trap: Turn? = none,
  // The first such one that wouldn't cut off the start as well.
  catching: Turn? = none,
  // Of those with a way on, the first that has the longest delay.
  slowest: Turn? = none,
}

// Takes in a blockage that comes before all of those so far.
fn Outlook.meet_first(edit self, turn: Turn) {
  if turn.delay is none {
    @first_trap = turn
  } else if turn.delay is some(delay) and delay >= (@slowest?.delay else delay) {
    @slowest = turn
  }
}

// Returns the worst blockage of these junctions, and of the others on their walks. One that has
// none is left out.
pub fn worst_blockages(
  dependencies: Dependencies,
  routes: Routes,
  starts: [JunctionId],
) -> Map<JunctionId, Turn> {
  mine = dependencies.mine
  var outlooks = Map<JunctionId, Outlook>(), worst = Map<JunctionId, Turn>()
  for Detours { leg, tunnel, junction } in reverse detours.along_walks(
    dependencies, routes, starts,
  ) {
    var outlook = copy outlook_from(mine, outlooks, leg.to)
    if junction is some(turn) { outlook.meet_first(turn) }
    outlook.meet_first(tunnel)

    // If the first trap would cut off the start, then every way out passes the end of the trap's
    // leg. So a later blockage catches people from here just if it catches those from there.
    outlook.catching = outlook.first_trap
    if outlook.first_trap is some(trap)
        and trap.blockage == dependencies.nearest_blockage(leg.from) {
      trapped = detours.leg_from(mine, routes, trap.turning_point) else panic("it's on a walk")
      outlook.catching = outlook_from(mine, outlooks, trapped.to).catching
    }

    outlooks[leg.from] = outlook
    if (outlook.catching else outlook.slowest) is some(turn) { worst[leg.from] = turn }
  }

  worst
}

fn outlook_from(mine: Mine, outlooks: Map<JunctionId, Outlook>, junction: JunctionId) -> Outlook {
  if mine.is_open_refuge(junction) { return Outlook {} }
  outlooks.get(junction) else panic("the junctions that are nearer to refuge come first")
}

// Returns none if the junction is cut off, or no blockage counts.
pub fn briefing(mine: Mine, routes: Routes, start: JunctionId) -> Briefing? {
  worst = worst_blockages(Dependencies.of(mine), routes, [start])
  Turn { blockage, turning_point, delay } = try worst.get(start)
  if delay is none { return Briefing { blockage, turning_point, escape: none } }

  // A search keeps times and not walks, so the walk comes from a trial of this one blockage.
  var blocked = copy mine, rerouted = copy routes
  affected = close_off(edit blocked, blockage)
  _ = rerouted.repair(blocked, affected)
  walk = rerouted.walk_by_lowest_ids(blocked, turning_point) else panic("there's a way on")
  total_seconds = (try routes.seconds(start)) + try delay
  Briefing {
    blockage,
    turning_point,
    escape: Escape { tunnels: walk.tunnels, refuge: walk.refuge, total_seconds },
  }
}

// Closes the tunnels that a blockage puts out of use, and returns the junctions that this affects.
fn close_off(edit mine: Mine, blockage: Blockage) -> Set<JunctionId> {
  tunnels = match blockage {
    :tunnel(id) => Set.of([id])
    :junction(id) => copy mine.tunnels_at(id)
  }

  var affected = Set<JunctionId>()
  for tunnel in tunnels { mine.set_closed(:tunnel(tunnel), true, edit affected) }
  affected
}
