// Finds the worst blockage that people could meet as they follow the signs.

part proofs/turning

import ./blockages { Blockage, Dependencies, escape_time }
import ./detours { Budget, Detours, Leg, Turn }
import ./escapes { can_escape, more_time_is_enough }
import ./mine { Closure, JunctionId, Mine, TunnelId, differs_only_at }
import ./routes { Routes, Walk }

// A junction's worst blockage, and what people who start there have to do if they meet it.
pub data Briefing {
  blockage: Blockage,
  // The last junction before the blockage.
  turning_point: JunctionId,
  // There's none if they're caught.
  escape: Escape?,
}

// The quickest walk from a turning point that avoids the blockage.
pub data Escape {
  tunnels: List<TunnelId>,
  refuge: JunctionId,
  // The whole time, which includes the walk to the turning point.
  total_seconds: Int,
}

// People who follow the signs from the start come to the turning point, and the blockage is the
// next tunnel, or the next junction if that isn't their refuge.
pub spec fn meets(
  mine: Mine,
  routes: Routes,
  start: JunctionId,
  blockage: Blockage,
  turning_point: JunctionId,
) -> Bool {
  claim if result { routes.seconds(turning_point) is not none }
  decreases routes.seconds(start) else 0

  :follow(tunnel) = routes.sign(start) else return false
  exit = mine.exit(start, tunnel) else return false
  is_next = blockage == :tunnel(tunnel)
    or (blockage == :junction(exit.to) and not mine.is_open_refuge(exit.to))
  is_nearer = (routes.seconds(exit.to) else 0) < (routes.seconds(start) else 0)
  (start == turning_point and is_next)
    or (is_nearer and meets(mine, routes, exit.to, blockage, turning_point))
}

// Whichever one blockage people meet on their way from the start, they can get round it to an open
// refuge, and lose no more than this much time.
pub spec fn loses_at_most(mine: Mine, routes: Routes, start: JunctionId, delay: Int) -> Bool {
  opaque
  every blockage: Blockage {
    every point: JunctionId {
      if meets(mine, routes, start, blockage, point) {
        routes.seconds(point) is some(seconds)
          and can_escape(mine, blockage, point, seconds + delay)
      }
    }
  }
}

// The blockage is on the signed walk. The escape is a real walk from the turning point that avoids
// it, with none quicker, and people are only caught if there's no such walk.
pub spec fn Briefing.is_true(self, mine: Mine, routes: Routes, start: JunctionId) -> Bool {
  signed = routes.seconds(start) else return false
  rest = routes.seconds(@turning_point) else return false
  walked = signed - rest
  meets(mine, routes, start, @blockage, @turning_point)
    and (if @escape is some(escape) {
      escape_time(mine, @blockage, @turning_point, escape.tunnels) == escape.total_seconds - walked
        and mine.arrival(@turning_point, escape.tunnels)?.at == escape.refuge
    } else {
      true
    })
    and every other: List<TunnelId> {
      if escape_time(mine, @blockage, @turning_point, other) is some(seconds) {
        @escape is some(escape) and escape.total_seconds <= walked + seconds
      }
    }
}

// The blockages that matter on the signed walk from some junction.
data Outlook {
  // The first with no way on from its turning point.
  first_trap: Turn? = none,
  // The first such one that wouldn't cut off the start as well.
  catching: Turn? = none,
  // Of those with a way on, the first that has the longest delay.
  slowest: Turn? = none,
}

// Takes in a blockage that comes before all of those so far.
fn Outlook.meet_first(edit self, turn: Turn) {
  if turn.delay is none {
    @first_trap = turn
  } else if turn.delay is some(delay) and delay >= (@slowest?.delay else delay) {
    @slowest = turn
  }
}

// What lies ahead of some junctions, and of the others on their walks.
pub type Outlooks { by_junction: Map<JunctionId, Outlook> = Map() }

pub spec fn Outlooks.are_true(self, dependencies: Dependencies, routes: Routes) -> Bool {
  every start, outlook in @by_junction { outlook.is_true(dependencies, routes, start) }
}

pub fn Outlooks.of(dependencies: Dependencies, routes: Routes, starts: [JunctionId]) -> Outlooks {
  proved require dependencies.is_sound() and routes.fit(dependencies.mine)
  claim result.are_true(dependencies, routes)

  budget = Budget.of(dependencies.mine)
  var outlooks = Outlooks {}
  for each in reverse detours.along_walks(dependencies, routes, starts, budget) {
    invariant outlooks.are_true(dependencies, routes)

    outlook = outlooks.before(dependencies, routes, each)
    outlooks.by_junction[each.leg.from] = outlook
  }

  outlooks
}

// Returns the outlook from the beginning of a leg, given the one from its end.
fn Outlooks.before(self, dependencies: Dependencies, routes: Routes, next: Detours) -> Outlook {
  proved require dependencies.is_sound() and routes.fit(dependencies.mine)
  proved require @are_true(dependencies, routes) and next.are_true(dependencies.mine, routes)
  claim result.is_true(dependencies, routes, next.leg.from)

  mine = dependencies.mine
  var outlook = @from(dependencies, proof_only(routes), next.leg.to)
  spec later = outlook
  if next.junction is some(turn) { outlook.meet_first(turn) }
  outlook.meet_first(next.tunnel)
  proof leg_is_taken_in(mine, routes, later, next, outlook)

  // If the first trap would cut off the start, then every way out passes the end of the trap's leg.
  // So a later blockage catches people from here just if it catches those from there.
  outlook.catching = outlook.first_trap
  choke = dependencies.nearest_blockage(next.leg.from)
  if outlook.first_trap is some(trap) and choke == trap.blockage {
    trapped = detours.leg_from(mine, routes, trap.turning_point) else panic("it's on a walk")
    outlook.catching = @from(dependencies, proof_only(routes), trapped.to).catching
    prove if outlook.catching is some(turn) { is_met(mine, routes, next.leg.from, turn) } by {
      if outlook.catching is some(turn) {
        meets_later(mine, routes, next.leg.from, trap.blockage, trapped, turn)
      }
    }
  }

  outlook
}

fn Outlooks.from(
  self,
  dependencies: Dependencies,
  routes: ProofOnly<Routes>,
  junction: JunctionId,
) -> Outlook {
  proved require @are_true(dependencies, routes) and routes.fit(dependencies.mine)
  claim result.is_true(dependencies, routes, junction)

  proof nothing_is_met_at_refuge(dependencies.mine, routes, junction)
  if dependencies.mine.is_open_refuge(junction) { return Outlook {} }
  @by_junction.get(junction) else panic("the junction is on one of the walks")
}

// Returns the worst blockage of one of the starts, which mustn't be cut off, if any counts.
pub fn Outlooks.worst_blockage(
  self,
  dependencies: Dependencies,
  routes: ProofOnly<Routes>,
  start: JunctionId,
) -> Turn? {
  spec mine = dependencies.mine
  proved require @are_true(dependencies, routes) and routes.fit(mine)
  claim if result is some(turn) {
    meets(mine, routes, start, turn.blockage, turn.turning_point) and turn.is_true(mine, routes)
  }

  // If no blockage cuts off the start, then this one catches people or no other delays them more.
  claim dependencies.has_blockable_parent(start) or match result {
    none => loses_at_most(mine, routes, start, 0)
    some(turn) => if turn.delay is some(delay) {
      loses_at_most(mine, routes, start, max(delay, 0))
    } else {
      true
    }
  }

  outlook = @from(dependencies, routes, start)
  outlook.catching else outlook.slowest
}

// Returns none if the junction is cut off, or no blockage counts.
pub fn briefing(mine: Mine, routes: Routes, start: JunctionId) -> Briefing? {
  proved require mine.is_whole() and routes.fit(mine)
  claim if result is some(found) { found.is_true(mine, routes, start) }

  seconds = try routes.seconds(start)
  dependencies = Dependencies.of(mine)
  outlooks = Outlooks.of(dependencies, routes, [start])
  worst = try outlooks.worst_blockage(dependencies, proof_only(routes), start)
  (blockage, turning_point) = (worst.blockage, worst.turning_point)
  walk = walk_around(mine, routes, blockage, turning_point)
    else return Briefing { blockage, turning_point, escape: none }
  walked = seconds - (routes.seconds(turning_point) else panic("it's on a walk"))
  escape = Escape {
    tunnels: walk.tunnels,
    refuge: walk.refuge,
    total_seconds: walked + walk.seconds,
  }

  Briefing { blockage, turning_point, escape }
}

// Returns the quickest walk that avoids a blockage, if there is one. A search keeps times and not
// walks, so this makes a trial of the blockage.
fn walk_around(mine: Mine, routes: Routes, blockage: Blockage, start: JunctionId) -> Walk? {
  proved require routes.fit(mine)
  claim if result is some(walk) {
    escape_time(mine, blockage, start, walk.tunnels) == walk.seconds
      and mine.arrival(start, walk.tunnels)?.at == walk.refuge
  }

  claim every other: List<TunnelId> {
    if escape_time(mine, blockage, start, other) is some(seconds) {
      result is some(walk) and walk.seconds <= seconds
    }
  }

  var blocked = copy mine, rerouted = copy routes
  affected = close_off(edit blocked, blockage)
  _ = rerouted.repair(blocked, affected)
  prove every tunnels: List<TunnelId> {
    blocked.arrival(start, tunnels)
      == if blockage.spares(mine, tunnels) { mine.arrival(start, tunnels) } else { none }
  } by {
    only_shut_walks_are_lost(mine, blocked, blockage, start, tunnels)
  }

  rerouted.walk(blocked, start, :lowest_id)
}

// Closes the tunnels that a blockage puts out of use, and returns the junctions that this affects.
fn close_off(edit mine: Mine, blockage: Blockage) -> Set<JunctionId> {
  claim differs_only_at(old mine, mine, result) and is_closed_off(old mine, mine, blockage)

  tunnels = match blockage {
    :tunnel(id) => Set.of([id])
    :junction(id) => copy mine.tunnels_at(id)
  }

  var affected = Set<JunctionId>()
  for tunnel in tunnels {
    invariant differs_only_at(old mine, mine, affected)
    invariant every closure: Closure {
      is_done = closure is :tunnel(id) and tunnels.has(id) and not _rest.has(id)
      mine.closures.has(closure) == ((old mine).closures.has(closure) or is_done)
    }

    mine.set_closed(:tunnel(tunnel), true, edit affected)
  }

  affected
}
