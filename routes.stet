// Keeps the quickest route to refuge from each junction, and repairs the routes after an edit.
//
// A repair only visits the junctions whose routes the edit touches, and their neighbours. It first
// withdraws each route that can no longer be walked in its time, and then runs Dijkstra's algorithm
// outward from the routes that are left.

import ./mine { JunctionId, Mine, TunnelId }

// What the sign at a junction shows. Every sign begins as `cut_off`.
pub type Sign = cut_off | at_refuge | follow(TunnelId)

// The start of a walk to refuge, and the time that all of it takes.
data Route { sign: Sign, seconds: Int }

// A junction that's cut off has no entry.
pub type Routes { by_junction: Map<JunctionId, Route> = Map() }

pub fn Routes.new() -> Routes { Routes {} }

pub fn Routes.sign(self, junction: JunctionId) -> Sign {
  @by_junction.get(junction)?.sign else :cut_off
}

pub fn Routes.seconds(self, junction: JunctionId) -> Int? { @by_junction.get(junction)?.seconds }

// Brings the routes up to date, given the junctions whose refuge or exits may have changed.
pub fn Routes.repair(edit self, mine: Mine, affected: Set<JunctionId>) {
  var visited = copy affected
  @withdraw_broken(mine, edit visited)
  @spread(mine, visited)
}

// Whether a walker who follows a junction's sign can still arrive in the time that its route gives,
// provided that the next junction's route holds too.
fn Routes.holds(self, mine: Mine, junction: JunctionId) -> Bool {
  route = @by_junction.get(junction) else return true
  match route.sign {
    :cut_off => false
    :at_refuge => mine.is_open_refuge(junction) and route.seconds == 0
    :follow(tunnel) =>
      @seconds_by(mine, junction, tunnel) is some(seconds) and seconds <= route.seconds
  }
}

// Returns the time to refuge for a walker who takes this tunnel, and then follows the signs.
fn Routes.seconds_by(self, mine: Mine, junction: JunctionId, tunnel: TunnelId) -> Int? {
  exit = try mine.exit(junction, tunnel)
  exit.seconds + try @seconds(exit.to)
}

// Withdraws the routes that the edit broke, and all those that lead into one of them.
fn Routes.withdraw_broken(edit self, mine: Mine, edit visited: Set<JunctionId>) {
  var broken = List<JunctionId>()
  for junction in visited {
    if not @holds(mine, junction) { broken.push(junction) }
  }

  while broken.pop() is some(junction) {
    if @by_junction.swap_remove(junction) is none { continue }
    visited.add(junction)
    for tunnel in mine.tunnels_at(junction) {
      neighbour = mine.far_end(junction, tunnel)
      if @sign(neighbour) == :follow(tunnel) { broken.push(neighbour) }
    }
  }
}

// A junction whose route has become quicker, so that its neighbours' may be improved.
data Improved { junction: JunctionId, seconds: Int }

fn is_nearer(a: Improved, b: Improved) -> Bool { a.seconds < b.seconds }

// Gives each visited junction the best route that it's offered, and passes every gain on.
fn Routes.spread(edit self, mine: Mine, visited: Set<JunctionId>) {
  var queue = Heap<Improved>()
  for junction in visited {
    if @best_route(mine, junction) is some(route) { @offer(junction, route, edit queue) }
  }

  while queue.pop(is_nearer) is some(next) {
    // A junction that improved again while it waited has been handled already.
    if @seconds(next.junction) != next.seconds { continue }
    for tunnel in mine.tunnels_at(next.junction) {
      neighbour = mine.far_end(next.junction, tunnel)
      seconds = @seconds_by(mine, neighbour, tunnel) else continue
      @offer(neighbour, Route { sign: :follow(tunnel), seconds }, edit queue)
    }
  }
}

// Takes a route if it's quicker than the one that the junction has.
fn Routes.offer(edit self, junction: JunctionId, route: Route, edit queue: Heap<Improved>) {
  if @seconds(junction) is some(seconds) and seconds <= route.seconds { return }
  @by_junction[junction] = route
  queue.push(Improved { junction, seconds: route.seconds }, is_nearer)
}

// Returns the quickest route from a junction, going by its neighbours' routes as they are now.
fn Routes.best_route(self, mine: Mine, junction: JunctionId) -> Route? {
  if mine.is_open_refuge(junction) { return Route { sign: :at_refuge, seconds: 0 } }

  var best: Route? = none
  for tunnel in mine.tunnels_at(junction) {
    seconds = @seconds_by(mine, junction, tunnel) else continue
    if best is some(route) and route.seconds <= seconds { continue }
    best = Route { sign: :follow(tunnel), seconds }
  }

  best
}
