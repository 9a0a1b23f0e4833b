// Keeps the quickest route to refuge from each junction, and repairs the routes after an edit.
//
// A repair only visits the junctions whose routes the edit touches, and their neighbours. It first
// withdraws each route that can no longer be walked in its time, then runs Dijkstra's algorithm
// outward from the routes that are left, and lastly chooses between routes that tie.

import ./mine { JunctionId, Mine, TunnelId }

// What the sign at a junction shows.
pub type Sign = cut_off | at_refuge | follow(TunnelId)

// The start of a walk to refuge, and the time that all of it takes.
data Route { sign: Sign, seconds: Int }

// A junction that's cut off has no entry.
pub type Routes { by_junction: Map<JunctionId, Route> = Map() }

pub fn Routes.new() -> Routes { Routes {} }

pub fn Routes.sign(self, junction: JunctionId) -> Sign {
  @by_junction.get(junction)?.sign else :cut_off
}

pub fn Routes.seconds(self, junction: JunctionId) -> Int? { @by_junction.get(junction)?.seconds }

// Where the signs lead from some junction.
pub data Walk { tunnels: List<TunnelId>, refuge: JunctionId, seconds: Int }

// Follows the signs from a junction. It returns none if that's cut off.
pub fn Routes.walk(self, mine: Mine, start: JunctionId) -> Walk? {
  seconds = try @seconds(start)
  var at = start, tunnels = List<TunnelId>()
  while @sign(at) is :follow(tunnel) {
    tunnels.push(tunnel)
    at = mine.far_end(at, tunnel)
  }

  Walk { tunnels, refuge: at, seconds }
}

// The junctions that a repair has visited, each with the sign that it had beforehand.
pub type Visited = Map<JunctionId, Sign>

// Brings the routes up to date, given the junctions whose refuge or exits may have changed.
pub fn Routes.repair(edit self, mine: Mine, affected: Set<JunctionId>) -> Visited {
  var visited = Visited()
  for junction in affected { @visit(junction, edit visited) }
  @withdraw_broken(mine, edit visited)
  @spread(mine, edit visited)
  @settle_ties(mine, visited)
  visited
}

// This has to come before any change to a junction's route.
fn Routes.visit(self, junction: JunctionId, edit visited: Visited) {
  if not visited.has(junction) { visited[junction] = @sign(junction) }
}

// Whether a walker who follows a junction's sign can still arrive in the time that its route gives,
// provided that the next junction's route holds too.
fn Routes.holds(self, mine: Mine, junction: JunctionId) -> Bool {
  route = @by_junction.get(junction) else return true
  match route.sign {
    :cut_off => false
    :at_refuge => mine.is_open_refuge(junction) and route.seconds == 0
    :follow(tunnel) =>
      @seconds_by(mine, junction, tunnel) is some(seconds) and seconds <= route.seconds
  }
}

// Returns the time to refuge for a walker who takes this tunnel, and then follows the signs.
fn Routes.seconds_by(self, mine: Mine, junction: JunctionId, tunnel: TunnelId) -> Int? {
  exit = try mine.exit(junction, tunnel)
  exit.seconds + try @seconds(exit.to)
}

// Withdraws the routes that the edit broke, and all those that lead into one of them.
fn Routes.withdraw_broken(edit self, mine: Mine, edit visited: Visited) {
  var broken = List<JunctionId>()
  for junction, _ in visited {
    if not @holds(mine, junction) { broken.push(junction) }
  }

  while broken.pop() is some(junction) {
    @visit(junction, edit visited)
    if @by_junction.swap_remove(junction) is none { continue }
    for tunnel in mine.tunnels_at(junction) {
      neighbour = mine.far_end(junction, tunnel)
      if @sign(neighbour) == :follow(tunnel) { broken.push(neighbour) }
    }
  }
}

// A junction whose route has become quicker, so that its neighbours' may be improved.
data Improved { junction: JunctionId, seconds: Int }

fn is_nearer(a: Improved, b: Improved) -> Bool { a.seconds < b.seconds }

// Gives each visited junction the best route that it's offered, and passes every gain on.
fn Routes.spread(edit self, mine: Mine, edit visited: Visited) {
  var queue = Heap<Improved>()
  for junction, _ in visited {
    route = @best_route(mine, junction) else continue
    if @is_gain(junction, route) { @improve(junction, route, edit queue) }
  }

  while queue.pop(is_nearer) is some(next) {
    // A junction that improved again while it waited has been handled already.
    if @seconds(next.junction) != next.seconds { continue }
    for tunnel in mine.tunnels_at(next.junction) {
      neighbour = mine.far_end(next.junction, tunnel)
      seconds = @seconds_by(mine, neighbour, tunnel) else continue
      route = Route { sign: :follow(tunnel), seconds }
      if not @is_gain(neighbour, route) { continue }
      @visit(neighbour, edit visited)
      @improve(neighbour, route, edit queue)
    }
  }
}

fn Routes.is_gain(self, junction: JunctionId, route: Route) -> Bool {
  if @seconds(junction) is some(seconds) { route.seconds < seconds } else { true }
}

fn Routes.improve(edit self, junction: JunctionId, route: Route, edit queue: Heap<Improved>) {
  @by_junction[junction] = route
  queue.push(Improved { junction, seconds: route.seconds }, is_nearer)
}

// Puts back each earlier sign that's still right, so that nobody is sent to change it. The others
// are chosen afresh, so that they don't depend on the order in which the repair came to them.
fn Routes.settle_ties(edit self, mine: Mine, visited: Visited) {
  for junction, earlier in visited {
    if @adopt(mine, junction, earlier) { continue }
    if @best_route(mine, junction) is some(route) { @set_sign(junction, route.sign) }
  }
}

// Gives a junction this sign if it's a right one, and returns whether it was.
pub fn Routes.adopt(edit self, mine: Mine, junction: JunctionId, sign: Sign) -> Bool {
  if not @is_right(mine, junction, sign) { return false }
  @set_sign(junction, sign)
  true
}

// Whether a junction may show this sign: it's true, and points along a quickest route.
fn Routes.is_right(self, mine: Mine, junction: JunctionId, sign: Sign) -> Bool {
  match sign {
    :cut_off => @seconds(junction) is none
    :at_refuge => mine.is_open_refuge(junction)
    :follow(tunnel) =>
      @seconds_by(mine, junction, tunnel) is some(seconds) and @seconds(junction) == seconds
  }
}

fn Routes.set_sign(edit self, junction: JunctionId, sign: Sign) {
  if edit @by_junction.get(junction) is some(route) { route.sign = sign }
}

// Returns the quickest route from a junction, going by its neighbours' routes as they are now. A
// tie goes to the tunnel with the lowest id.
fn Routes.best_route(self, mine: Mine, junction: JunctionId) -> Route? {
  if mine.is_open_refuge(junction) { return Route { sign: :at_refuge, seconds: 0 } }

  var best: (Int, TunnelId)? = none
  for tunnel in mine.tunnels_at(junction) {
    seconds = @seconds_by(mine, junction, tunnel) else continue
    if best is some(earlier) and earlier <= (seconds, tunnel) { continue }
    best = (seconds, tunnel)
  }

  (seconds, tunnel) = try best
  Route { sign: :follow(tunnel), seconds }
}
