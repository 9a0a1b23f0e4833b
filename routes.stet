// Keeps the quickest route to refuge from each junction, and repairs the routes after an edit.
//
// A repair only visits the junctions whose routes the edit touches, and their neighbours. It first
// withdraws each route that can no longer be walked in its time, then runs Dijkstra's algorithm
// outward from the routes that are left, and lastly chooses between routes that tie.

part proofs/routes

import ./mine { JunctionId, Mine, TunnelId, max_entries }
import ./split { Split }

// What the sign at a junction shows.
pub type Sign = cut_off | at_refuge | follow(TunnelId)

// The start of a walk to refuge, and the time that all of it takes.
data Route { sign: Sign, seconds: Int } where seconds >= 0

// A junction that's cut off has no entry.
pub type Routes { by_junction: Map<JunctionId, Route> = Map() }

pub fn Routes.new() -> Routes { Routes {} }

pub fn Routes.sign(self, junction: JunctionId) -> Sign {
  @by_junction.get(junction)?.sign else :cut_off
}

pub fn Routes.seconds(self, junction: JunctionId) -> Int? { @by_junction.get(junction)?.seconds }

// The routes are right for this mine. It only compares each junction with its neighbours, and
// proofs/routes.stet shows what follows for whole walks.
pub spec fn Routes.fit(self, mine: Mine) -> Bool {
  every junction: JunctionId { @is_backed(mine, junction) and @is_unbeaten(mine, junction) }
}

// The junction's route, if it has one, promises no more than the next junction's can deliver.
pub spec fn Routes.is_backed(self, mine: Mine, junction: JunctionId) -> Bool {
  route = @by_junction.get(junction) else return true
  match route.sign {
    :cut_off => false
    :at_refuge => mine.is_open_refuge(junction) and route.seconds == 0
    :follow(tunnel) => mine.exit(junction, tunnel) is some(exit)
      and @seconds(exit.to) is some(rest)
      and exit.seconds + rest <= route.seconds
  }
}

// Nothing at the junction offers a quicker route than the one that it has.
pub spec fn Routes.is_unbeaten(self, mine: Mine, junction: JunctionId) -> Bool {
  @knows_refuge(mine, junction)
    and every tunnel: TunnelId { @gains_nothing_by(mine, junction, tunnel) }
}

pub spec fn Routes.knows_refuge(self, mine: Mine, junction: JunctionId) -> Bool {
  not mine.is_open_refuge(junction) or @seconds(junction) == 0
}

// Leaving the junction by this tunnel would be no quicker than the route that it has.
pub spec fn Routes.gains_nothing_by(
  self,
  mine: Mine,
  junction: JunctionId,
  tunnel: TunnelId,
) -> Bool {
  exit = mine.exit(junction, tunnel) else return true
  rest = @seconds(exit.to) else return true
  @seconds(junction) is some(seconds) and seconds <= exit.seconds + rest
}

// Where the signs lead from some junction.
pub data Walk { tunnels: List<TunnelId>, refuge: JunctionId, seconds: Int }

// Each of these tunnels is the one on the sign that a walker from `start` has just come to.
pub spec fn Routes.point_along(self, mine: Mine, start: JunctionId, tunnels: [TunnelId]) -> Bool {
  last = tunnels.last() else return true
  earlier = tunnels[..tunnels.size - 1]
  @point_along(mine, start, earlier)
    and mine.arrival(start, earlier) is some(end)
    and @sign(end.at) == :follow(last)
}

// Where someone who follows the signs from a junction stops. Each sign that fits the mine brings
// them nearer, so the test of that is only there to show that the recursion ends.
pub spec fn Routes.end_of_walk(self, mine: Mine, start: JunctionId) -> JunctionId {
  decreases @seconds(start) else 0

  :follow(tunnel) = @sign(start) else return start
  exit = mine.exit(start, tunnel) else return start
  is_nearer = (@seconds(exit.to) else 0) < (@seconds(start) else 0)
  if is_nearer { @end_of_walk(mine, exit.to) } else { start }
}

// Which way a walk goes where ways tie. A sign that has stayed may not show the lowest id.
pub type Ties = as_signed | lowest_id

// Returns a quickest walk from a junction, or none if that's cut off.
pub fn Routes.walk(self, mine: Mine, start: JunctionId, ties: Ties) -> Walk? {
  proved require @fit(mine)
  claim terminates
  claim never panics
  claim result?.seconds == @seconds(start)
  claim if result is some(walk) and ties is :as_signed {
    @point_along(mine, start, walk.tunnels) and walk.refuge == @end_of_walk(mine, start)
  }

  claim if result is some(walk) {
    mine.is_open_refuge(walk.refuge)
      and mine.arrival(start, walk.tunnels) is some(end)
      and end.at == walk.refuge
      and end.seconds == walk.seconds
  }

  claim every other: List<TunnelId> {
    if mine.arrival(start, other) is some(end) and mine.is_open_refuge(end.at) {
      result is some(walk) and walk.seconds <= end.seconds
    }
  } by {
    no_walk_is_quicker(self, mine, start, other)
  }

  seconds = try @seconds(start)
  var at = start, tunnels = List<TunnelId>()
  while @next_tunnel(mine, at, ties) is some(tunnel) {
    invariant mine.arrival(start, tunnels) is some(end)
      and end.at == at
      and @seconds(at) == seconds - end.seconds
    invariant if ties is :as_signed {
      @point_along(mine, start, tunnels) and @end_of_walk(mine, at) == @end_of_walk(mine, start)
    }

    decreases @seconds(at) else 0

    tunnels.push(tunnel)
    at = mine.far_end(at, tunnel)
  }

  Walk { tunnels, refuge: at, seconds }
}

// Returns the tunnel by which a quickest walk leaves a junction, if it does.
fn Routes.next_tunnel(self, mine: Mine, junction: JunctionId, ties: Ties) -> TunnelId? {
  proved require @fit(mine)
  claim (result is not none) == (@sign(junction) is :follow(_))
  claim if result is some(tunnel) {
    @may_show(mine, junction, :follow(tunnel))
      and (ties is :lowest_id or @sign(junction) == :follow(tunnel))
  }

  :follow(signed) = @sign(junction) else return none
  prove @is_backed(mine, junction) and @gains_nothing_by(mine, junction, signed)
  if ties is :as_signed { return signed }

  // This doesn't use `best_route`, whose sums could overflow, since a walk mustn't panic.
  seconds = try @seconds(junction)
  var lowest = signed
  for tunnel in mine.tunnels_at(junction) {
    invariant @may_show(mine, junction, :follow(lowest))

    exit = mine.exit(junction, tunnel) else continue
    if tunnel < lowest and @seconds(exit.to) == seconds - exit.seconds { lowest = tunnel }
  }

  lowest
}

// The junctions that a repair has visited, each with the sign that it had beforehand.
pub type Visited = Map<JunctionId, Sign>

// Returns the sign that a junction had before the repair.
pub spec fn Routes.earlier_sign(self, visited: Visited, junction: JunctionId) -> Sign {
  visited.get(junction) else @sign(junction)
}

spec fn Routes.remembers(self, visited: Visited, was: Routes, was_visited: Visited) -> Bool {
  every junction: JunctionId {
    @earlier_sign(visited, junction) == was.earlier_sign(was_visited, junction)
  }
}

// Whether a junction may show this sign: it's true, and points along a quickest route.
pub spec fn Routes.may_show(self, mine: Mine, junction: JunctionId, sign: Sign) -> Bool {
  match sign {
    :cut_off => @seconds(junction) is none
    :at_refuge => mine.is_open_refuge(junction)
    :follow(tunnel) => mine.exit(junction, tunnel) is some(exit)
      and @seconds(exit.to) is some(rest)
      and @seconds(junction) is some(seconds)
      and seconds == exit.seconds + rest
  }
}

// Of the tunnels that the junction's sign could point into, it has the one with the lowest id.
pub spec fn Routes.has_lowest_id(self, mine: Mine, junction: JunctionId) -> Bool {
  every other: TunnelId {
    if @may_show(mine, junction, :follow(other)) {
      @sign(junction) is :follow(tunnel) and tunnel <= other
    }
  }
}

// The junction's sign points into a tunnel that leads to one of these junctions.
pub spec fn Routes.leads_into(self, mine: Mine, junction: JunctionId, visited: Visited) -> Bool {
  @sign(junction) is :follow(tunnel)
    and mine.tunnels.get(tunnel) is some(drawn)
    and visited.has(if junction == drawn.from { drawn.to } else { drawn.from })
}

pub spec fn Routes.is_quicker_than(self, was: Routes, junction: JunctionId) -> Bool {
  @seconds(junction) is some(seconds)
    and (if was.seconds(junction) is some(earlier) { seconds < earlier } else { true })
}

// Brings the routes up to date, given the junctions whose refuge or exits may have changed.
pub fn Routes.repair(edit self, mine: Mine, affected: Set<JunctionId>) -> Visited {
  proved require every junction: JunctionId {
    affected.has(junction) or (@is_backed(mine, junction) and @is_unbeaten(mine, junction))
  }

  claim @fit(mine)
  claim every junction in affected { result.has(junction) }
  claim every junction: JunctionId { @earlier_sign(result, junction) == (old self).sign(junction) }
  claim every junction, earlier in result {
    @sign(junction) == earlier or not @may_show(mine, junction, earlier)
  }

  claim every junction, earlier in result {
    @sign(junction) == earlier or @has_lowest_id(mine, junction)
  }

  // It stays near the edit, and only goes on to junctions whose walk passes through one that it has
  // visited, or becomes quicker.
  claim every junction, _ in result {
    affected.has(junction)
      or (old self).leads_into(mine, junction, result)
      or @is_quicker_than(old self, junction)
  }

  var visited = Visited()
  for junction in affected { @visit(junction, edit visited) }

  // These two steps keep the proof quick.
  prove every junction: JunctionId { visited.has(junction) == affected.has(junction) }
  prove every junction: JunctionId { @earlier_sign(visited, junction) == @sign(junction) }
  @withdraw_broken(mine, edit visited)
  @spread(mine, edit visited)
  @settle_ties(mine, visited)
  visited
}

// These routes are the earlier ones, except that a sign into the split tunnel from its `to` end
// shows the new id, and the new junction has the best route that its neighbours offer.
pub spec fn Routes.have_taken(
  self,
  earlier: Routes,
  mine: Mine,
  split: Split,
  to_end: JunctionId,
) -> Bool {
  every junction: JunctionId {
    if junction != split.new_junction {
      was = earlier.sign(junction)
      is_renamed = junction == to_end and was == :follow(split.tunnel)
      @seconds(junction) == earlier.seconds(junction)
        and @sign(junction) == if is_renamed { :follow(split.new_tunnel) } else { was }
    }
  }
    and @is_backed(mine, split.new_junction)
    and @is_unbeaten(mine, split.new_junction)
    and @has_lowest_id(mine, split.new_junction)
}

// Brings the routes up to date after the split of a tunnel that ended at `to_end`. Every walk takes
// as long as it did, so there's nothing to repair, and a repair might turn a sign where ways tie.
pub fn Routes.split(edit self, mine: Mine, split: Split, to_end: JunctionId) -> Visited {
  proved require to_end != split.new_junction and @seconds(split.new_junction) is none
  proved require every id: TunnelId { mine.exit(split.new_junction, id)?.to != split.new_junction }
  claim @have_taken(old self, mine, split, to_end)
  claim every junction: JunctionId {
    result.has(junction) == (junction == to_end or junction == split.new_junction)
      and @earlier_sign(result, junction) == (old self).sign(junction)
  }

  var visited = Visited()
  @visit(split.new_junction, edit visited)
  @visit(to_end, edit visited)
  if @sign(to_end) == :follow(split.tunnel) { @set_sign(to_end, :follow(split.new_tunnel)) }
  if @best_route(mine, split.new_junction) is some(route) {
    @by_junction[split.new_junction] = route
  }

  visited
}

// This has to come before any change to a junction's route.
fn Routes.visit(self, junction: JunctionId, edit visited: Visited) {
  if not visited.has(junction) { visited[junction] = @sign(junction) }
}

// Whether a walker who follows a junction's sign can still arrive in the time that its route gives,
// provided that the next junction's route holds too.
fn Routes.holds(self, mine: Mine, junction: JunctionId) -> Bool {
  claim result == @is_backed(mine, junction)

  route = @by_junction.get(junction) else return true
  match route.sign {
    :cut_off => false
    :at_refuge => mine.is_open_refuge(junction) and route.seconds == 0
    :follow(tunnel) =>
      @seconds_by(mine, junction, tunnel) is some(seconds) and seconds <= route.seconds
  }
}

// Returns the time to refuge for a walker who takes this tunnel, and then follows the signs.
fn Routes.seconds_by(self, mine: Mine, junction: JunctionId, tunnel: TunnelId) -> Int? {
  exit = try mine.exit(junction, tunnel)
  exit.seconds + try @seconds(exit.to)
}

// Withdraws the routes that the edit broke, and all those that lead into one of them.
fn Routes.withdraw_broken(edit self, mine: Mine, edit visited: Visited) {
  proved require every junction: JunctionId {
    visited.has(junction) or (@is_backed(mine, junction) and @is_unbeaten(mine, junction))
  }

  claim every junction: JunctionId { @is_backed(mine, junction) }
  claim every junction: JunctionId { visited.has(junction) or @is_unbeaten(mine, junction) }
  claim @remembers(visited, old self, old visited)
  claim every junction, _ in visited {
    (old visited).has(junction) or (old self).leads_into(mine, junction, visited)
  }

  claim every junction: JunctionId {
    visited.has(junction)
      or (@seconds(junction) == (old self).seconds(junction) and not (old visited).has(junction))
  }

  var broken = List<JunctionId>()
  for junction, _ in visited {
    invariant every each: JunctionId {
      _rest.has(each) or broken.has(each) or @is_backed(mine, each)
    }

    if not @holds(mine, junction) { broken.push(junction) }
  }

  while broken.pop() is some(junction) {
    invariant every each: JunctionId { broken.has(each) or @is_backed(mine, each) }
    invariant every each: JunctionId { visited.has(each) or @is_unbeaten(mine, each) }
    invariant every each in broken {
      visited.has(each) or (old self).leads_into(mine, each, visited)
    }

    invariant every each: JunctionId {
      @sign(each) is :cut_off or @sign(each) == (old self).sign(each)
    }

    decreases (@by_junction.size, broken.size)

    @visit(junction, edit visited)
    if @by_junction.swap_remove(junction) is none { continue }
    tunnels = mine.tunnels_at(junction)
    for tunnel in tunnels {
      invariant every each: JunctionId {
        broken.has(each)
          or @is_backed(mine, each)
          or (@sign(each) is :follow(way)
            and _rest.has(way)
            and mine.exit(each, way)?.to == junction)
      }

      invariant every each in broken {
        visited.has(each) or (old self).leads_into(mine, each, visited)
      }

      neighbour = mine.far_end(junction, tunnel)
      if @sign(neighbour) == :follow(tunnel) { broken.push(neighbour) }
    }
  }
}

// A junction whose route has become quicker, so that its neighbours' may be improved.
data Improved { junction: JunctionId, seconds: Int }

fn is_nearer(a: Improved, b: Improved) -> Bool { a.seconds < b.seconds }

spec fn Routes.is_queued(self, queue: Heap<Improved>, junction: JunctionId) -> Bool {
  @seconds(junction) is some(seconds) and queue.items().has(Improved { junction, seconds })
}

// If this tunnel offers a quicker route, the junction that it leads to is waiting to pass that on.
spec fn Routes.will_consider(
  self,
  mine: Mine,
  queue: Heap<Improved>,
  junction: JunctionId,
  tunnel: TunnelId,
) -> Bool {
  @gains_nothing_by(mine, junction, tunnel)
    or (mine.exit(junction, tunnel) is some(exit) and @is_queued(queue, exit.to))
}

spec fn Routes.total_seconds(self) -> Int {
  claim result >= 0

  @by_junction.values().sum(route => route.seconds)
}

// More junctions have a route than did earlier, or as many do and their walks are quicker in all.
spec fn Routes.gains_on(self, earlier: Routes) -> Bool {
  @by_junction.size > earlier.by_junction.size
    or (@by_junction.size == earlier.by_junction.size
      and @total_seconds() < earlier.total_seconds())
}

// Gives each visited junction the best route that it's offered, and passes every gain on.
fn Routes.spread(edit self, mine: Mine, edit visited: Visited) {
  proved require every junction: JunctionId { @is_backed(mine, junction) }
  proved require every junction: JunctionId {
    visited.has(junction) or @is_unbeaten(mine, junction)
  }

  claim @fit(mine)
  claim @remembers(visited, old self, old visited)
  claim every junction: JunctionId {
    if (old visited).has(junction) {
      visited.has(junction)
    } else if visited.has(junction) {
      @is_quicker_than(old self, junction)
    } else {
      @seconds(junction) == (old self).seconds(junction)
    }
  }

  var queue = Heap<Improved>()
  for junction, _ in visited {
    invariant every each: JunctionId { @is_backed(mine, each) }
    invariant every each: JunctionId { _rest.has(each) or @knows_refuge(mine, each) }
    invariant every each: JunctionId {
      every way: TunnelId { _rest.has(each) or @will_consider(mine, queue, each, way) }
    }

    route = @best_route(mine, junction) else continue
    if @is_gain(junction, route) { @improve(junction, route, edit queue) }
  }

  while queue.pop(is_nearer) is some(next) {
    invariant every each: JunctionId { @is_backed(mine, each) and @knows_refuge(mine, each) }
    invariant every each: JunctionId {
      every way: TunnelId { @will_consider(mine, queue, each, way) }
    }

    // Each pass finds a new route or a quicker one, or else leaves the queue shorter.
    decreases (max_entries - @by_junction.size, @total_seconds(), queue.items().size)

    // A junction that improved again while it waited has been handled already.
    if @seconds(next.junction) != next.seconds { continue }
    spec earlier = self
    spec waiting = queue.items().size
    tunnels = mine.tunnels_at(next.junction)
    for tunnel in tunnels {
      invariant @gains_on(earlier) or (identical(self, earlier) and queue.items().size == waiting)
      invariant every each: JunctionId { @is_backed(mine, each) and @knows_refuge(mine, each) }
      invariant every each: JunctionId {
        every way: TunnelId {
          @will_consider(mine, queue, each, way)
            or (_rest.has(way) and mine.exit(each, way)?.to == next.junction)
        }
      }

      neighbour = mine.far_end(next.junction, tunnel)
      seconds = @seconds_by(mine, neighbour, tunnel) else continue
      route = Route { sign: :follow(tunnel), seconds }
      if not @is_gain(neighbour, route) { continue }
      @visit(neighbour, edit visited)
      @improve(neighbour, route, edit queue)
    }
  }
}

fn Routes.is_gain(self, junction: JunctionId, route: Route) -> Bool {
  if @seconds(junction) is some(seconds) { route.seconds < seconds } else { true }
}

fn Routes.improve(edit self, junction: JunctionId, route: Route, edit queue: Heap<Improved>) {
  claim if (old self).is_gain(junction, route) { @gains_on(old self) }
  claim @by_junction.get(junction) == route and @is_queued(queue, junction)
  claim every other: JunctionId {
    if other != junction {
      @by_junction.get(other) == (old @by_junction).get(other)
        and (@is_queued(queue, other) or not (old self).is_queued(old queue, other))
    }
  }

  @by_junction[junction] = route
  queue.push(Improved { junction, seconds: route.seconds }, is_nearer)
}

// Puts back each earlier sign that's still right, so that nobody is sent to change it. The others
// are chosen afresh, so that they don't depend on the order in which the repair came to them.
fn Routes.settle_ties(edit self, mine: Mine, visited: Visited) {
  proved require @fit(mine)
  claim @fit(mine)
  claim @remembers(visited, old self, visited)
  claim every junction: JunctionId { @seconds(junction) == (old self).seconds(junction) }
  claim every junction, earlier in visited {
    @sign(junction) == earlier or not @may_show(mine, junction, earlier)
  }

  claim every junction, earlier in visited {
    @sign(junction) == earlier or @has_lowest_id(mine, junction)
  }

  for junction, earlier in visited {
    invariant @fit(mine) and @remembers(visited, old self, visited)
    invariant every each: JunctionId { @seconds(each) == (old self).seconds(each) }
    invariant every each, sign in visited {
      _rest.has(each) or @sign(each) == sign or not (old self).may_show(mine, each, sign)
    }

    invariant every each, sign in visited {
      _rest.has(each) or @sign(each) == sign or every other: TunnelId {
        if (old self).may_show(mine, each, :follow(other)) {
          @sign(each) is :follow(tunnel) and tunnel <= other
        }
      }
    }

    if @adopt(mine, junction, earlier) { continue }
    if @best_route(mine, junction) is some(route) { @set_sign(junction, route.sign) }
  }
}

// Gives a junction this sign if it's a right one, and returns whether it was.
pub fn Routes.adopt(edit self, mine: Mine, junction: JunctionId, sign: Sign) -> Bool {
  proved require @fit(mine)
  claim @fit(mine)
  claim result == (old self).may_show(mine, junction, sign)
  claim every each: JunctionId {
    @seconds(each) == (old self).seconds(each)
      and @sign(each) == if result and each == junction { sign } else { (old self).sign(each) }
  }

  if not @is_right(mine, junction, sign) { return false }
  @set_sign(junction, sign)
  true
}

fn Routes.is_right(self, mine: Mine, junction: JunctionId, sign: Sign) -> Bool {
  claim result == @may_show(mine, junction, sign)

  match sign {
    :cut_off => @seconds(junction) is none
    :at_refuge => mine.is_open_refuge(junction)
    :follow(tunnel) =>
      @seconds_by(mine, junction, tunnel) is some(seconds) and @seconds(junction) == seconds
  }
}

fn Routes.set_sign(edit self, junction: JunctionId, sign: Sign) {
  if edit @by_junction.get(junction) is some(route) { route.sign = sign }
}

// Returns the quickest route from a junction, going by its neighbours' routes as they are now. A
// tie goes to the tunnel with the lowest id.
fn Routes.best_route(self, mine: Mine, junction: JunctionId) -> Route? {
  claim if mine.is_open_refuge(junction) { result == Route { sign: :at_refuge, seconds: 0 } }
  claim if result is some(route) and not mine.is_open_refuge(junction) {
    route.sign is :follow(tunnel)
      and mine.exit(junction, tunnel) is some(exit)
      and @seconds(exit.to) is some(rest)
      and route.seconds == exit.seconds + rest
  }

  claim every tunnel: TunnelId {
    if mine.exit(junction, tunnel) is some(exit) and @seconds(exit.to) is some(rest) {
      result is some(route) and route.seconds <= exit.seconds + rest
    }
  }

  claim every tunnel: TunnelId {
    if mine.exit(junction, tunnel) is some(exit)
        and @seconds(exit.to) is some(rest)
        and result is some(route)
        and route.seconds == exit.seconds + rest {
      route.sign is :follow(chosen) and chosen <= tunnel
    }
  }

  if mine.is_open_refuge(junction) { return Route { sign: :at_refuge, seconds: 0 } }

  var best: (Int, TunnelId)? = none
  for tunnel in mine.tunnels_at(junction) {
    seconds = @seconds_by(mine, junction, tunnel) else continue
    if best is some(earlier) and earlier <= (seconds, tunnel) { continue }
    best = (seconds, tunnel)
  }

  (seconds, tunnel) = try best
  Route { sign: :follow(tunnel), seconds }
}
