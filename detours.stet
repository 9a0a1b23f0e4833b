// Works out how much time people lose if they find the way ahead of a sign blocked.
//
// Each answer comes from an A* search, which the routes' times guide. It ends as soon as it's
// nearer to refuge than the blockage is, since the signs from there never lead back. So it stays
// near the blockage unless the way round is long. In that case the junctions further up the same
// walk would search the same ground, so each one carries on with a search from the junction behind
// it.

import ./blockages { Blockage, Dependencies }
import ./mine { JunctionId, Mine, TunnelId }
import ./routes { Routes }

// One step of a signed walk.
pub data Leg {
  from: JunctionId,
  tunnel: TunnelId,
  to: JunctionId,
  // The times to refuge from its two ends.
  seconds: Int,
  rest: Int,
}

// What happens to people who meet a blockage.
pub data Turn {
  blockage: Blockage,
  turning_point: JunctionId,
  // How much longer their walk takes, or none if there's no way on from the turning point.
  delay: Int?,
}

// What happens if a leg's tunnel is blocked, or the junction at its end. A refuge can't be.
pub data Detours { leg: Leg, tunnel: Turn, junction: Turn? }

// Returns the detours for each leg of the signed walks from these junctions, furthest first.
pub fn along_walks(
  dependencies: Dependencies,
  routes: Routes,
  starts: [JunctionId],
) -> List<Detours> {
  mine = dependencies.mine
  var found = List<Detours>(), handed_on = Map<JunctionId, Search>()
  for leg in legs_of_walks(mine, routes, starts) {
    var search = handed_on.swap_remove(leg.from) else Search.new(leg.from, leg.seconds)
    found.push(search.try_blocking(mine, routes, leg, dependencies.nearest_blockage(leg.from)))
    if mine.is_open_refuge(leg.to) { continue }

    // Where walks join, the largest search is kept, so that the least ground is searched again.
    if handed_on.get(leg.to) is some(other) and other.times.size >= search.times.size { continue }
    back = mine.exit(leg.to, leg.tunnel) else continue
    search.move_start(leg, back.seconds)
    handed_on[leg.to] = search
  }

  found
}

// Returns the legs of the signed walks from these junctions, once each and furthest first.
fn legs_of_walks(mine: Mine, routes: Routes, starts: [JunctionId]) -> List<Leg> {
  var legs = List<Leg>(), seen = Set<JunctionId>()
  for start in starts {
    var at = start
    while leg_from(mine, routes, at) is some(leg) and seen.add(at) {
      legs.push(leg)
      at = leg.to
    }
  }

  legs.sort_by_int(leg => -leg.seconds)
  legs
}

// Returns the leg that a junction's sign points along, if it points along any.
pub fn leg_from(mine: Mine, routes: Routes, from: JunctionId) -> Leg? {
  :follow(tunnel) = routes.sign(from) else return none
  to = (try mine.exit(from, tunnel)).to
  Leg { from, tunnel, to, seconds: try routes.seconds(from), rest: try routes.seconds(to) }
}

// A search from one junction, which can be paused and carried on with.
type Search {
  // The quickest walk that has been found to each junction takes this long, plus `head_start`.
  times: Map<JunctionId, Int> = Map(),
  head_start: Int = 0,
  // The junctions whose exits are yet to be tried.
  queue: Heap<Lead> = Heap(),
}

// A junction, with its entry in `times` when it was queued, and its own time to refuge.
data Lead { junction: JunctionId, time: Int, rest: Int }

// Of two that tie, the one nearer to refuge goes first, since it may end the search.
fn is_more_promising(a: Lead, b: Lead) -> Bool {
  (a.time + a.rest, a.rest) < (b.time + b.rest, b.rest)
}

fn Search.new(start: JunctionId, rest: Int) -> Search {
  var search = Search {}
  search.reach(Lead { junction: start, time: 0, rest })
  search
}

fn Search.reach(edit self, lead: Lead) {
  @times[lead.junction] = lead.time
  @queue.push(lead, is_more_promising)
}

// Moves the start from the beginning of a leg to its end. The walks that have been found now begin
// by going back along it.
fn Search.move_start(edit self, leg: Leg, back_seconds: Int) {
  @head_start += back_seconds
  @reach(Lead { junction: leg.to, time: -@head_start, rest: leg.rest })
}

// `choke` is the nearest blockage that would cut off the leg's start. There's no search for a way
// round that, which would only give up after trying all that lies behind it.
fn Search.try_blocking(
  edit self,
  mine: Mine,
  routes: Routes,
  leg: Leg,
  choke: Blockage?,
) -> Detours {
  var tunnel = Turn { blockage: :tunnel(leg.tunnel), turning_point: leg.from, delay: none }
  if choke != tunnel.blockage {
    tunnel.delay = @delay(mine, routes, leg, tunnel.blockage, leg.seconds)
  }

  if mine.is_open_refuge(leg.to) { return Detours { leg, tunnel, junction: none } }

  // The search never went on from the leg's end, so all that it found elsewhere still stands.
  @times.swap_remove(leg.to)
  var junction = Turn { blockage: :junction(leg.to), turning_point: leg.from, delay: none }
  if choke != tunnel.blockage and choke != junction.blockage {
    junction.delay = @delay(mine, routes, leg, junction.blockage, leg.rest)
  }

  Detours { leg, tunnel, junction }
}

// Returns how much longer the quickest way round a blockage takes, if there is one. Any junction
// whose time to refuge is below `clear_below` has to be past it.
fn Search.delay(
  edit self,
  mine: Mine,
  routes: Routes,
  leg: Leg,
  blockage: Blockage,
  clear_below: Int,
) -> Int? {
  while @queue.peek() is some(next) {
    lead = copy next
    is_current = @times.get(lead.junction) == lead.time

    // This one stays in the queue, for when the search is carried on with.
    if is_current and lead.rest < clear_below {
      return @head_start + lead.time + lead.rest - leg.seconds
    }

    @queue.pop(is_more_promising)
    if is_current { @try_exits(mine, routes, blockage, lead) }
  }

  none
}

fn Search.try_exits(edit self, mine: Mine, routes: Routes, blockage: Blockage, lead: Lead) {
  for tunnel in mine.tunnels_at(lead.junction) {
    exit = mine.exit(lead.junction, tunnel) else continue
    if blockage == :tunnel(tunnel) or blockage == :junction(exit.to) { continue }
    time = lead.time + exit.seconds
    if @times.get(exit.to) is some(known) and known <= time { continue }
    rest = routes.seconds(exit.to) else continue
    @reach(Lead { junction: exit.to, time, rest })
  }
}
