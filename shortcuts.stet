// Lets a search for a way round skip the ground that lies behind every blockage still to come.
//
// Blockages are tried furthest first, so a junction that's further from refuge than the present one
// will never be blocked again, and nor will its tunnels. All that matters of it is where walks from
// there come out, and how soon. Those are its hops. In a long, thin mine there are only a few,
// however much ground they cover.

import ./mine { JunctionId, Mine }
import ./routes { Routes }

// The time to each junction at which walks from some other come out.
pub type Hops = Map<JunctionId, Int>

// With more hops than this, it's quicker to search a junction's own exits.
const max_hops = 32

// A junction, and its time to refuge.
data Place { junction: JunctionId, seconds: Int }

pub type Shortcuts {
  // How many more steps the searches take before it's worth finding any.
  patience: Int,
  // From then on, the junctions that are yet to be passed, with the furthest last.
  ahead: List<Place>? = none,
  // The others, in the order that they were passed. Hops never lead to an earlier one that has its
  // own. A junction has none if it would have too many.
  passed: Map<JunctionId, Hops?> = Map(),
}

pub fn Shortcuts.new(patience: Int) -> Shortcuts { Shortcuts { patience } }

// Passes each junction whose time to refuge is over `level`, if the searches have been long enough.
pub fn Shortcuts.advance(edit self, mine: Mine, routes: Routes, level: Int) {
  if @patience > 0 { return }
  var ahead = @ahead.take() else nearest_first(mine, routes)
  while ahead.last() is some(Place { junction, seconds }) and seconds > level {
    exits = exits_of(mine, routes, junction)
    for to, _ in exits { @refresh(to) }
    @passed[junction] = @extended(junction, exits)
    ahead.pop()
  }

  @ahead = ahead
}

fn nearest_first(mine: Mine, routes: Routes) -> List<Place> {
  var places = List<Place>()
  for junction, _ in mine.junctions {
    if routes.seconds(junction) is some(seconds) { places.push(Place { junction, seconds }) }
  }

  places.sort_by_int(place => place.seconds)
  places
}

// Counts a step of a search, and brings the hops of the junction that it has come to up to date.
pub fn Shortcuts.step_to(edit self, junction: JunctionId) {
  if @patience > 0 { @patience -= 1 } else { @refresh(junction) }
}

pub fn Shortcuts.hops(self, junction: JunctionId) -> read Hops? {
  if @passed.get(junction) is some(some(hops)) { hops } else { none }
}

// Extends a junction's hops past all that have hops of their own. It does the same for each of
// those on the way, latest first, so that no long chain is followed twice.
fn Shortcuts.refresh(edit self, start: JunctionId) {
  first = @hops(start) else return
  if first.all((to, _) => @hops(to) is none) { return }

  var stale = Set<JunctionId>(), unseen: List<JunctionId> = [start]
  while unseen.pop() is some(junction) {
    if @hops(junction) is some(hops) and stale.add(junction) { unseen.append(hops.keys()) }
  }

  for at in reverse stale.filter_map(id => @passed.position(id)).sorted() {
    junction = @passed.key_at(at)
    if @hops(junction) is some(hops) { @passed[junction] = @extended(junction, hops) }
  }
}

// Returns these hops, each continued by those of the junction at its end, unless that's too many.
fn Shortcuts.extended(self, from: JunctionId, hops: Hops) -> Hops? {
  var longer = Hops()
  for to, seconds in hops {
    if @hops(to) is some(onward) {
      for end, more in onward { offer(edit longer, end, seconds + more) }
    } else {
      offer(edit longer, to, seconds)
    }
  }

  longer.swap_remove(from)
  if longer.size <= max_hops { longer } else { none }
}

// Returns a hop to each junction that one tunnel leads to, unless that's cut off.
fn exits_of(mine: Mine, routes: Routes, from: JunctionId) -> Hops {
  var hops = Hops()
  for tunnel in mine.tunnels_at(from) {
    exit = mine.exit(from, tunnel) else continue
    if routes.seconds(exit.to) is not none { offer(edit hops, exit.to, exit.seconds) }
  }

  hops
}

fn offer(edit hops: Hops, to: JunctionId, seconds: Int) {
  hops[to] = min(seconds, hops.get(to) else seconds)
}
