// Lets a search for a way round skip the ground that lies behind every blockage still to come.
//
// Blockages are tried furthest first, so a junction that's further from refuge than the present one
// will never be blocked again, and nor will its tunnels. All that matters of it is where walks from
// there come out, and how soon. Those are its hops. In a long, thin mine there are only a few,
// however much ground they cover.

part proofs/shortcuts

import ./blockages { Blockage }
import ./escapes { Goal, can_escape, escape_has_first_tunnel, escape_takes_time, goes_on }
import ./mine { JunctionId, Mine, TunnelId, max_entries }
import ./routes { Routes }

// The time to each junction at which walks from some other come out.
pub type Hops = Map<JunctionId, Int>

// With more hops than this, it's quicker to search a junction's own exits.
const max_hops = 32

// A junction, and its time to refuge.
data Place { junction: JunctionId, seconds: Int }

pub type Shortcuts {
  // How many more steps the searches take before it's worth finding any.
  patience: Int,
  // From then on, the junctions that are yet to be passed, with the furthest last.
  ahead: List<Place>? = none,
  // The others, in the order that they were passed. Hops never lead to an earlier one that has its
  // own. A junction has none if it would have too many.
  passed: Map<JunctionId, Hops?> = Map(),
}

// How far the searches have got. No blockage that's still to come is more than `frontier` seconds
// from refuge.
pub spec data Stage { mine: Mine, routes: Routes, frontier: Int }

pub spec fn Stage.has_passed(self, junction: JunctionId) -> Bool {
  @routes.seconds(junction) is some(seconds) and seconds > @frontier
}

// All that has been passed is behind the goal's blockage, and doesn't touch it.
pub spec fn Stage.allows(self, goal: Goal) -> Bool {
  goal.clear_below <= @frontier and match goal.blockage {
    :tunnel(id) => @mine.tunnels.get(id) is some(tunnel)
      and not @has_passed(tunnel.from)
      and not @has_passed(tunnel.to)
    :junction(id) => not @has_passed(id)
  }
}

// The hops are real walks, and a search that takes them in place of the exits misses no way out.
pub spec fn can_replace_exits(stage: Stage, from: JunctionId, hops: Hops) -> Bool {
  stage.has_passed(from) and are_real(stage, from, hops) and miss_nothing(stage.mine, from, hops)
}

pub spec fn Shortcuts.hold(self, stage: Stage) -> Bool {
  every from, found in @passed {
    if found is some(hops) { can_replace_exits(stage, from, hops) }
  } and if @ahead is some(places) { have_true_times(stage.routes, places) } else { true }
}

spec fn have_true_times(routes: Routes, places: [Place]) -> Bool {
  every place in places { routes.seconds(place.junction) == place.seconds }
}

pub fn Shortcuts.new(patience: Int) -> Shortcuts {
  claim every stage: Stage { result.hold(stage) }

  Shortcuts { patience }
}

// Passes each junction whose time to refuge is over `frontier` seconds, if the searches have been
// long enough.
pub fn Shortcuts.advance(edit self, mine: Mine, routes: Routes, frontier: Int) {
  spec stage = Stage { mine, routes, frontier }
  proved require routes.fit(mine) and frontier >= 0 and @hold(stage)
  claim @hold(stage)

  if @patience > 0 { return }
  var ahead = @ahead.take() else nearest_first(mine, routes)
  while ahead.last() is some(Place { junction, seconds }) and seconds > frontier {
    invariant @hold(stage) and have_true_times(routes, ahead)
    decreases ahead.size

    exits = exits_of(mine, routes, junction, proof_only(frontier))
    for to, _ in exits { @refresh(to, proof_only(stage)) }
    @passed[junction] = @extended(junction, exits, proof_only(stage))
    ahead.pop()
  }

  @ahead = ahead
}

fn nearest_first(mine: Mine, routes: Routes) -> List<Place> {
  claim have_true_times(routes, result)

  var places = List<Place>()
  for junction, _ in mine.junctions {
    if routes.seconds(junction) is some(seconds) { places.push(Place { junction, seconds }) }
  }

  places.sort_by_int(place => place.seconds)
  places
}

// Counts a step of a search, and brings the hops of the junction that it has come to up to date.
pub fn Shortcuts.step_to(edit self, junction: JunctionId, stage: ProofOnly<Stage>) {
  proved require @hold(stage)
  claim @hold(stage)

  if @patience > 0 { @patience -= 1 } else { @refresh(junction, stage) }
}

pub fn Shortcuts.hops(self, junction: JunctionId) -> read Hops? {
  if @passed.get(junction) is some(some(hops)) { hops } else { none }
}

// Extends a junction's hops past all that have hops of their own. It does the same for each of
// those on the way, latest first, so that no long chain is followed twice.
fn Shortcuts.refresh(edit self, start: JunctionId, stage: ProofOnly<Stage>) {
  proved require @hold(stage)
  claim @hold(stage)

  first = @hops(start) else return
  if first.all((to, _) => @hops(to) is none) { return }

  var stale = Set<JunctionId>(), unseen: List<JunctionId> = [start]
  while unseen.pop() is some(junction) {
    decreases (max_entries - stale.size, unseen.size)

    if @hops(junction) is some(hops) and stale.add(junction) { unseen.append(hops.keys()) }
  }

  for at in reverse stale.filter_map(id => @passed.position(id)).sorted() {
    invariant @hold(stage)

    junction = @passed.key_at(at)
    if @hops(junction) is some(hops) { @passed[junction] = @extended(junction, hops, stage) }
  }
}

// Returns these hops, each continued by those of the junction at its end, unless that's too many.
fn Shortcuts.extended(self, from: JunctionId, hops: Hops, stage: ProofOnly<Stage>) -> Hops? {
  proved require @hold(stage) and can_replace_exits(stage, from, hops)
  claim if result is some(found) { can_replace_exits(stage, from, found) }

  var longer = Hops()
  for to, seconds in hops {
    invariant are_real(stage, from, longer)
    invariant every each, taken in hops { _rest.has(each) or @has_extended(longer, each, taken) }

    if @hops(to) is some(onward) {
      spec earlier = longer
      for end, more in onward {
        invariant are_real(stage, from, longer)
        invariant every each, taken in earlier { has_hop(longer, each, taken) }
        invariant every each, taken in onward {
          _rest.has(each) or has_hop(longer, each, seconds + taken)
        }

        proof hops_join(stage, from, to, seconds, end, more)
        offer(edit longer, end, seconds + more)
      }
    } else {
      offer(edit longer, to, seconds)
    }
  }

  proof longer_hops_miss_nothing(self, stage, from, hops, longer)
  spec with_loop = longer
  longer.swap_remove(from)
  proof loop_can_go(stage.mine, from, with_loop, longer)
  if longer.size <= max_hops { longer } else { none }
}

// Returns a hop to each junction that one tunnel leads to, unless that's cut off.
fn exits_of(mine: Mine, routes: Routes, from: JunctionId, frontier: ProofOnly<Int>) -> Hops {
  spec stage = Stage { mine, routes, frontier }
  proved require routes.fit(mine) and frontier >= 0 and stage.has_passed(from)
  claim can_replace_exits(stage, from, result)

  var hops = Hops()
  tunnels = mine.tunnels_at(from)
  for tunnel in tunnels {
    invariant are_real(stage, from, hops)
    invariant every id: TunnelId { _rest.has(id) or has_exit(mine, routes, hops, from, id) }

    exit = mine.exit(from, tunnel) else continue
    proof exit_is_real(stage, from, tunnel)
    if routes.seconds(exit.to) is not none { offer(edit hops, exit.to, exit.seconds) }
  }

  proof exits_miss_nothing(mine, routes, from, hops)
  hops
}

fn offer(edit hops: Hops, to: JunctionId, seconds: Int) {
  hops[to] = min(seconds, hops.get(to) else seconds)
}
