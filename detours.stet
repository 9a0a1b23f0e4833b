// Works out how much time people lose if they find the way ahead of a sign blocked.
//
// Each answer comes from an A* search, which the routes' times guide. It ends as soon as it's
// nearer to refuge than the blockage is, since the signs from there never lead back. So it stays
// near the blockage unless the way round is long. In that case the junctions further up the same
// walk would search the same ground, so each one carries on with a search from the junction behind
// it. If they still cover the mine many times over, they start to take shortcuts.

part proofs/detours

import ./blockages { Blockage, Dependencies, escape_time }
import ./escapes {
  Goal, Trail, can_escape, escape_has_first_tunnel, goes_on, needs, no_escape_beats_the_signs,
  signs_finish_walk, walk_is_witness,
}
import ./mine { Exit, JunctionId, Mine, TunnelId, arrival_after_first, max_entries }
import ./routes { Routes }
import ./shortcuts {
  Hops, Shortcuts, Stage, Time, can_replace_exits, escape_has_first_hop, hold_nearer, miss_nothing,
  walk_takes_hop,
}

// One step of a signed walk.
pub data Leg {
  from: JunctionId,
  tunnel: TunnelId,
  to: JunctionId,
  // The times to refuge from its two ends.
  seconds: Int,
  rest: Int,
}

// What happens to people who meet a blockage.
pub data Turn {
  blockage: Blockage,
  turning_point: JunctionId,
  // How much longer their walk takes, or none if there's no way on from the turning point.
  delay: Int?,
}

// What happens if a leg's tunnel is blocked, or the junction at its end. A refuge can't be.
pub data Detours { leg: Leg, tunnel: Turn, junction: Turn? }

// If the turn has a delay, it's that of a real walk from the turning point, and none is quicker.
pub spec fn Turn.is_true(self, mine: Mine, routes: Routes) -> Bool {
  delay = @delay else return true
  routes.seconds(@turning_point) is some(seconds)
    and can_escape(mine, @blockage, @turning_point, seconds + delay)
    and needs(mine, @blockage, @turning_point, seconds + delay)
}

pub spec fn Leg.is_signed(self, mine: Mine, routes: Routes) -> Bool {
  routes.sign(@from) == :follow(@tunnel)
    and routes.seconds(@from) == @seconds
    and routes.seconds(@to) == @rest
    and mine.exit(@from, @tunnel) is some(exit)
    and exit.to == @to
    and 0 <= @rest < @seconds
}

pub spec fn Detours.are_true(self, mine: Mine, routes: Routes) -> Bool {
  @leg.is_signed(mine, routes)
    and @tunnel.blockage == :tunnel(@leg.tunnel)
    and @tunnel.turning_point == @leg.from
    and @tunnel.is_true(mine, routes)
    and (@junction is none) == mine.is_open_refuge(@leg.to)
    and if @junction is some(turn) {
      turn.blockage == :junction(@leg.to)
        and turn.turning_point == @leg.from
        and turn.is_true(mine, routes)
    } else {
      true
    }
}

// What the searches may spend. It never changes an answer.
pub data Budget {
  // How many times and leads the searches that are waiting to be carried on with may hold in all.
  room: Size,
  // How many steps they take before they look for shortcuts.
  patience: Size,
}

// Returns a budget that no ordinary mine comes near.
pub fn Budget.of(mine: Mine) -> Budget {
  size = mine.junctions.size + mine.tunnels.size
  Budget { room: 8 * size, patience: 8 * size }
}

// Returns the detours for each leg of the signed walks from these junctions, furthest first.
pub fn along_walks(
  dependencies: Dependencies,
  routes: Routes,
  starts: [JunctionId],
  budget: Budget,
) -> List<Detours> {
  proved require dependencies.is_sound() and routes.fit(dependencies.mine)
  claim every each in result { each.are_true(dependencies.mine, routes) }

  mine = dependencies.mine
  var found = List<Detours>(), handed_on = HandedOn { room: budget.room }
  var shortcuts = Shortcuts.new(budget.patience)
  legs = legs_of_walks(mine, routes, starts)
  for at, leg in legs {
    invariant if legs.get(at) is some(next) {
      shortcuts.hold(Stage { mine, routes, frontier: next.seconds })
    }

    invariant every each in found { each.are_true(mine, routes) }
    invariant every start, search in handed_on.searches { search.is_ready(mine, routes, start) }

    shortcuts.advance(mine, routes, leg.seconds)
    var search = handed_on.remove(leg.from) else Search.new(leg.from, leg.seconds)
    choke = dependencies.nearest_blockage(leg.from)
    found.push(search.try_blocking(mine, routes, edit shortcuts, leg, choke))
    proof hold_nearer(
      shortcuts,
      Stage { mine, routes, frontier: leg.seconds },
      (legs.get(at + 1) else leg).seconds,
    )
    if mine.is_open_refuge(leg.to) { continue }

    back = mine.exit(leg.to, leg.tunnel) else continue
    spec earlier = search
    search.move_start(leg, back.seconds)
    proof moved_search_is_ready(earlier, search, mine, routes, leg)
    handed_on.offer(leg.to, search)
  }

  found
}

// The searches that are waiting to be carried on with, by their starts. Each may have covered most
// of the mine, so they can't all be kept.
type HandedOn { room: Size, held: Int = 0, searches: Map<JunctionId, Search> = Map() }
  claim @held == @searches.values().sum(search => search.size()) and @held <= @room

fn HandedOn.remove(edit self, start: JunctionId) -> Search? {
  search = try @searches.swap_remove(start)
  @held -= search.size()
  search
}

fn HandedOn.offer(edit self, start: JunctionId, take search: Search) {
  var held = @held + search.size()

  // Where walks join, the largest search is kept, so that the least ground is searched again.
  if @searches.get(start) is some(other) {
    if other.times.size >= search.times.size { return }
    held -= other.size()
  }

  if held > @room { return }
  @held = held
  @searches[start] = search
}

// Returns the legs of the signed walks from these junctions, once each and furthest first.
fn legs_of_walks(mine: Mine, routes: Routes, starts: [JunctionId]) -> List<Leg> {
  proved require routes.fit(mine)
  claim every leg in result { leg.is_signed(mine, routes) }
  claim every next in 1..result.size { result[next - 1].seconds >= result[next].seconds }

  var legs = List<Leg>(), seen = Set<JunctionId>()
  for start in starts {
    var at = start
    while leg_from(mine, routes, at) is some(leg) and seen.add(at) {
      decreases routes.seconds(at) else 0

      legs.push(leg)
      at = leg.to
    }
  }

  legs.sort_by_int(leg => -leg.seconds)
  legs
}

// Returns the leg that a junction's sign points along, if it points along any.
pub fn leg_from(mine: Mine, routes: Routes, from: JunctionId) -> Leg? {
  proved require routes.fit(mine)
  claim if result is some(leg) { leg.from == from and leg.is_signed(mine, routes) }

  :follow(tunnel) = routes.sign(from) else return none
  to = (try mine.exit(from, tunnel)).to
  Leg { from, tunnel, to, seconds: try routes.seconds(from), rest: try routes.seconds(to) }
}

// A search from one junction, which can be paused and carried on with.
type Search {
  // The quickest walk that has been found to each junction takes this long, plus `head_start`.
  times: Map<JunctionId, Int> = Map(),
  head_start: Int = 0,
  // The junctions whose exits are yet to be tried.
  queue: Heap<Lead> = Heap(),
}

// A junction, with its entry in `times` when it was queued, and its own time to refuge.
data Lead { junction: JunctionId, time: Int, rest: Int }

// Of two that tie, the one nearer to refuge goes first, since it may end the search.
fn is_more_promising(a: Lead, b: Lead) -> Bool {
  (i128(a.time) + i128(a.rest), a.rest) < (i128(b.time) + i128(b.rest), b.rest)
}

fn Search.new(start: JunctionId, rest: Int) -> Search {
  claim result.is_new(start, rest)

  var search = Search {}
  search.reach(Lead { junction: start, time: 0, rest })
  search
}

fn Search.size(self) -> Int { @times.size + @queue.size }

fn Search.reach(edit self, lead: Lead) {
  claim @has_reached(old self, lead) and @head_start == old @head_start
  claim if (old self).is_gain(lead) { @gains_on(old self) }

  @times[lead.junction] = lead.time
  @queue.push(lead, is_more_promising)
}

// Moves the start from the beginning of a leg to its end. The walks that have been found now begin
// by going back along it.
fn Search.move_start(edit self, leg: Leg, back_seconds: Int) {
  claim @head_start == old @head_start + back_seconds
  claim @has_reached(old self, Lead { junction: leg.to, time: -@head_start, rest: leg.rest })

  @head_start += back_seconds
  @reach(Lead { junction: leg.to, time: -@head_start, rest: leg.rest })
}

// `choke` is the nearest blockage that would cut off the leg's start. There's no search for a way
// round that, which would only give up after trying all that lies behind it.
fn Search.try_blocking(
  edit self,
  mine: Mine,
  routes: Routes,
  edit shortcuts: Shortcuts,
  leg: Leg,
  choke: Blockage?,
) -> Detours {
  spec stage = Stage { mine, routes, frontier: leg.seconds }
  proved require routes.fit(mine)
    and shortcuts.hold(stage)
    and leg.is_signed(mine, routes)
    and @is_ready(mine, routes, leg.from)
  claim result.are_true(mine, routes) and shortcuts.hold(stage)
  claim mine.is_open_refuge(leg.to) or @is_sound(mine, routes, leg.junction_goal())

  var tunnel = Turn { blockage: :tunnel(leg.tunnel), turning_point: leg.from, delay: none }
  if choke != tunnel.blockage {
    tunnel.delay = @delay(mine, routes, edit shortcuts, leg, tunnel.blockage, leg.seconds)
  }

  if mine.is_open_refuge(leg.to) { return Detours { leg, tunnel, junction: none } }

  // The search never went on from the leg's end, so all that it found elsewhere still stands.
  spec earlier = self
  @times.swap_remove(leg.to)
  proof search_can_avoid_junction(earlier, self, mine, routes, leg)
  var junction = Turn { blockage: :junction(leg.to), turning_point: leg.from, delay: none }
  if choke != tunnel.blockage and choke != junction.blockage {
    junction.delay = @delay(mine, routes, edit shortcuts, leg, junction.blockage, leg.rest)
  }

  Detours { leg, tunnel, junction }
}

// Returns how much longer the quickest way round a blockage takes, if there is one. Any junction
// whose time to refuge is below `clear_below` has to be past it.
fn Search.delay(
  edit self,
  mine: Mine,
  routes: Routes,
  edit shortcuts: Shortcuts,
  leg: Leg,
  blockage: Blockage,
  clear_below: Int,
) -> Int? {
  spec goal = Goal { start: leg.from, blockage, clear_below }
  spec stage = Stage { mine, routes, frontier: leg.seconds }
  proved require stage.allows(goal) and shortcuts.hold(stage)
  proved require routes.fit(mine) and goal.is_clear(mine, routes) and @is_sound(mine, routes, goal)
  claim @is_sound(mine, routes, goal) and shortcuts.hold(stage)
  claim if result is some(delay) {
    can_escape(mine, blockage, leg.from, leg.seconds + delay)
      and needs(mine, blockage, leg.from, leg.seconds + delay)
  }

  while @queue.peek() is some(next) {
    invariant @is_sound(mine, routes, goal) and shortcuts.hold(stage)

    // Each pass finds a new junction or a quicker walk, or else leaves the queue shorter.
    decreases (max_entries - @times.size, @total_time(), @queue.items().size)

    lead = copy next
    is_current = @times.get(lead.junction) == lead.time

    // This one stays in the queue, for when the search is carried on with.
    if is_current and lead.rest < clear_below {
      proof first_lead_is_quickest(self, mine, routes, goal, lead)
      return @head_start + lead.time + lead.rest - leg.seconds
    }

    @queue.pop(is_more_promising)
    if not is_current { continue }
    shortcuts.step_to(lead.junction, proof_only(stage))
    if shortcuts.hops(lead.junction) is some(hops) {
      @try_hops(routes, blockage, lead, hops, proof_only(stage), proof_only(goal))
    } else {
      @try_exits(mine, routes, blockage, lead, proof_only(goal))
    }
  }

  none
}

fn Search.try_exits(
  edit self,
  mine: Mine,
  routes: Routes,
  blockage: Blockage,
  lead: Lead,
  goal: ProofOnly<Goal>,
) {
  proved require goal.blockage == blockage and goal.clear_below >= 1 and routes.fit(mine)
  proved require @is_sound_but_for(mine, routes, goal, lead)
  claim @is_sound(mine, routes, goal) and @head_start == old @head_start
  claim @gains_on(old self) or identical(self, old self)

  tunnels = mine.tunnels_at(lead.junction)
  for tunnel in tunnels {
    invariant @head_start == old @head_start and @is_sound_but_for(mine, routes, goal, lead)
    invariant @gains_on(old self) or identical(self, old self)
    invariant every way: TunnelId {
      _rest.has(way) or @has_tried(mine, routes, goal, lead.junction, way)
    }

    exit = mine.exit(lead.junction, tunnel) else continue
    if blockage == :tunnel(tunnel) { continue }
    proof goes_on(mine, routes, goal, lead.junction, @head_start + lead.time, tunnel)
    @try_step(routes, blockage, lead, exit, proof_only(mine), goal)
  }
}

fn Search.try_hops(
  edit self,
  routes: Routes,
  blockage: Blockage,
  lead: Lead,
  hops: Hops,
  stage: ProofOnly<Stage>,
  goal: ProofOnly<Goal>,
) {
  spec mine = stage.mine
  proved require goal.blockage == blockage
    and identical(stage.routes, routes)
    and stage.allows(goal)
  proved require can_replace_exits(stage, lead.junction, hops)
  proved require @is_sound_but_for(mine, routes, goal, lead)
  claim @is_sound(mine, routes, goal) and @head_start == old @head_start
  claim @gains_on(old self) or identical(self, old self)

  for to, seconds in hops {
    invariant @head_start == old @head_start and @is_sound_but_for(mine, routes, goal, lead)
    invariant @gains_on(old self) or identical(self, old self)
    invariant every end, taken in hops {
      _rest.has(end) or @has_tried_hop(routes, goal, lead.junction, end, taken)
    }

    spec walked = Time { seconds: @head_start + lead.time }
    proof walk_takes_hop(stage, lead.junction, to, seconds, goal, walked)
    @try_step(routes, blockage, lead, Exit { to, seconds }, proof_only(mine), goal)
  }
}

// Goes on from a lead by one tunnel or hop, unless its end is blocked or cut off, or has been
// reached as quickly already. It's inline since a long search spends most of its time here.
inline fn Search.try_step(
  edit self,
  routes: Routes,
  blockage: Blockage,
  lead: Lead,
  step: Exit,
  mine: ProofOnly<Mine>,
  goal: ProofOnly<Goal>,
) {
  proved require goal.blockage == blockage and step.seconds >= 1
  proved require @is_sound_but_for(mine, routes, goal, lead)
  proved require blockage == :junction(step.to)
    or goal.reaches(mine, routes, step.to, @head_start + lead.time + step.seconds)
  claim @is_sound_but_for(mine, routes, goal, lead)

  if blockage == :junction(step.to) { return }
  time = lead.time + step.seconds
  if @times.get(step.to) is some(known) and known <= time { return }
  rest = routes.seconds(step.to) else return
  next = Lead { junction: step.to, time, rest }
  @reach(next)
  proof gain_is_sound(old self, self, mine, routes, goal, lead, next)
}
