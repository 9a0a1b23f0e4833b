// A slow and plain planner, written from the spec. It calls none of the library's code.

import ./blockages { Blockage }
import ./change { AirLimitChange, Change }
import ./mine { Closure, Junction, JunctionId, Mine, Tunnel, TunnelId }
import ./routes { Sign, Walk }
import ./split { Split }
import ./turning { Briefing, Escape }

pub data Model {
  junctions: List<Junction> = [],
  tunnels: List<Tunnel> = [],
  closed: List<Closure> = [],
  air_limit: Int? = none,
}

// One direction of a tunnel.
pub data Leg { tunnel: TunnelId, from: JunctionId, to: JunctionId, seconds: Int }

// Makes an edit, which has to be a valid one.
pub fn Model.apply(edit self, change: Change) {
  @junctions.retain(
    kept => not change.removed_junctions.has(kept.id)
      and change.junctions.all(new => new.id != kept.id)
  )
  @junctions.extend(change.junctions)
  @junctions.sort_by(junction => junction.id)
  @tunnels.retain(
    kept => not change.removed_tunnels.has(kept.id) and change.tunnels.all(new => new.id != kept.id)
  )
  @tunnels.extend(change.tunnels)

  ended = change.reopen
    + change.removed_junctions.map(id => Closure.refuge(id))
    + change.removed_tunnels.map(id => Closure.tunnel(id))
  @closed.extend(change.close)
  @closed.retain(closure => not ended.has(closure))

  if change.air_limit is :clear { @air_limit = none }
  if change.air_limit is :set(seconds) { @air_limit = seconds }
}

// Expects that a mine has just the model's drawing, closures and air limit.
pub fn Model.expect_same_as(self, mine: Mine) {
  expect mine.junctions == Map.of(@junctions, each => (each.id, each))
  expect mine.tunnels == Map.of(@tunnels, each => (each.id, each))
  expect mine.closures == Set.of(@closed)
  expect mine.air_limit == @air_limit
}

// Whether an edit should be accepted. It says one thing about each id, its numbers are in range,
// it only removes what's there, and afterward nothing refers to what isn't.
pub fn Model.accepts(self, change: Change) -> Bool {
  is_unambiguous = names_once(change.junctions.map(new => new.id), change.removed_junctions)
    and names_once(change.tunnels.map(new => new.id), change.removed_tunnels)
    and not change.close.any(closure => change.reopen.has(closure))
  is_in_range = change.junctions.all(new => fits(new.crew, 0) and fits(new.refuge_capacity, 0))
    and change.tunnels.all(new => fits(new.forward_seconds, 1) and fits(new.back_seconds, 1))
  removes_what_exists = change.removed_junctions.all(id => @junctions.any(each => each.id == id))
    and change.removed_tunnels.all(id => @tunnels.any(each => each.id == id))

  var after = copy self
  after.apply(change)
  (ends, closable) = (after.junctions.map(junction => junction.id), after.closable())
  is_whole = after.tunnels.all(tunnel => ends.has(tunnel.from) and ends.has(tunnel.to))
    and (change.close + change.reopen).all(closure => closable.has(closure))
  has_good_limits = fits(after.air_limit, 1)
    and after.junctions.all(each => fits(each.air_limit, 1))
    and not after.junctions.any(each => each.air_limit is not none and each.crew is none)

  is_unambiguous and is_in_range and removes_what_exists and is_whole and has_good_limits
}

fn names_once<Id: Equal>(drawn: [Id], removed: [Id]) -> Bool {
  drawn.all(id => drawn.count(other => other == id) == 1 and not removed.has(id))
}

fn fits(number: Int?, least: Int) -> Bool { least <= (number else least) <= 2_147_483_647 }

// Returns the edit that draws a split by hand, or none if the split should be refused.
pub fn Model.by_hand(self, split: Split) -> Edit? {
  whole = try @tunnels.first_where(each => each.id == split.tunnel)
  is_in_use = @junctions.any(each => each.id == split.new_junction)
    or @tunnels.any(each => each.id == split.new_tunnel)
  if is_in_use or split.percent < 1 or split.percent > 99 { return none }

  forward = shares(whole.forward_seconds, split.percent)
  back = shares(whole.back_seconds, split.percent)
  if forward.0 == 0 or forward.1 == 0 or back.0 == 0 or back.1 == 0 { return none }

  (from, middle, to) = (whole.from, split.new_junction, whole.to)
  Edit {
    junctions: [Junction { id: middle }],
    tunnels: [
      Tunnel { id: whole.id, from, to: middle, forward_seconds: forward.0, back_seconds: back.0 },
      Tunnel {
        id: split.new_tunnel,
        from: middle,
        to,
        forward_seconds: forward.1,
        back_seconds: back.1,
      },
    ],
    close: if @closed.has(:tunnel(whole.id)) { [:tunnel(split.new_tunnel)] } else { [] },
  }
}

// Counts out the whole seconds that fit in a percentage of a time, and those that are left.
fn shares(time: Int?, percent: Int) -> (Int?, Int?) {
  seconds = time else return (none, none)
  var first = 0
  while (first + 1) * 100 <= seconds * percent { first += 1 }
  (first, seconds - first)
}

pub fn Model.closable(self) -> List<Closure> {
  refuges = @junctions.filter(junction => junction.refuge_capacity is not none)
  @tunnels.map(tunnel => Closure.tunnel(tunnel.id))
    + refuges.map(junction => Closure.refuge(junction.id))
}

pub fn Model.open_refuges(self) -> List<JunctionId> {
  refuges = @junctions.filter(junction => junction.refuge_capacity is not none)
  refuges.map(junction => junction.id).filter(id => not @closed.has(:refuge(id)))
}

pub fn Model.open_legs(self) -> List<Leg> {
  var legs = List<Leg>()
  for tunnel in @tunnels {
    if @closed.has(:tunnel(tunnel.id)) { continue }
    if tunnel.forward_seconds is some(seconds) {
      legs.push(Leg { tunnel: tunnel.id, from: tunnel.from, to: tunnel.to, seconds })
    }

    if tunnel.back_seconds is some(seconds) {
      legs.push(Leg { tunnel: tunnel.id, from: tunnel.to, to: tunnel.from, seconds })
    }
  }

  legs
}

pub fn Model.legs_avoiding(self, blockage: Blockage) -> List<Leg> {
  @open_legs().filter(leg => blockage != :tunnel(leg.tunnel) and blockage != :junction(leg.to))
}

// Works out each junction's time to refuge from nothing, by the method of Bellman and Ford.
pub fn fresh_times(refuges: [JunctionId], legs: [Leg]) -> Map<JunctionId, Int> {
  var times = Map.of(refuges, refuge => (refuge, 0))
  loop {
    var is_settled = true
    for leg in legs {
      seconds = leg.seconds + (times.get(leg.to) else continue)
      if times.get(leg.from) is some(known) and known <= seconds { continue }
      times[leg.from] = seconds
      is_settled = false
    }

    if is_settled { return times }
  }
}

pub fn Model.times(self) -> Map<JunctionId, Int> { fresh_times(@open_refuges(), @open_legs()) }

// Whether a junction may show this sign, given the model's times.
pub fn Model.is_right(self, times: Map<JunctionId, Int>, junction: JunctionId, sign: Sign) -> Bool {
  match sign {
    :cut_off => not times.has(junction)
    :at_refuge => @open_refuges().has(junction)
    :follow(tunnel) => @open_legs().any(
      leg => leg.tunnel == tunnel
        and leg.from == junction
        and times.get(leg.to) is some(rest)
        and times.get(junction) == leg.seconds + rest
    )
  }
}

// Walks the model's tunnels by these signs, and expects never to come to a junction twice.
pub fn Model.follow_signs(self, signs: Map<JunctionId, Sign>, start: JunctionId) -> Walk? {
  var at = start, seconds = 0, tunnels = List<TunnelId>(), seen = Set<JunctionId>()
  legs = @open_legs()
  while signs[at] is :follow(tunnel) {
    expect seen.add(at)
    leg = try legs.first_where(leg => leg.tunnel == tunnel and leg.from == at)
    (at, seconds) = (leg.to, seconds + leg.seconds)
    tunnels.push(tunnel)
  }

  if @open_refuges().has(at) { Walk { tunnels, refuge: at, seconds } } else { none }
}

// Returns the junctions that a blockage would cut off, by trying it.
pub fn Model.cut_off_by(self, blockage: Blockage) -> List<JunctionId> {
  legs = @legs_avoiding(blockage)
  (before, after) = (@times(), fresh_times(@open_refuges(), legs))
  @junctions.map(each => each.id).filter(id => before.has(id) and not after.has(id))
}

// Returns the tunnels and the junctions that could be blocked, in the order that a review has them.
pub fn Model.possible_blockages(self) -> List<Blockage> {
  tunnels = @tunnels.map(each => each.id).sorted()
  junctions = @junctions.map(each => each.id).filter(id => not @open_refuges().has(id))
  tunnels.map(id => Blockage.tunnel(id)) + junctions.map(id => Blockage.junction(id))
}

// Whether a crew comes to `first` before `second`, given that it has to pass both.
pub fn Model.comes_before(self, crew_at: JunctionId, first: Blockage, second: Blockage) -> Bool {
  legs = @legs_avoiding(first)
  goals = legs.filter(leg => second == :tunnel(leg.tunnel) or second == :junction(leg.to))
  not fresh_times(goals.map(leg => leg.from), legs).has(crew_at)
}

// Tries each blockage on a junction's signed walk, in the order that people would meet them.
pub fn Model.worst_blockage(self, start: JunctionId, signed: [TunnelId]) -> Briefing? {
  var worst: Briefing? = none, at = start, walked = 0
  for tunnel in signed {
    leg = @open_legs().first_where(leg => leg.tunnel == tunnel and leg.from == at)
      else panic("the signs can be followed")
    for blockage in [Blockage.tunnel(tunnel), Blockage.junction(leg.to)] {
      if blockage is :junction(id) and @open_refuges().has(id) { continue }
      if @escape(blockage, start, 0) is none { continue }

      met = Briefing { blockage, turning_point: at, escape: @escape(blockage, at, walked) }
      escape = met.escape else return met
      if escape.total_seconds > (worst?.escape?.total_seconds else 0) { worst = met }
    }

    (at, walked) = (leg.to, walked + leg.seconds)
  }

  worst
}

// Returns the quickest walk that avoids a blockage, for people who have walked for some time
// already.
fn Model.escape(self, blockage: Blockage, from: JunctionId, walked: Int) -> Escape? {
  legs = @legs_avoiding(blockage).sorted_by(leg => leg.tunnel)
  times = fresh_times(@open_refuges(), legs)
  var escape = Escape { tunnels: [], refuge: from, total_seconds: walked }
  while (try times.get(escape.refuge)) > 0 {
    at = escape.refuge
    leg = legs.first_where(leg => leg.from == at and times.get(leg.to) == times[at] - leg.seconds)
      else panic("some leg gave it that time")
    escape.tunnels.push(leg.tunnel)
    escape.refuge = leg.to
    escape.total_seconds += leg.seconds
  }

  escape
}

// The parts of a Change, which only borrows them.
pub data Edit {
  junctions: List<Junction> = [],
  tunnels: List<Tunnel> = [],
  removed_junctions: List<JunctionId> = [],
  removed_tunnels: List<TunnelId> = [],
  close: List<Closure> = [],
  reopen: List<Closure> = [],
  air_limit: AirLimitChange = :keep,
}

pub fn Edit.change(self) -> Change {
  Change {
    junctions: @junctions,
    tunnels: @tunnels,
    removed_junctions: @removed_junctions,
    removed_tunnels: @removed_tunnels,
    close: @close,
    reopen: @reopen,
    air_limit: @air_limit,
  }
}
