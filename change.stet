// An edit of a mine, which is checked as a whole before any of it is made.

import ./mine {
  Closure, Junction, JunctionId, Mine, Tunnel, TunnelId, differs_only_at, is_time, max_people,
  max_seconds,
}

// One edit. Its parts take effect together, so their order doesn't matter, and a tunnel can name a
// junction that the same edit adds.
pub data Change {
  // Junctions to add. One whose id is in use replaces the earlier one.
  junctions: [Junction] = [],
  // Tunnels to add or replace, likewise.
  tunnels: [Tunnel] = [],
  // A junction can only be removed if no tunnel will still end there.
  removed_junctions: [JunctionId] = [],
  removed_tunnels: [TunnelId] = [],
  close: [Closure] = [],
  reopen: [Closure] = [],
  air_limit: AirLimitChange = :keep,
}

// What an edit does to the plan's air limit, which is in seconds. `keep` is first, so that a change
// that C fills with zeros leaves the limit alone.
pub type AirLimitChange = keep | clear | set(Int)

// Returns the limit after the edit, given the one before it.
fn AirLimitChange.applied_to(self, before: Int?) -> Int? {
  match self {
    :keep => before
    :clear => none
    :set(seconds) => seconds
  }
}

// Why a call was refused.
pub type Problem =
  | unknown_junction(JunctionId)
  | unknown_tunnel(TunnelId)
  // The junction has no refuge to close or reopen.
  | no_refuge(JunctionId)
  // The junction can't be removed, since a tunnel ends there.
  | junction_in_use(JunctionId)
  // The call draws it twice, draws and removes it, closes and reopens it, or gives it two signs.
  | conflicting_junction(JunctionId)
  | conflicting_tunnel(TunnelId)
  // A walking time isn't from 1 to max_seconds.
  | bad_time(TunnelId)
  // A crew or a capacity isn't from 0 to max_people.
  | bad_headcount(JunctionId)
  // A sign's or a closure's `kind` is none of those that it can be. No such value can get into the
  // library, so it's planner.hpp that refuses these two.
  | bad_sign(JunctionId)
  | bad_closure
  // The plan's air limit, or a work area's own, isn't from 1 to max_seconds.
  | bad_plan_limit
  | bad_crew_limit(JunctionId)
  // The junction is given an air limit, but no crew.
  | limit_without_crew(JunctionId)
  // A split's new junction or new tunnel has an id that's in use.
  | junction_exists(JunctionId)
  | tunnel_exists(TunnelId)
  // A split's percentage isn't from 1 to 99.
  | bad_percentage
  // The split would give a part of this tunnel a time of 0 s.
  | part_too_short(TunnelId)

Problem is Shown {
  fn text(self) -> Text {
    match self {
      :unknown_junction(id) => "there's no junction {Int(id)}"
      :unknown_tunnel(id) => "there's no tunnel {Int(id)}"
      :no_refuge(id) => "junction {Int(id)} has no refuge"
      :junction_in_use(id) => "a tunnel still ends at junction {Int(id)}"
      :conflicting_junction(id) => "junction {Int(id)} is given more than once"
      :conflicting_tunnel(id) => "tunnel {Int(id)} is given more than once"
      :bad_time(id) => "tunnel {Int(id)}'s walking times must be from 1 to {max_seconds} seconds"
      :bad_headcount(id) => "junction {Int(id)}'s crew and capacity must be from 0 to {max_people}"
      :bad_sign(id) => "junction {Int(id)}'s sign is of no known kind"
      :bad_closure => "a closure is of neither a tunnel nor a refuge"
      :bad_plan_limit => "the plan's air limit must be from 1 to {max_seconds} seconds"
      :bad_crew_limit(id) =>
        "junction {Int(id)}'s air limit must be from 1 to {max_seconds} seconds"
      :limit_without_crew(id) => "junction {Int(id)} has an air limit but no crew"
      :junction_exists(id) => "there's already a junction {Int(id)}"
      :tunnel_exists(id) => "there's already a tunnel {Int(id)}"
      :bad_percentage => "a split's percentage must be from 1 to 99"
      :part_too_short(id) => "the split would give part of tunnel {Int(id)} a time of 0 seconds"
    }
  }
}

// Returns the problem in words, for the person who made the edit.
export fn Problem.message(self) -> Text { "{self}" }

pub spec fn Change.draws_junction(self, id: JunctionId) -> Bool {
  any junction in @junctions { junction.id == id }
}

pub spec fn Change.draws_tunnel(self, id: TunnelId) -> Bool {
  any tunnel in @tunnels { tunnel.id == id }
}

// All of the edit has been made, and whatever it doesn't name is as it was.
pub spec fn Change.is_recorded(self, before: Mine, after: Mine) -> Bool {
  @has_set_junctions(before.junctions, after.junctions)
    and @has_set_tunnels(before.tunnels, after.tunnels)
    and match @air_limit {
      :keep => after.air_limit == before.air_limit
      :clear => after.air_limit is none
      :set(seconds) => after.air_limit == seconds
    }
    and every closure: Closure {
      stays_closed =
        before.closures.has(closure) and after.can_keep(closure) and not @reopen.has(closure)
      after.closures.has(closure) == (@close.has(closure) or stays_closed)
    }
}

pub spec fn Change.has_set_junctions(
  self,
  before: Map<JunctionId, Junction>,
  after: Map<JunctionId, Junction>,
) -> Bool {
  every junction in @junctions { after.get(junction.id) == junction }
    and every id in @removed_junctions { not after.has(id) }
    and every id: JunctionId {
      @draws_junction(id) or @removed_junctions.has(id) or after.get(id) == before.get(id)
    }
}

pub spec fn Change.has_set_tunnels(
  self,
  before: Map<TunnelId, Tunnel>,
  after: Map<TunnelId, Tunnel>,
) -> Bool {
  every tunnel in @tunnels { after.get(tunnel.id) == tunnel }
    and every id in @removed_tunnels { not after.has(id) }
    and every id: TunnelId {
      @draws_tunnel(id) or @removed_tunnels.has(id) or after.get(id) == before.get(id)
    }
}

// Nothing is drawn twice, or both drawn and removed.
pub spec fn Change.names_each_once(self) -> Bool {
  every a in 0..@junctions.size {
    every b in 0..a { @junctions[a].id != @junctions[b].id }
  }
    and every a in 0..@tunnels.size {
      every b in 0..a { @tunnels[a].id != @tunnels[b].id }
    }
    and every junction in @junctions { not @removed_junctions.has(junction.id) }
    and every tunnel in @tunnels { not @removed_tunnels.has(tunnel.id) }
}

// The edit can be made in this mine. Its numbers are in range, it only removes what's there, and
// it leaves no tunnel or closure that refers to what isn't.
pub spec fn Change.is_valid(self, mine: Mine) -> Bool {
  @names_each_once()
    and every closure in @reopen { not @close.has(closure) }
    and every junction in @junctions {
      is_within(junction.crew, 0) and is_within(junction.refuge_capacity, 0)
    }
    and every tunnel in @tunnels {
      is_within(tunnel.forward_seconds, 1) and is_within(tunnel.back_seconds, 1)
    }
    and @has_valid_limits()
    and @removes_what_exists(mine)
    and every tunnel in @tunnels {
      @will_have(mine, tunnel.from) and @will_have(mine, tunnel.to)
    }
    and every id in @removed_junctions { @frees(mine, id) }
    and every closure in @close { @can_close(mine, closure) }
    and every closure in @reopen { @can_close(mine, closure) }
}

// Each air limit is in range, and is the plan's or a work area's.
pub spec fn Change.has_valid_limits(self) -> Bool {
  (if @air_limit is :set(seconds) { is_within(seconds, 1) } else { true })
    and every junction in @junctions {
      is_within(junction.air_limit, 1) and (junction.air_limit is none or junction.crew is not none)
    }
}

pub spec fn Change.removes_what_exists(self, mine: Mine) -> Bool {
  every id in @removed_junctions { mine.junctions.has(id) }
    and every id in @removed_tunnels { mine.tunnels.has(id) }
}

pub spec fn is_within(number: Int?, least: Int) -> Bool {
  if number is some(n) { least <= n <= 2_147_483_647 } else { true }
}

pub spec fn Change.will_have(self, mine: Mine, id: JunctionId) -> Bool {
  @draws_junction(id) or (mine.junctions.has(id) and not @removed_junctions.has(id))
}

// The edit removes or redraws every tunnel that ends at this junction.
pub spec fn Change.frees(self, mine: Mine, junction: JunctionId) -> Bool {
  every id, tunnel in mine.tunnels {
    if tunnel.ends_at(junction) { @removed_tunnels.has(id) or @draws_tunnel(id) }
  }
}

// There will be such a tunnel, or such a refuge, after the edit.
pub spec fn Change.can_close(self, mine: Mine, closure: Closure) -> Bool {
  match closure {
    :tunnel(id) => @draws_tunnel(id) or (mine.can_close(closure) and not @removed_tunnels.has(id))
    :refuge(id) => if @draws_junction(id) {
      any junction in @junctions { junction.id == id and junction.refuge_capacity is not none }
    } else {
      mine.can_close(closure) and not @removed_junctions.has(id)
    }
  }
}

// The edit names this junction, or a tunnel that ends there before it or afterward.
pub spec fn Change.touches(self, before: Mine, junction: JunctionId) -> Bool {
  @draws_junction(junction)
    or @removed_junctions.has(junction)
    or any id in @removed_tunnels { before.is_end(junction, id) }
    or any tunnel in @tunnels {
      tunnel.ends_at(junction) or before.is_end(junction, tunnel.id)
    }
    or any closure in @close { before.borders(junction, closure) }
    or any closure in @reopen { before.borders(junction, closure) }
}

// Returns the junctions that the edit draws and the mine doesn't have yet.
pub fn Change.new_junctions(self, mine: Mine) -> Set<JunctionId> {
  claim every id: JunctionId {
    result.has(id) == (@draws_junction(id) and not mine.junctions.has(id))
  }

  var added = Set<JunctionId>()
  for at, junction in @junctions {
    invariant every id in added { not mine.junctions.has(id) and @draws_junction(id) }
    invariant every each in @junctions[..at] { mine.junctions.has(each.id) or added.has(each.id) }

    if not mine.junctions.has(junction.id) { added.add(junction.id) }
  }

  added
}

// Makes the edit, and returns the junctions whose refuge or exits it may have changed.
pub fn Change.apply_to(self, edit mine: Mine) -> Set<JunctionId> fails Problem {
  proved require mine.is_whole()
  claim if fails { identical(mine, old mine) }
  claim succeeds == @is_valid(old mine)
  claim if succeeds { @is_recorded(old mine, mine) and mine.is_whole() }
  claim if succeeds { differs_only_at(old mine, mine, result) }
  claim if succeeds {
    every junction in result { @touches(old mine, junction) }
  }

  @check(mine)

  mine.set_air_limit(@air_limit.applied_to(mine.air_limit))
  var affected = Set<JunctionId>()
  @set_junctions(edit mine, edit affected)
  @set_tunnels(edit mine, edit affected)
  @set_closures(edit mine, edit affected)
  affected
}

fn Change.set_junctions(self, edit mine: Mine, edit affected: Set<JunctionId>) {
  proved require @names_each_once()
  proved require every junction in @junctions { junction.has_valid_headcounts() }
  claim differs_only_at(old mine, mine, affected) and affected.has_all(old affected)
  claim every id in affected {
    (old affected).has(id) or @draws_junction(id) or @removed_junctions.has(id)
  }

  claim @has_set_junctions(old mine.junctions, mine.junctions)
  claim identical(mine.tunnels, old mine.tunnels)
  claim every closure: Closure {
    is_removed = closure is :refuge(id) and @removed_junctions.has(id)
    mine.closures.has(closure) == ((old mine).closures.has(closure) and not is_removed)
  }

  for at, id in @removed_junctions {
    // Without this and the next loop's invariants, the proof needs a long search.
    invariant every each: JunctionId {
      mine.junctions.get(each)
        == if @removed_junctions[..at].has(each) { none } else { (old mine).junctions.get(each) }
    }

    mine.remove_junction(id, edit affected)
  }

  for at, junction in @junctions {
    // What has been drawn is there, and the rest is as the first loop left it.
    invariant every each in @junctions[..at] { mine.junctions.get(each.id) == each }
    invariant every id in @removed_junctions { not mine.junctions.has(id) }
    invariant every id: JunctionId {
      @draws_junction(id)
        or @removed_junctions.has(id)
        or mine.junctions.get(id) == (old mine).junctions.get(id)
    }

    mine.draw_junction(junction, edit affected)
  }
}

fn Change.set_tunnels(self, edit mine: Mine, edit affected: Set<JunctionId>) {
  proved require @names_each_once()
  proved require every tunnel in @tunnels { tunnel.has_valid_times() }
  claim differs_only_at(old mine, mine, affected) and affected.has_all(old affected)
  claim every junction in affected { (old affected).has(junction) or @touches(old mine, junction) }
  claim @has_set_tunnels(old mine.tunnels, mine.tunnels)
  claim identical(mine.junctions, old mine.junctions)
  claim every closure: Closure {
    is_removed = closure is :tunnel(id) and @removed_tunnels.has(id)
    mine.closures.has(closure) == ((old mine).closures.has(closure) and not is_removed)
  }

  for at, id in @removed_tunnels {
    invariant every each: TunnelId {
      mine.tunnels.get(each)
        == if @removed_tunnels[..at].has(each) { none } else { (old mine).tunnels.get(each) }
    }

    invariant every junction in affected {
      (old affected).has(junction) or @touches(old mine, junction)
    }

    mine.remove_tunnel(id, edit affected)
  }

  for at, tunnel in @tunnels {
    // What has been drawn is there, and what was removed stays so.
    invariant every each in @tunnels[..at] { mine.tunnels.get(each.id) == each }
    invariant every id in @removed_tunnels { not mine.tunnels.has(id) }
    invariant every junction in affected {
      (old affected).has(junction) or @touches(old mine, junction)
    }

    invariant every id, each in mine.tunnels {
      (old mine).tunnels.get(id) == each or @tunnels.has(each)
    }

    mine.draw_tunnel(tunnel, edit affected)
  }
}

fn Change.set_closures(self, edit mine: Mine, edit affected: Set<JunctionId>) {
  claim differs_only_at(old mine, mine, affected) and affected.has_all(old affected)
  claim every junction in affected {
    (old affected).has(junction)
      or any closure in @close { mine.borders(junction, closure) }
      or any closure in @reopen { mine.borders(junction, closure) }
  }

  claim identical(mine.junctions, old mine.junctions) and identical(mine.tunnels, old mine.tunnels)
  claim every closure: Closure {
    mine.closures.has(closure)
      == (@close.has(closure) or ((old mine).closures.has(closure) and not @reopen.has(closure)))
  }

  for closure in @reopen { mine.set_closed(closure, false, edit affected) }
  for closure in @close { mine.set_closed(closure, true, edit affected) }
}

// What an edit does to the drawing, by id. It has none for whatever the edit removes.
type Redrawn { junctions: Map<JunctionId, Junction?>, tunnels: Map<TunnelId, Tunnel?> }

spec fn Redrawn.has_junctions_of(self, change: Change) -> Bool {
  every junction in change.junctions {
    @junctions.get(junction.id) is some(drawn) and drawn == junction
  }
    and every id in change.removed_junctions { @junctions.get(id) is some(none) }
    and every id, _ in @junctions {
      change.draws_junction(id) or change.removed_junctions.has(id)
    }
}

spec fn Redrawn.has_tunnels_of(self, change: Change) -> Bool {
  every tunnel in change.tunnels { @tunnels.get(tunnel.id) is some(drawn) and drawn == tunnel }
    and every id in change.removed_tunnels { @tunnels.get(id) is some(none) }
    and every id, _ in @tunnels { change.draws_tunnel(id) or change.removed_tunnels.has(id) }
}

fn Change.check(self, mine: Mine) fails Problem {
  claim succeeds == @is_valid(mine)
  claim if succeeds {
    every tunnel in @tunnels { tunnel.has_valid_times() }
  }

  for junction in @junctions {
    if not junction.has_valid_headcounts() { fail :bad_headcount(junction.id) }
  }

  for tunnel in @tunnels {
    if not tunnel.has_valid_times() { fail :bad_time(tunnel.id) }
  }

  @check_limits()
  redrawn = @redrawn(mine)
  for tunnel in @tunnels {
    _ = redrawn.junction(mine, tunnel.from)
    _ = redrawn.junction(mine, tunnel.to)
  }

  prove every tunnel in @tunnels {
    @will_have(mine, tunnel.from) and @will_have(mine, tunnel.to)
  }

  // A junction may be named many times, and its tunnels are only looked over once.
  for id in Set.of(@removed_junctions) {
    if not mine.tunnels_at(id).all(tunnel => redrawn.tunnels.has(tunnel)) {
      fail :junction_in_use(id)
    }
  }

  prove every id in @removed_junctions { @frees(mine, id) }

  closing = Set.of(@close)
  for at, closure in @close {
    invariant every each in @close[..at] { @can_close(mine, each) }

    redrawn.check_exists(mine, closure)
  }

  for at, closure in @reopen {
    invariant every each in @reopen[..at] { @can_close(mine, each) and not @close.has(each) }

    redrawn.check_exists(mine, closure)
    if closing.has(closure) { fail conflict_over(closure) }
  }
}

fn Change.check_limits(self) fails Problem {
  claim succeeds == @has_valid_limits()

  if @air_limit is :set(seconds) and not is_time(seconds) { fail :bad_plan_limit }
  for junction in @junctions {
    if junction.air_limit is none { continue }
    if not is_time(junction.air_limit) { fail :bad_crew_limit(junction.id) }
    if junction.crew is none { fail :limit_without_crew(junction.id) }
  }
}

fn conflict_over(closure: Closure) -> Problem {
  match closure {
    :tunnel(id) => :conflicting_tunnel(id)
    :refuge(id) => :conflicting_junction(id)
  }
}

fn Change.redrawn(self, mine: Mine) -> Redrawn fails Problem {
  claim succeeds == (@names_each_once() and @removes_what_exists(mine))
  claim if succeeds {
    result.has_junctions_of(self) and result.has_tunnels_of(self)
  }

  var redrawn = Redrawn { junctions: Map(), tunnels: Map() }
  for id in @removed_junctions {
    if not mine.junctions.has(id) { fail :unknown_junction(id) }
    redrawn.junctions[id] = none
  }

  for id in @removed_tunnels {
    if not mine.tunnels.has(id) { fail :unknown_tunnel(id) }
    redrawn.tunnels[id] = none
  }

  for at, junction in @junctions {
    invariant redrawn.has_junctions_of(Change {
      junctions: @junctions[..at],
      removed_junctions: @removed_junctions,
    })

    if redrawn.junctions.has(junction.id) { fail :conflicting_junction(junction.id) }
    redrawn.junctions[junction.id] = junction
  }

  for at, tunnel in @tunnels {
    invariant redrawn.has_tunnels_of(Change {
      tunnels: @tunnels[..at],
      removed_tunnels: @removed_tunnels,
    })

    if redrawn.tunnels.has(tunnel.id) { fail :conflicting_tunnel(tunnel.id) }
    redrawn.tunnels[tunnel.id] = tunnel
  }

  redrawn
}

// Returns a junction as it will be after the edit.
fn Redrawn.junction(self, mine: Mine, id: JunctionId) -> Junction fails Problem {
  junction = if @junctions.get(id) is some(drawn) { drawn } else { mine.junctions.get(id) }
  junction else fail :unknown_junction(id)
}

fn Redrawn.check_exists(self, mine: Mine, closure: Closure) fails Problem {
  match closure {
    :tunnel(id) => {
      tunnel = if @tunnels.get(id) is some(drawn) { drawn } else { mine.tunnels.get(id) }
      if tunnel is none { fail :unknown_tunnel(id) }
    }
    :refuge(id) => if @junction(mine, id).refuge_capacity is none { fail :no_refuge(id) }
  }
}
