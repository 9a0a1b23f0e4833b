// An edit of a mine, which is checked as a whole before any of it is made.

import ./mine {
  Closure, Junction, JunctionId, Mine, Tunnel, TunnelId, differs_only_at, max_seconds,
}

// The largest crew or refuge. With this limit, no total of people can overflow.
export const max_people = 2_147_483_647

// One edit. Its parts take effect together, so their order doesn't matter, and a tunnel can name a
// junction that the same edit adds.
pub data Change {
  // Junctions to add. One whose id is in use replaces the earlier one.
  junctions: [Junction] = [],
  // Tunnels to add or replace, likewise.
  tunnels: [Tunnel] = [],
  // A junction can only be removed if no tunnel will still end there.
  removed_junctions: [JunctionId] = [],
  removed_tunnels: [TunnelId] = [],
  close: [Closure] = [],
  reopen: [Closure] = [],
}

// Why a call was refused.
pub type Problem =
  | unknown_junction(JunctionId)
  | unknown_tunnel(TunnelId)
  // The junction has no refuge to close or reopen.
  | no_refuge(JunctionId)
  // The junction can't be removed, since a tunnel ends there.
  | junction_in_use(JunctionId)
  // The call draws it twice, draws and removes it, closes and reopens it, or gives it two signs.
  | conflicting_junction(JunctionId)
  | conflicting_tunnel(TunnelId)
  // A walking time isn't from 1 to max_seconds.
  | bad_time(TunnelId)
  // A crew or a capacity isn't from 0 to max_people.
  | bad_headcount(JunctionId)

Problem is Shown {
  fn text(self) -> Text {
    match self {
      :unknown_junction(id) => "there's no junction {Int(id)}"
      :unknown_tunnel(id) => "there's no tunnel {Int(id)}"
      :no_refuge(id) => "junction {Int(id)} has no refuge"
      :junction_in_use(id) => "a tunnel still ends at junction {Int(id)}"
      :conflicting_junction(id) => "junction {Int(id)} is given more than once"
      :conflicting_tunnel(id) => "tunnel {Int(id)} is given more than once"
      :bad_time(id) => "tunnel {Int(id)}'s walking times must be from 1 to {max_seconds} seconds"
      :bad_headcount(id) => "junction {Int(id)}'s crew and capacity must be from 0 to {max_people}"
    }
  }
}

// Returns the problem in words, for the person who made the edit.
export fn Problem.message(self) -> Text { "{self}" }

// Makes the edit, and returns the junctions whose refuge or exits it may have changed.
pub fn Change.apply_to(self, edit mine: Mine) -> Set<JunctionId> fails Problem {
  claim if fails { identical(mine, old mine) }
  claim if succeeds { differs_only_at(old mine, mine, result) }
  claim if succeeds {
    every closure in @close { mine.closures.has(closure) }
  }

  @check(mine)

  var affected = Set<JunctionId>()
  for id in @removed_tunnels { mine.remove_tunnel(id, edit affected) }
  for id in @removed_junctions { mine.remove_junction(id, edit affected) }
  for junction in @junctions { mine.draw_junction(junction, edit affected) }
  for tunnel in @tunnels { mine.draw_tunnel(tunnel, edit affected) }
  for closure in @reopen { mine.set_closed(closure, false, edit affected) }
  for closure in @close { mine.set_closed(closure, true, edit affected) }
  affected
}

// What an edit does to the drawing, by id. It has none for whatever the edit removes.
type Redrawn { junctions: Map<JunctionId, Junction?>, tunnels: Map<TunnelId, Tunnel?> }

fn Change.check(self, mine: Mine) fails Problem {
  claim if succeeds {
    every tunnel in @tunnels { tunnel.has_valid_times() }
  }

  for junction in @junctions {
    if not is_headcount(junction.refuge_capacity) or not is_headcount(junction.crew) {
      fail :bad_headcount(junction.id)
    }
  }

  for tunnel in @tunnels {
    if not tunnel.has_valid_times() { fail :bad_time(tunnel.id) }
  }

  redrawn = @redrawn(mine)
  for tunnel in @tunnels {
    _ = redrawn.junction(mine, tunnel.from)
    _ = redrawn.junction(mine, tunnel.to)
  }

  for id in @removed_junctions {
    if not mine.tunnels_at(id).all(tunnel => redrawn.tunnels.has(tunnel)) {
      fail :junction_in_use(id)
    }
  }

  closing = Set.of(@close)
  for closure in @close { redrawn.check_exists(mine, closure) }
  for closure in @reopen {
    redrawn.check_exists(mine, closure)
    if closing.has(closure) { fail conflict_over(closure) }
  }
}

fn is_headcount(people: Int?) -> Bool {
  if people is some(n) { 0 <= n <= max_people } else { true }
}

fn conflict_over(closure: Closure) -> Problem {
  match closure {
    :tunnel(id) => :conflicting_tunnel(id)
    :refuge(id) => :conflicting_junction(id)
  }
}

fn Change.redrawn(self, mine: Mine) -> Redrawn fails Problem {
  var redrawn = Redrawn { junctions: Map(), tunnels: Map() }
  for id in @removed_junctions {
    if not mine.junctions.has(id) { fail :unknown_junction(id) }
    redrawn.junctions[id] = none
  }

  for id in @removed_tunnels {
    if not mine.tunnels.has(id) { fail :unknown_tunnel(id) }
    redrawn.tunnels[id] = none
  }

  for junction in @junctions {
    if redrawn.junctions.has(junction.id) { fail :conflicting_junction(junction.id) }
    redrawn.junctions[junction.id] = junction
  }

  for tunnel in @tunnels {
    if redrawn.tunnels.has(tunnel.id) { fail :conflicting_tunnel(tunnel.id) }
    redrawn.tunnels[tunnel.id] = tunnel
  }

  redrawn
}

// Returns a junction as it will be after the edit.
fn Redrawn.junction(self, mine: Mine, id: JunctionId) -> Junction fails Problem {
  junction = if @junctions.get(id) is some(drawn) { drawn } else { mine.junctions.get(id) }
  junction else fail :unknown_junction(id)
}

fn Redrawn.check_exists(self, mine: Mine, closure: Closure) fails Problem {
  match closure {
    :tunnel(id) => {
      tunnel = if @tunnels.get(id) is some(drawn) { drawn } else { mine.tunnels.get(id) }
      if tunnel is none { fail :unknown_tunnel(id) }
    }
    :refuge(id) => if @junction(mine, id).refuge_capacity is none { fail :no_refuge(id) }
  }
}
