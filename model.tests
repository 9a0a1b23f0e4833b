// A slow and plain planner, written from the spec, and random edits to compare the library with it.
// It calls none of the library's code.

import random

import ./change { Change }
import ./helpers { j, t }
import ./mine { Closure, Junction, JunctionId, Tunnel, TunnelId }

pub data Model {
  junctions: List<Junction> = [],
  tunnels: List<Tunnel> = [],
  closed: List<Closure> = [],
}

// One direction of a tunnel.
pub data Leg { tunnel: TunnelId, from: JunctionId, to: JunctionId, seconds: Int }

// Makes an edit, which has to be a valid one.
pub fn Model.apply(edit self, change: Change) {
  @junctions.retain(
    kept => not change.removed_junctions.has(kept.id)
      and change.junctions.all(new => new.id != kept.id)
  )
  @junctions.extend(change.junctions)
  @junctions.sort_by(junction => junction.id)
  @tunnels.retain(
    kept => not change.removed_tunnels.has(kept.id) and change.tunnels.all(new => new.id != kept.id)
  )
  @tunnels.extend(change.tunnels)

  closable = @closable()
  @closed.extend(change.close)
  @closed.retain(closure => closable.has(closure) and not change.reopen.has(closure))
}

fn Model.closable(self) -> List<Closure> {
  refuges = @junctions.filter(junction => junction.refuge_capacity is not none)
  @tunnels.map(tunnel => Closure.tunnel(tunnel.id))
    + refuges.map(junction => Closure.refuge(junction.id))
}

pub fn Model.open_refuges(self) -> List<JunctionId> {
  refuges = @junctions.filter(junction => junction.refuge_capacity is not none)
  refuges.map(junction => junction.id).filter(id => not @closed.has(:refuge(id)))
}

pub fn Model.open_legs(self) -> List<Leg> {
  var legs = List<Leg>()
  for tunnel in @tunnels {
    if @closed.has(:tunnel(tunnel.id)) { continue }
    if tunnel.forward_seconds is some(seconds) {
      legs.push(Leg { tunnel: tunnel.id, from: tunnel.from, to: tunnel.to, seconds })
    }

    if tunnel.back_seconds is some(seconds) {
      legs.push(Leg { tunnel: tunnel.id, from: tunnel.to, to: tunnel.from, seconds })
    }
  }

  legs
}

// Works out each junction's time to refuge from nothing, by the method of Bellman and Ford.
pub fn fresh_times(refuges: [JunctionId], legs: [Leg]) -> Map<JunctionId, Int> {
  var times = Map.of(refuges, refuge => (refuge, 0))
  loop {
    var is_settled = true
    for leg in legs {
      seconds = leg.seconds + (times.get(leg.to) else continue)
      if times.get(leg.from) is some(known) and known <= seconds { continue }
      times[leg.from] = seconds
      is_settled = false
    }

    if is_settled { return times }
  }
}

pub fn Model.times(self) -> Map<JunctionId, Int> { fresh_times(@open_refuges(), @open_legs()) }

// The parts of a Change, which only borrows them.
pub data Edit {
  junctions: List<Junction> = [],
  tunnels: List<Tunnel> = [],
  removed_junctions: List<JunctionId> = [],
  removed_tunnels: List<TunnelId> = [],
  close: List<Closure> = [],
  reopen: List<Closure> = [],
}

pub fn Edit.change(self) -> Change {
  Change {
    junctions: @junctions,
    tunnels: @tunnels,
    removed_junctions: @removed_junctions,
    removed_tunnels: @removed_tunnels,
    close: @close,
    reopen: @reopen,
  }
}

// Returns a valid edit of a mine that has up to `size` junctions. Each id has a chance of one in
// `odds` of being drawn. Times are short, so that many routes tie.
pub fn Model.random_edit(self, edit rng: random.Rng, size: Int, odds: Int) -> Edit {
  var new = Edit {}
  for id in 0..size {
    if rng.below(odds) == 0 {
      new.junctions.push(Junction {
        id: j(id),
        refuge_capacity: maybe(edit rng, 20, 0, 9),
        crew: maybe(edit rng, 50, 0, 5),
      })
    } else if rng.below(odds * 6) == 0 and @junctions.any(junction => junction.id == j(id)) {
      new.removed_junctions.push(j(id))
    }
  }

  var after = copy self
  after.apply(new.change())
  ends = after.junctions.map(junction => junction.id)
  for id in 0..size * 2 {
    if rng.below(odds) == 0 and rng.choice(ends) is some(from) and rng.choice(ends) is some(to) {
      new.tunnels.push(Tunnel {
        id: t(id),
        from,
        to,
        forward_seconds: maybe(edit rng, 85, 1, 3),
        back_seconds: maybe(edit rng, 85, 1, 3),
      })
    } else if @tunnels.first_where(tunnel => tunnel.id == t(id)) is some(tunnel) {
      is_loose = not ends.has(tunnel.from) or not ends.has(tunnel.to)
      if is_loose or rng.below(odds * 6) == 0 { new.removed_tunnels.push(tunnel.id) }
    }
  }

  after.apply(new.change())
  for closure in after.closable() {
    if rng.below(odds * 2) == 0 {
      new.close.push(closure)
    } else if rng.below(odds) == 0 {
      new.reopen.push(closure)
    }
  }

  new
}

fn maybe(edit rng: random.Rng, percent: Int, low: Int, high: Int) -> Int? {
  if rng.below(100) < percent { low + rng.below(high - low + 1) } else { none }
}
