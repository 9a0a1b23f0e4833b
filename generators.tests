// Random mines, edits and splits, valid or not, on which the library is compared with the model.

import random

import ./change { Change }
import ./helpers { j, t }
import ./mine { Closure, Junction, Tunnel }
import ./model { Edit, Model }
import ./split { Split }

// How a random mine is loaded and then edited. Its junctions' ids are below `size`.
pub data Session {
  size: Int,
  // Whether the load comes from `random_workings`, or from an edit that draws every id.
  is_long_and_thin: Bool = false,
  // How many edits follow the load.
  edits: Int,
  // An edit's odds for `random_edit` are these, and up to `extra_odds` more.
  odds: Int,
  extra_odds: Int = 0,
  // If there's one, the load and every second edit set an air limit of up to this many seconds.
  longest_limit: Int? = none,
}

// Calls `try_edit` with the load and then with each edit, and with the model as it is afterward.
pub fn Session.run<E>(self, seed: u32, try_edit: fn(Change, Model) fails E) {
  var rng = random.new(seed), model = Model {}
  for step in 0..=@edits {
    var next = if step > 0 {
      odds = @odds + rng.below(@extra_odds + 1)
      random_edit(edit rng, model, @size, odds)
    } else if @is_long_and_thin {
      random_workings(edit rng, @size)
    } else {
      random_edit(edit rng, model, @size, 1)
    }

    if step % 2 == 0 and @longest_limit is some(longest) {
      next.air_limit = :set(1 + rng.below(longest))
    }

    model.apply(next.change())
    try_edit(next.change(), model)
  }
}

// Returns a valid edit of a mine whose junctions' ids are below `size`. Each id has a chance of one
// in `odds` of being drawn. Times are short, so that many routes tie.
pub fn random_edit(edit rng: random.Rng, model: Model, size: Int, odds: Int) -> Edit {
  var new = Edit {}
  for id in 0..size {
    if rng.below(odds) == 0 {
      crew = maybe(edit rng, 50, 0, 5)
      new.junctions.push(Junction {
        id: j(id),
        refuge_capacity: maybe(edit rng, 20, 0, 9),
        crew,
        air_limit: if crew is none { none } else { maybe(edit rng, 30, 1, 9) },
      })
    } else if rng.below(odds * 6) == 0 and model.junctions.any(junction => junction.id == j(id)) {
      new.removed_junctions.push(j(id))
    }
  }

  var after = copy model
  after.apply(new.change())
  ends = after.junctions.map(junction => junction.id)
  for id in 0..size * 2 {
    if rng.below(odds) == 0 and rng.choice(ends) is some(from) and rng.choice(ends) is some(to) {
      new.tunnels.push(Tunnel {
        id: t(id),
        from,
        to,
        forward_seconds: maybe(edit rng, 85, 1, 3),
        back_seconds: maybe(edit rng, 85, 1, 3),
      })
    } else if model.tunnels.first_where(tunnel => tunnel.id == t(id)) is some(tunnel) {
      is_loose = not ends.has(tunnel.from) or not ends.has(tunnel.to)
      if is_loose or rng.below(odds * 6) == 0 { new.removed_tunnels.push(tunnel.id) }
    }
  }

  after.apply(new.change())
  for closure in after.closable() {
    if rng.below(odds * 2) == 0 {
      new.close.push(closure)
    } else if rng.below(odds) == 0 {
      new.reopen.push(closure)
    }
  }

  if rng.below(3) == 0 {
    new.air_limit = if maybe(edit rng, 80, 1, 9) is some(seconds) { :set(seconds) } else { :clear }
  }

  // The library keeps things in the order that it's given them, which mustn't show in its answers.
  rng.shuffle(edit new.junctions)
  rng.shuffle(edit new.tunnels)
  new
}

// Returns a split that's often valid, and may not be. Its ids are among those of `random_edit`.
pub fn random_split(edit rng: random.Rng, model: Model, size: Int) -> Split {
  junctions = List.filled_by(size, id => j(id))
  tunnels = List.filled_by(size * 2, id => t(id))
  is_drawn = Set.of(model.tunnels.map(tunnel => tunnel.id))
  Split {
    tunnel: mostly(edit rng, tunnels, id => is_drawn.has(id)),
    new_junction: mostly(edit rng, junctions, id => model.junctions.all(each => each.id != id)),
    new_tunnel: mostly(edit rng, tunnels, id => not is_drawn.has(id)),
    percent: if rng.below(2) == 0 { 50 } else { rng.below(103) - 1 },
  }
}

// Chooses an id, which is usually one that suits.
fn mostly<Id: Plain>(edit rng: random.Rng, ids: [Id], suits: fn(Id) -> Bool) -> Id {
  if rng.below(10) > 0 and rng.choice(ids.filter(id => suits(id))) is some(id) { return id }
  ids[rng.below(ids.size)]
}

// Returns the drawing of a long, thin mine, with few refuges and few ways round. Its walks have
// many more legs than those of `random_edit`, and their times may be even or far from it.
pub fn random_workings(edit rng: random.Rng, size: Int) -> Edit {
  var new = Edit {}
  longest = 1 + rng.below(20)
  for id in 0..size {
    new.junctions.push(Junction {
      id: j(id),
      refuge_capacity: maybe(edit rng, if id == 0 { 100 } else { 3 }, 0, 9),
      crew: maybe(edit rng, 50, 0, 5),
    })
  }

  for id in 1..size + rng.below(size) {
    from = if id < size { id } else { rng.below(size) }
    to = if id < size { id - 1 - rng.below(min(id, 3)) } else { rng.below(size) }
    new.tunnels.push(Tunnel {
      id: t(id),
      from: j(from),
      to: j(to),
      forward_seconds: maybe(edit rng, 97, 1, if id < size { longest } else { longest * 9 }),
      back_seconds: maybe(edit rng, 85, 1, longest * 3),
    })
  }

  new
}

// Makes one slip in an edit, as a person might: it leaves a part out, or adds one without looking
// at the mine. The edit may still be valid.
pub fn slip(edit rng: random.Rng, edit new: Edit, size: Int) {
  (place, other, way) = (j(rng.below(size)), j(rng.below(size)), t(rng.below(size * 2)))
  closure: Closure = if rng.below(2) == 0 { :tunnel(way) } else { :refuge(place) }
  match rng.below(11) {
    0 => _ = new.junctions.pop()
    1 => _ = new.tunnels.pop()
    2 => _ = new.removed_tunnels.pop()
    3 => new.removed_junctions.push(place)
    4 => new.removed_tunnels.push(way)
    5 => new.close.push(closure)
    6 => new.reopen.push(closure)
    7 => new.junctions.push(Junction {
      id: place,
      refuge_capacity: near_a_limit(edit rng),
      crew: near_a_limit(edit rng),
    })
    8 => new.junctions.push(Junction {
      id: place,
      crew: maybe(edit rng, 50, 0, 1),
      air_limit: near_a_limit(edit rng),
    })
    9 => if near_a_limit(edit rng) is some(seconds) { new.air_limit = :set(seconds) }
    else => new.tunnels.push(Tunnel {
      id: way,
      from: place,
      to: other,
      forward_seconds: near_a_limit(edit rng),
      back_seconds: near_a_limit(edit rng),
    })
  }
}

fn near_a_limit(edit rng: random.Rng) -> Int? {
  if rng.below(2) == 0 { none } else { rng.choice([-1, 0, 1, 2_147_483_647, 2_147_483_648]) }
}

fn maybe(edit rng: random.Rng, percent: Int, low: Int, high: Int) -> Int? {
  if rng.below(100) < percent { low + rng.below(high - low + 1) } else { none }
}
