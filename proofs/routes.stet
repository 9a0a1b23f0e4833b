// What follows for whole walks, once each junction's route agrees with its neighbours'.

part of routes

// No walk from a junction beats the time that its route gives.
pub proof fn no_walk_is_quicker(
  routes: Routes,
  mine: Mine,
  start: JunctionId,
  tunnels: [TunnelId],
) {
  require routes.fit(mine)
  claim if mine.arrival(start, tunnels) is some(end) and routes.seconds(end.at) is some(rest) {
    routes.seconds(start) is some(seconds) and seconds <= end.seconds + rest
  }

  if tunnels.size > 0 {
    no_walk_is_quicker(routes, mine, start, tunnels[..tunnels.size - 1])
  }
}

// A mine has only one set of right times, however they were found.
pub proof fn is_no_slower(a: Routes, a_mine: Mine, b: Routes, b_mine: Mine, junction: JunctionId) {
  require a.fit(a_mine), b.fit(b_mine), a_mine.differs_only_in_limits(b_mine)
  claim if b.seconds(junction) is some(limit) {
    a.seconds(junction) is some(seconds) and seconds <= limit
  }

  decreases b.seconds(junction) else 0

  prove b.is_backed(b_mine, junction) and a.is_unbeaten(a_mine, junction)

  if b.sign(junction) is :follow(tunnel) and b_mine.exit(junction, tunnel) is some(exit) {
    is_no_slower(a, a_mine, b, b_mine, exit.to)
    prove a_mine.exit(junction, tunnel) == exit
    prove a.gains_nothing_by(a_mine, junction, tunnel)
  }
}

pub proof fn walk_ends_at_refuge(routes: Routes, mine: Mine, start: JunctionId) {
  require routes.fit(mine), routes.seconds(start) is not none
  claim mine.is_open_refuge(routes.end_of_walk(mine, start))
  decreases routes.seconds(start) else 0

  if routes.sign(start) is :follow(tunnel) and mine.exit(start, tunnel) is some(exit) {
    walk_ends_at_refuge(routes, mine, exit.to)
  }
}

// Routes that fitted a mine still do once both have been split.
pub proof fn split_keeps_fit(was: Routes, before: Mine, now: Routes, after: Mine, split: Split) {
  require before.is_whole(), was.fit(before), split.is_valid(before)
  require split.is_recorded(before, after)
  require now.have_taken(was, after, split, before.tunnels[split.tunnel].to)
  claim now.fit(after)

  prove every junction: JunctionId { now.is_backed(after, junction) } by {
    prove was.is_backed(before, junction)
  }

  prove every junction: JunctionId {
    every tunnel: TunnelId { now.gains_nothing_by(after, junction, tunnel) }
  }
}

// A walk that passes the new junction of a split goes on to where it went before.
pub proof fn split_keeps_refuge(
  was: Routes,
  before: Mine,
  now: Routes,
  after: Mine,
  split: Split,
  start: JunctionId,
) {
  require before.is_whole(), was.fit(before), split.is_valid(before), start != split.new_junction
  require split.is_recorded(before, after), now.fit(after)
  require now.have_taken(was, after, split, before.tunnels[split.tunnel].to)
  claim now.end_of_walk(after, start) == was.end_of_walk(before, start)
  decreases was.seconds(start) else 0

  prove was.is_backed(before, start) and now.is_backed(after, start)

  if was.sign(start) is :follow(tunnel) and before.exit(start, tunnel) is some(exit) {
    split_keeps_refuge(was, before, now, after, split, exit.to)
    if tunnel == split.tunnel {
      prove now.is_backed(after, split.new_junction)
      prove now.sign(split.new_junction) is :follow(onward)
        and after.exit(split.new_junction, onward)?.to == exit.to
      prove now.end_of_walk(after, split.new_junction) == now.end_of_walk(after, exit.to)
    }
  }
}
