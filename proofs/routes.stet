// What follows for whole walks, once each junction's route agrees with its neighbours'.

part of routes

// No walk from a junction beats the time that its route gives.
proof fn no_walk_is_quicker(routes: Routes, mine: Mine, start: JunctionId, tunnels: [TunnelId]) {
  require routes.fit(mine)
  claim if mine.arrival(start, tunnels) is some(end) and routes.seconds(end.at) is some(rest) {
    routes.seconds(start) is some(seconds) and seconds <= end.seconds + rest
  }

  if tunnels.size > 0 {
    no_walk_is_quicker(routes, mine, start, tunnels[..tunnels.size - 1])
  }
}

// A mine has only one set of right times, however they were found.
pub proof fn is_no_slower(a: Routes, a_mine: Mine, b: Routes, b_mine: Mine, junction: JunctionId) {
  require a.fit(a_mine), b.fit(b_mine), a_mine.differs_only_in_limits(b_mine)
  claim if b.seconds(junction) is some(limit) {
    a.seconds(junction) is some(seconds) and seconds <= limit
  }

  decreases b.seconds(junction) else 0

  prove b.is_backed(b_mine, junction) and a.is_unbeaten(a_mine, junction)

  if b.sign(junction) is :follow(tunnel) and b_mine.exit(junction, tunnel) is some(exit) {
    is_no_slower(a, a_mine, b, b_mine, exit.to)
    prove a_mine.exit(junction, tunnel) == exit
    prove a.is_no_shortcut(a_mine, junction, tunnel)
  }
}

pub proof fn walk_ends_at_refuge(routes: Routes, mine: Mine, start: JunctionId) {
  require routes.fit(mine), routes.seconds(start) is not none
  claim mine.is_open_refuge(routes.end_of_walk(mine, start))
  decreases routes.seconds(start) else 0

  if routes.sign(start) is :follow(tunnel) and mine.exit(start, tunnel) is some(exit) {
    walk_ends_at_refuge(routes, mine, exit.to)
  }
}
