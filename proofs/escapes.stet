// What holds of any way round a blockage, however it was found.

part of escapes

pub proof fn walk_is_witness(
  mine: Mine,
  routes: Routes,
  goal: Goal,
  trail: Trail,
  end: JunctionId,
  seconds: Int,
) {
  require goal.leads_to(mine, routes, trail.tunnels, end, seconds)
  claim goal.reaches(mine, routes, end, seconds)
}

// A walk that has stayed behind the blockage can go on by any tunnel that isn't blocked.
pub proof fn goes_on(
  mine: Mine,
  routes: Routes,
  goal: Goal,
  from: JunctionId,
  seconds: Int,
  tunnel: TunnelId,
) {
  require goal.reaches(mine, routes, from, seconds), goal.is_behind(routes, from)
  require goal.blockage != :tunnel(tunnel), goal.blockage != :junction(from)
  claim if mine.exit(from, tunnel) is some(exit) and goal.blockage != :junction(exit.to) {
    goal.reaches(mine, routes, exit.to, seconds + exit.seconds)
  }

  if mine.exit(from, tunnel) is some(exit) and goal.blockage != :junction(exit.to) {
    prove every trail: Trail {
      if goal.leads_to(mine, routes, trail.tunnels, from, seconds) {
        goal.reaches(mine, routes, exit.to, seconds + exit.seconds)
      }
    } by {
      walk_is_witness(
        mine,
        routes,
        goal,
        Trail { tunnels: trail.tunnels + [tunnel] },
        exit.to,
        seconds + exit.seconds,
      )
    }
  }
}

// A walk that has got past the blockage can go on by the signs.
pub proof fn signs_finish_walk(
  mine: Mine,
  routes: Routes,
  goal: Goal,
  trail: Trail,
  at: JunctionId,
  seconds: Int,
) {
  require routes.fit(mine), goal.is_clear(mine, routes), goal.blockage.spares(mine, trail.tunnels)
  require mine.arrival(goal.start, trail.tunnels) is some(end)
    and end.at == at
    and routes.seconds(at) is some(rest)
    and rest < goal.clear_below
    and end.seconds + rest <= seconds
  claim can_escape(mine, goal.blockage, goal.start, seconds)
  decreases routes.seconds(at) else 0

  prove routes.is_backed(mine, at)

  if routes.sign(at) is :follow(tunnel) and mine.exit(at, tunnel) is some(exit) {
    prove not goal.blockage.shuts(mine, tunnel)
    signs_finish_walk(
      mine,
      routes,
      goal,
      Trail { tunnels: trail.tunnels + [tunnel] },
      exit.to,
      seconds,
    )
  } else {
    prove escape_time(mine, goal.blockage, goal.start, trail.tunnels) is some(taken)
      and taken <= seconds
  }
}

pub proof fn more_time_is_enough(
  mine: Mine,
  blockage: Blockage,
  start: JunctionId,
  less: Int,
  more: Int,
) {
  claim if less <= more and can_escape(mine, blockage, start, less) {
    can_escape(mine, blockage, start, more)
  }
}

pub proof fn escape_takes_time(mine: Mine, blockage: Blockage, start: JunctionId, limit: Int) {
  require can_escape(mine, blockage, start, limit)
  claim limit >= 0

  prove every trail: Trail {
    if escape_time(mine, blockage, start, trail.tunnels) is some(taken) { taken >= 0 }
  } by {
    walk_takes_time(mine, start, trail.tunnels)
  }
}

pub proof fn no_escape_beats_the_signs(
  mine: Mine,
  routes: Routes,
  blockage: Blockage,
  start: JunctionId,
  limit: Int,
) {
  require routes.fit(mine), can_escape(mine, blockage, start, limit)
  claim routes.seconds(start) is some(seconds) and seconds <= limit

  prove every trail: Trail {
    if escape_time(mine, blockage, start, trail.tunnels) is some(taken) {
      routes.seconds(start) is some(seconds) and seconds <= taken
    }
  } by {
    no_walk_is_quicker(routes, mine, start, trail.tunnels)
  }
}

// This tunnel begins a way round the blockage that takes at most this time.
pub spec fn begins_escape(
  mine: Mine,
  routes: Routes,
  blockage: Blockage,
  start: JunctionId,
  tunnel: TunnelId,
  limit: Int,
) -> Bool {
  mine.exit(start, tunnel) is some(exit)
    and blockage != :tunnel(tunnel)
    and blockage != :junction(exit.to)
    and routes.seconds(exit.to) is not none
    and can_escape(mine, blockage, exit.to, limit - exit.seconds)
}

pub proof fn escape_has_first_tunnel(
  mine: Mine,
  routes: Routes,
  blockage: Blockage,
  start: JunctionId,
  limit: Int,
) {
  require routes.fit(mine), can_escape(mine, blockage, start, limit), not mine.is_open_refuge(start)
  claim any tunnel: TunnelId { begins_escape(mine, routes, blockage, start, tunnel, limit) }

  prove every trail: Trail {
    if escape_time(mine, blockage, start, trail.tunnels) is some(taken) and taken <= limit {
      trail.tunnels.first() is some(first)
        and begins_escape(mine, routes, blockage, start, first, limit)
    }
  } by {
    arrival_without_first(mine, start, trail.tunnels)
    if mine.exit(start, trail.tunnels[0]) is some(exit) {
      onward = Trail { tunnels: trail.tunnels[1..] }
      prove escape_time(mine, blockage, exit.to, onward.tunnels) is some(rest)
        and rest <= limit - exit.seconds
      no_escape_beats_the_signs(mine, routes, blockage, exit.to, limit - exit.seconds)
    }
  }
}
