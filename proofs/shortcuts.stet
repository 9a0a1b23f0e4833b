// Why each hop is a real walk, and why no way out is quicker than one that starts with a hop.

part of shortcuts

// A time of any length. `every seconds: Int` would only cover 64 bits, and a walk that goes round
// and round may take longer.
pub spec data Time { seconds: Int }

// Whatever the goal, a walk that has come to one end can go on to the other in this time.
pub spec fn is_real(stage: Stage, from: JunctionId, to: JunctionId, seconds: Int) -> Bool {
  opaque
  every goal: Goal {
    every walked: Time {
      if stage.allows(goal)
          and goal.blockage != :junction(to)
          and goal.reaches(stage.mine, stage.routes, from, walked.seconds) {
        goal.reaches(stage.mine, stage.routes, to, walked.seconds + seconds)
      }
    }
  }
}

pub spec fn are_real(stage: Stage, from: JunctionId, hops: Hops) -> Bool {
  every to, seconds in hops { seconds >= 1 and is_real(stage, from, to, seconds) }
}

// One of the hops begins a way round the blockage that takes at most this time.
pub spec fn lead_out(mine: Mine, blockage: Blockage, hops: Hops, limit: Int) -> Bool {
  any to, seconds in hops {
    blockage != :junction(to) and can_escape(mine, blockage, to, limit - seconds)
  }
}

pub spec fn keep_up(
  mine: Mine,
  from: JunctionId,
  hops: Hops,
  blockage: Blockage,
  limit: Time,
) -> Bool {
  not can_escape(mine, blockage, from, limit.seconds)
    or lead_out(mine, blockage, hops, limit.seconds)
}

// Whatever is blocked, no way out is quicker than the best of those that begin with a hop.
pub spec fn miss_nothing(mine: Mine, from: JunctionId, hops: Hops) -> Bool {
  opaque
  every blockage: Blockage {
    every limit: Time { keep_up(mine, from, hops, blockage, limit) }
  }
}

spec fn has_hop(hops: Hops, to: JunctionId, limit: Int) -> Bool {
  hops.get(to) is some(seconds) and seconds <= limit
}

spec fn has_exit(mine: Mine, routes: Routes, hops: Hops, from: JunctionId, id: TunnelId) -> Bool {
  exit = mine.exit(from, id) else return true
  routes.seconds(exit.to) is none or has_hop(hops, exit.to, exit.seconds)
}

spec fn lacks_only_loop(kept: Hops, hops: Hops, from: JunctionId) -> Bool {
  every to, seconds in hops { seconds >= 1 and (to == from or kept.get(to) == seconds) }
}

// The longer hops have this one, or else each way of continuing it.
spec fn Shortcuts.has_extended(self, longer: Hops, to: JunctionId, seconds: Int) -> Bool {
  onward = @hops(to) else return has_hop(longer, to, seconds)
  every end, more in onward { has_hop(longer, end, seconds + more) }
}

pub proof fn walk_takes_hop(
  stage: Stage,
  from: JunctionId,
  to: JunctionId,
  seconds: Int,
  goal: Goal,
  walked: Time,
) {
  require is_real(stage, from, to, seconds), stage.allows(goal)
  require goal.reaches(stage.mine, stage.routes, from, walked.seconds)
  claim goal.blockage == :junction(to)
    or goal.reaches(stage.mine, stage.routes, to, walked.seconds + seconds)
}

pub proof fn escape_has_first_hop(
  mine: Mine,
  from: JunctionId,
  hops: Hops,
  blockage: Blockage,
  limit: Int,
) {
  require miss_nothing(mine, from, hops), can_escape(mine, blockage, from, limit)
  claim lead_out(mine, blockage, hops, limit)

  prove keep_up(mine, from, hops, blockage, Time { seconds: limit })
}

proof fn exit_is_real(stage: Stage, from: JunctionId, tunnel: TunnelId) {
  require stage.has_passed(from)
  claim if stage.mine.exit(from, tunnel) is some(exit) {
    is_real(stage, from, exit.to, exit.seconds)
  }

  if stage.mine.exit(from, tunnel) is some(exit) {
    prove every goal: Goal {
      every walked: Time {
        if stage.allows(goal)
            and goal.blockage != :junction(exit.to)
            and goal.reaches(stage.mine, stage.routes, from, walked.seconds) {
          goal.reaches(stage.mine, stage.routes, exit.to, walked.seconds + exit.seconds)
        }
      }
    } by {
      goes_on(stage.mine, stage.routes, goal, from, walked.seconds, tunnel)
    }
  }
}

proof fn hops_join(
  stage: Stage,
  from: JunctionId,
  to: JunctionId,
  seconds: Int,
  end: JunctionId,
  more: Int,
) {
  require is_real(stage, from, to, seconds), stage.has_passed(to)
  require is_real(stage, to, end, more)
  claim is_real(stage, from, end, seconds + more)

  prove every goal: Goal {
    every walked: Time {
      if stage.allows(goal)
          and goal.blockage != :junction(end)
          and goal.reaches(stage.mine, stage.routes, from, walked.seconds) {
        goal.reaches(stage.mine, stage.routes, end, walked.seconds + seconds + more)
      }
    }
  } by {
    walk_takes_hop(stage, from, to, seconds, goal, walked)
    walk_takes_hop(stage, to, end, more, goal, Time { seconds: walked.seconds + seconds })
  }
}

proof fn exits_miss_nothing(mine: Mine, routes: Routes, from: JunctionId, hops: Hops) {
  require routes.fit(mine), not mine.is_open_refuge(from)
  require every tunnel: TunnelId { has_exit(mine, routes, hops, from, tunnel) }
  claim miss_nothing(mine, from, hops)

  prove every blockage: Blockage {
    every limit: Time { keep_up(mine, from, hops, blockage, limit) }
  } by {
    escape_has_first_tunnel(mine, routes, blockage, from, limit.seconds)
  }
}

proof fn longer_hops_miss_nothing(
  shortcuts: Shortcuts,
  stage: Stage,
  from: JunctionId,
  hops: Hops,
  longer: Hops,
) {
  require shortcuts.hold(stage), miss_nothing(stage.mine, from, hops)
  require every to, seconds in hops { shortcuts.has_extended(longer, to, seconds) }
  claim miss_nothing(stage.mine, from, longer)

  mine = stage.mine
  prove every blockage: Blockage {
    every limit: Time { keep_up(mine, from, longer, blockage, limit) }
  } by {
    escape_has_first_hop(mine, from, hops, blockage, limit.seconds)
    prove every to, seconds in hops {
      if blockage != :junction(to) and can_escape(mine, blockage, to, limit.seconds - seconds) {
        lead_out(mine, blockage, longer, limit.seconds)
      }
    } by {
      if shortcuts.hops(to) is some(onward) {
        escape_has_first_hop(mine, to, onward, blockage, limit.seconds - seconds)
      }
    }
  }
}

// A way out that comes back to its start has a quicker one within it.
proof fn loop_is_no_quicker(
  mine: Mine,
  from: JunctionId,
  hops: Hops,
  kept: Hops,
  blockage: Blockage,
  limit: Int,
) {
  require miss_nothing(mine, from, hops), lacks_only_loop(kept, hops, from)
  require can_escape(mine, blockage, from, limit)
  claim lead_out(mine, blockage, kept, limit)
  decreases max(limit + 1, 0)

  escape_has_first_hop(mine, from, hops, blockage, limit)
  escape_takes_time(mine, blockage, from, limit)
  if hops.get(from) is some(seconds) and can_escape(mine, blockage, from, limit - seconds) {
    loop_is_no_quicker(mine, from, hops, kept, blockage, limit - seconds)
  }
}

proof fn loop_can_go(mine: Mine, from: JunctionId, hops: Hops, kept: Hops) {
  require miss_nothing(mine, from, hops), lacks_only_loop(kept, hops, from)
  claim miss_nothing(mine, from, kept)

  prove every blockage: Blockage {
    every limit: Time { keep_up(mine, from, kept, blockage, limit) }
  } by {
    loop_is_no_quicker(mine, from, hops, kept, blockage, limit.seconds)
  }
}

pub proof fn hold_nearer(shortcuts: Shortcuts, stage: Stage, frontier: Int) {
  require shortcuts.hold(stage), frontier <= stage.frontier
  claim shortcuts.hold(Stage { ..stage, frontier })
}
