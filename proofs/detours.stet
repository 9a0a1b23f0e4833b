// Why a search gives the time of a real walk, with none quicker, even after its start has moved.

part of detours

spec fn Leg.junction_goal(self) -> Goal {
  Goal { start: @from, blockage: :junction(@to), clear_below: @rest }
}

spec fn Leg.tunnel_goal(self) -> Goal {
  Goal { start: @from, blockage: :tunnel(@tunnel), clear_below: @seconds }
}

// Each of the search's times is that of a real walk.
spec fn Search.is_real(self, mine: Mine, routes: Routes, goal: Goal) -> Bool {
  every junction, time in @times { goal.reaches(mine, routes, junction, @head_start + time) }
}

spec fn Search.is_orderly(self, routes: Routes, goal: Goal) -> Bool {
  @times.get(goal.start) is some(first)
    and first + @head_start == 0
    and every junction, time in @times {
      @head_start + time >= 0 and goal.blockage != :junction(junction)
    }
    and every lead in @queue.items() { routes.seconds(lead.junction) == lead.rest }
    and @is_in_order()
}

spec fn Search.is_in_order(self) -> Bool { is_heap(@queue.items(), is_more_promising) }

spec fn Search.is_queued(self, routes: Routes, junction: JunctionId) -> Bool {
  @times.get(junction) is some(time)
    and routes.seconds(junction) is some(rest)
    and @queue.items().has(Lead { junction, time, rest })
}

// Going on by this tunnel would gain nothing.
spec fn Search.has_tried(
  self,
  mine: Mine,
  routes: Routes,
  goal: Goal,
  junction: JunctionId,
  tunnel: TunnelId,
) -> Bool {
  exit = mine.exit(junction, tunnel) else return true
  goal.blockage == :tunnel(tunnel) or @has_tried_hop(routes, goal, junction, exit.to, exit.seconds)
}

spec fn Search.has_tried_hop(
  self,
  routes: Routes,
  goal: Goal,
  from: JunctionId,
  to: JunctionId,
  seconds: Int,
) -> Bool {
  goal.blockage == :junction(to)
    or routes.seconds(to) is none
    or (@times.get(from) is some(time) and @times.get(to) is some(next) and next <= time + seconds)
}

spec fn Search.has_tried_hops(
  self,
  mine: Mine,
  routes: Routes,
  goal: Goal,
  from: JunctionId,
  hops: Hops,
) -> Bool {
  miss_nothing(mine, from, hops) and every to, seconds in hops {
    seconds >= 1 and @has_tried_hop(routes, goal, from, to, seconds)
  }
}

spec fn Search.is_handled(
  self,
  mine: Mine,
  routes: Routes,
  goal: Goal,
  junction: JunctionId,
) -> Bool {
  @is_queued(routes, junction)
    or (goal.is_behind(routes, junction)
      and (every tunnel: TunnelId { @has_tried(mine, routes, goal, junction, tunnel) }
        or any hops: Hops { @has_tried_hops(mine, routes, goal, junction, hops) }))
}

spec fn Search.is_sound(self, mine: Mine, routes: Routes, goal: Goal) -> Bool {
  @is_real(mine, routes, goal)
    and @is_orderly(routes, goal)
    and every junction, _ in @times { @is_handled(mine, routes, goal, junction) }
}

// It's sound, except that this lead has left the queue and not all ways on from it have been tried.
spec fn Search.is_sound_but_for(self, mine: Mine, routes: Routes, goal: Goal, lead: Lead) -> Bool {
  @times.get(lead.junction) == lead.time
    and goal.is_behind(routes, lead.junction)
    and @is_real(mine, routes, goal)
    and @is_orderly(routes, goal)
    and every junction, _ in @times {
      junction == lead.junction or @is_handled(mine, routes, goal, junction)
    }
}

// The search can be used to go round the tunnel that this junction's sign points into.
spec fn Search.is_ready(self, mine: Mine, routes: Routes, start: JunctionId) -> Bool {
  opaque
  every leg: Leg {
    if leg.from == start and leg.is_signed(mine, routes) {
      @is_sound(mine, routes, leg.tunnel_goal())
    }
  }
}

spec fn Search.is_new(self, start: JunctionId, rest: Int) -> Bool {
  @head_start == 0
    and @is_in_order()
    and every junction: JunctionId {
      @times.get(junction) == if junction == start { 0 } else { none }
    }
    and every lead: Lead {
      @queue.items().has(lead) == (lead == Lead { junction: start, time: 0, rest })
    }
}

// The lead has been noted and queued, and the other times and leads are as they were.
spec fn Search.has_reached(self, earlier: Search, lead: Lead) -> Bool {
  (@is_in_order() or not earlier.is_in_order())
    and every junction: JunctionId {
      @times.get(junction)
        == if junction == lead.junction { lead.time } else { earlier.times.get(junction) }
    }
    and every each: Lead {
      @queue.items().has(each) == (each == lead or earlier.queue.items().has(each))
    }
}

spec fn Search.total_time(self) -> Int {
  claim result >= 0

  @times.values().sum(time => max(@head_start + time, 0))
}

spec fn Search.is_gain(self, lead: Lead) -> Bool {
  if @times.get(lead.junction) is some(known) { -@head_start <= lead.time < known } else { true }
}

spec fn Search.gains_on(self, earlier: Search) -> Bool {
  @times.size > earlier.times.size
    or (@times.size == earlier.times.size and @total_time() < earlier.total_time())
}

proof fn new_search_is_ready(search: Search, mine: Mine, routes: Routes, leg: Leg) {
  about search.is_ready(mine, routes, leg.from), leg.is_signed(mine, routes)

  require leg.is_signed(mine, routes), search.is_new(leg.from, leg.seconds)

  claim search.is_ready(mine, routes, leg.from)

  walk_is_witness(mine, routes, leg.tunnel_goal(), Trail { tunnels: [] }, leg.from, 0)
  prove search.is_sound(mine, routes, leg.tunnel_goal())
}

proof fn gain_is_sound(
  earlier: Search,
  search: Search,
  mine: Mine,
  routes: Routes,
  goal: Goal,
  lead: Lead,
  next: Lead,
) {
  require earlier.is_sound_but_for(mine, routes, goal, lead), earlier.is_gain(next)
  require search.has_reached(earlier, next), search.head_start == earlier.head_start
  require lead.time < next.time, routes.seconds(next.junction) == next.rest
  require goal.blockage != :junction(next.junction)
  require goal.reaches(mine, routes, next.junction, search.head_start + next.time)
  claim search.is_sound_but_for(mine, routes, goal, lead)

  prove every junction, _ in search.times {
    junction == lead.junction or search.is_handled(mine, routes, goal, junction)
  } by {
    prove junction != next.junction and earlier.is_handled(mine, routes, goal, junction)
    prove every hops: Hops {
      if earlier.has_tried_hops(mine, routes, goal, junction, hops) {
        search.has_tried_hops(mine, routes, goal, junction, hops)
      }
    }
  }
}

proof fn walk_avoids_junction(mine: Mine, routes: Routes, leg: Leg, end: JunctionId, seconds: Int) {
  require leg.is_signed(mine, routes),
    leg.tunnel_goal().reaches(mine, routes, end, seconds),
    end != leg.to
  claim leg.junction_goal().reaches(mine, routes, end, seconds)

  prove every trail: Trail {
    if leg.tunnel_goal().leads_to(mine, routes, trail.tunnels, end, seconds) {
      leg.junction_goal().reaches(mine, routes, end, seconds)
    }
  } by {
    walk_is_witness(mine, routes, leg.junction_goal(), trail, end, seconds)
  }
}

// A search round a leg's tunnel becomes one round its end, once it forgets how to get there.
proof fn search_can_avoid_junction(
  earlier: Search,
  search: Search,
  mine: Mine,
  routes: Routes,
  leg: Leg,
) {
  require leg.is_signed(mine, routes), earlier.is_sound(mine, routes, leg.tunnel_goal())
  require identical(search.queue, earlier.queue), search.head_start == earlier.head_start
  require every junction: JunctionId {
    search.times.get(junction)
      == if junction == leg.to { none } else { earlier.times.get(junction) }
  }

  claim search.is_sound(mine, routes, leg.junction_goal())

  prove every junction, time in search.times {
    leg.junction_goal().reaches(mine, routes, junction, search.head_start + time)
  } by {
    walk_avoids_junction(mine, routes, leg, junction, search.head_start + time)
  }

  prove every junction, _ in search.times {
    search.is_handled(mine, routes, leg.junction_goal(), junction)
  } by {
    prove earlier.is_handled(mine, routes, leg.tunnel_goal(), junction)
    prove every tunnel: TunnelId {
      if earlier.has_tried(mine, routes, leg.tunnel_goal(), junction, tunnel) {
        search.has_tried(mine, routes, leg.junction_goal(), junction, tunnel)
      }
    }
  }
}

// A walk that avoids a leg's end can be made from there instead, and then avoids the next leg.
proof fn walk_can_start_further_on(
  mine: Mine,
  routes: Routes,
  leg: Leg,
  next: Leg,
  end: JunctionId,
  seconds: Int,
) {
  require leg.is_signed(mine, routes), next.is_signed(mine, routes), next.from == leg.to
  require leg.junction_goal().reaches(mine, routes, end, seconds)
  claim if mine.exit(leg.to, leg.tunnel) is some(back) {
    next.tunnel_goal().reaches(mine, routes, end, back.seconds + seconds)
  }

  if mine.exit(leg.to, leg.tunnel) is some(back) {
    prove back.to == leg.from and next.tunnel_goal().allows(mine, routes, end, leg.tunnel)
    prove every trail: Trail {
      if leg.junction_goal().leads_to(mine, routes, trail.tunnels, end, seconds) {
        next.tunnel_goal().reaches(mine, routes, end, back.seconds + seconds)
      }
    } by {
      arrival_after_first(mine, leg.to, leg.tunnel, trail.tunnels)
      prove every id in trail.tunnels { next.tunnel_goal().allows(mine, routes, end, id) }
      walk_is_witness(
        mine,
        routes,
        next.tunnel_goal(),
        Trail { tunnels: [leg.tunnel] + trail.tunnels },
        end,
        back.seconds + seconds,
      )
    }
  }
}

spec fn Search.is_moved_from(self, earlier: Search, mine: Mine, leg: Leg) -> Bool {
  mine.exit(leg.to, leg.tunnel) is some(back)
    and @head_start == earlier.head_start + back.seconds
    and Int.min_value() < @head_start
    and @has_reached(earlier, Lead { junction: leg.to, time: -@head_start, rest: leg.rest })
}

proof fn moved_search_is_sound(
  earlier: Search,
  search: Search,
  mine: Mine,
  routes: Routes,
  leg: Leg,
  next: Leg,
) {
  require leg.is_signed(mine, routes), next.is_signed(mine, routes), next.from == leg.to
  require earlier.is_sound(mine, routes, leg.junction_goal()),
    search.is_moved_from(earlier, mine, leg)
  claim search.is_sound(mine, routes, next.tunnel_goal())

  walk_is_witness(mine, routes, next.tunnel_goal(), Trail { tunnels: [] }, leg.to, 0)
  prove every junction, time in earlier.times {
    next.tunnel_goal().reaches(mine, routes, junction, search.head_start + time)
  } by {
    walk_can_start_further_on(mine, routes, leg, next, junction, earlier.head_start + time)
  }

  prove search.is_real(mine, routes, next.tunnel_goal())
  prove search.is_orderly(routes, next.tunnel_goal())
  prove every junction, _ in earlier.times {
    search.is_handled(mine, routes, next.tunnel_goal(), junction)
  } by {
    prove earlier.is_handled(mine, routes, leg.junction_goal(), junction)
    prove every tunnel: TunnelId {
      if earlier.has_tried(mine, routes, leg.junction_goal(), junction, tunnel) {
        search.has_tried(mine, routes, next.tunnel_goal(), junction, tunnel)
      }
    }
  }
}

proof fn moved_search_is_ready(
  earlier: Search,
  search: Search,
  mine: Mine,
  routes: Routes,
  leg: Leg,
) {
  require leg.is_signed(mine, routes)
  require earlier.is_sound(mine, routes, leg.junction_goal()),
    search.is_moved_from(earlier, mine, leg)
  claim search.is_ready(mine, routes, leg.to)

  prove every next: Leg {
    if next.from == leg.to and next.is_signed(mine, routes) {
      search.is_sound(mine, routes, next.tunnel_goal())
    }
  } by {
    moved_search_is_sound(earlier, search, mine, routes, leg, next)
  }
}

// No lead promises a walk to refuge in less than this time.
spec fn Search.promises_at_best(self, seconds: Int) -> Bool {
  every lead in @queue.items() { seconds <= @head_start + lead.time + lead.rest }
}

// Any way out from a junction that the search has reached is matched by the search's own steps,
// until it comes to a lead.
proof fn no_escape_beats_the_leads(
  search: Search,
  mine: Mine,
  routes: Routes,
  goal: Goal,
  best: Int,
  at: JunctionId,
  limit: Int,
) {
  spec is_no_quicker = best <= search.head_start + (search.times.get(at) else 0) + limit

  require routes.fit(mine), search.is_sound(mine, routes, goal), search.promises_at_best(best)
  require goal.clear_below >= 1, search.times.has(at), can_escape(mine, goal.blockage, at, limit)

  claim is_no_quicker

  decreases max(limit + 1, 0)

  no_escape_beats_the_signs(mine, routes, goal.blockage, at, limit)
  prove search.is_handled(mine, routes, goal, at)
  prove every to: JunctionId {
    every seconds: Int {
      if seconds >= 1
          and search.has_tried_hop(routes, goal, at, to, seconds)
          and goal.blockage != :junction(to)
          and can_escape(mine, goal.blockage, to, limit - seconds) {
        is_no_quicker
      }
    }
  } by {
    no_escape_beats_the_signs(mine, routes, goal.blockage, to, limit - seconds)
    no_escape_beats_the_leads(search, mine, routes, goal, best, to, limit - seconds)
  }

  if not search.is_queued(routes, at) {
    escape_has_first_tunnel(mine, routes, goal.blockage, at, limit)
    prove every hops: Hops {
      if search.has_tried_hops(mine, routes, goal, at, hops) { is_no_quicker }
    } by {
      escape_has_first_hop(mine, at, hops, goal.blockage, limit)
    }
  }
}

proof fn first_lead_is_quickest(
  search: Search,
  mine: Mine,
  routes: Routes,
  goal: Goal,
  lead: Lead,
) {
  spec seconds = search.head_start + lead.time + lead.rest

  require routes.fit(mine), goal.is_clear(mine, routes), search.is_sound(mine, routes, goal)
  require search.queue.items().first() == lead, search.times.get(lead.junction) == lead.time
  require lead.rest < goal.clear_below

  claim can_escape(mine, goal.blockage, goal.start, seconds)
  claim needs(mine, goal.blockage, goal.start, seconds)

  prove goal.reaches(mine, routes, lead.junction, search.head_start + lead.time)
  prove every trail: Trail {
    if goal.leads_to(mine, routes, trail.tunnels, lead.junction, search.head_start + lead.time) {
      can_escape(mine, goal.blockage, goal.start, seconds)
    }
  } by {
    signs_finish_walk(mine, routes, goal, trail, lead.junction, seconds)
  }

  heap_root_is_minimum(search.queue.items(), is_more_promising)
  prove search.promises_at_best(seconds)
  prove every trail: Trail {
    if escape_time(mine, goal.blockage, goal.start, trail.tunnels) is some(taken) {
      seconds <= taken
    }
  } by {
    if escape_time(mine, goal.blockage, goal.start, trail.tunnels) is some(limit) {
      no_escape_beats_the_leads(search, mine, routes, goal, seconds, goal.start, limit)
    }
  }
}
