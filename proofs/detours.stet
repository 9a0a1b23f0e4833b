// Why a search gives the time of a real walk, with none quicker, even after its start has moved.

part of detours

// What a search is looking for: a way from the start, round the blockage, to a junction whose time
// to refuge is below `clear_below`.
data Goal { start: JunctionId, blockage: Blockage, clear_below: Int }

spec fn Leg.junction_goal(self) -> Goal {
  Goal { start: @from, blockage: :junction(@to), clear_below: @rest }
}

spec fn Leg.tunnel_goal(self) -> Goal {
  Goal { start: @from, blockage: :tunnel(@tunnel), clear_below: @seconds }
}

spec fn Goal.is_behind(self, routes: Routes, junction: JunctionId) -> Bool {
  routes.seconds(junction) is some(seconds) and seconds >= @clear_below
}

// The refuges are past the blockage, and so is any tunnel that has neither end behind it.
spec fn Goal.is_clear(self, mine: Mine, routes: Routes) -> Bool {
  @clear_below >= 1 and match @blockage {
    :tunnel(id) => mine.is_end(@start, id) and @is_behind(routes, @start)
    :junction(id) => @is_behind(routes, id)
  }
}

// A walk to `end` may use this tunnel, since it's open and stays behind the blockage until then.
spec fn Goal.allows(self, mine: Mine, routes: Routes, end: JunctionId, id: TunnelId) -> Bool {
  not @blockage.shuts(mine, id)
    and mine.tunnels.get(id) is some(tunnel)
    and (tunnel.from == end or @is_behind(routes, tunnel.from))
    and (tunnel.to == end or @is_behind(routes, tunnel.to))
}

spec fn Goal.leads_to(
  self,
  mine: Mine,
  routes: Routes,
  tunnels: [TunnelId],
  end: JunctionId,
  seconds: Int,
) -> Bool {
  mine.arrival(@start, tunnels) is some(arrival)
    and arrival.at == end
    and arrival.seconds == seconds
    and every id in tunnels { @allows(mine, routes, end, id) }
}

spec fn Goal.reaches(self, mine: Mine, routes: Routes, end: JunctionId, seconds: Int) -> Bool {
  opaque
  any trail: Trail { @leads_to(mine, routes, trail.tunnels, end, seconds) }
}

// Each of the search's times is that of a real walk.
spec fn Search.is_real(self, mine: Mine, routes: Routes, goal: Goal) -> Bool {
  every junction, time in @times { goal.reaches(mine, routes, junction, @head_start + time) }
}

spec fn Search.is_orderly(self, routes: Routes, goal: Goal) -> Bool {
  @times.get(goal.start) is some(first)
    and first + @head_start == 0
    and every junction, time in @times {
      @head_start + time >= 0 and goal.blockage != :junction(junction)
    }
    and every lead in @queue.items() { routes.seconds(lead.junction) == lead.rest }
    and @is_in_order()
}

spec fn Search.is_in_order(self) -> Bool { is_heap(@queue.items(), is_more_promising) }

spec fn Search.is_queued(self, routes: Routes, junction: JunctionId) -> Bool {
  @times.get(junction) is some(time)
    and routes.seconds(junction) is some(rest)
    and @queue.items().has(Lead { junction, time, rest })
}

// Going on by this tunnel would gain nothing.
spec fn Search.has_tried(
  self,
  mine: Mine,
  routes: Routes,
  goal: Goal,
  junction: JunctionId,
  tunnel: TunnelId,
) -> Bool {
  exit = mine.exit(junction, tunnel) else return true
  goal.blockage == :tunnel(tunnel)
    or goal.blockage == :junction(exit.to)
    or routes.seconds(exit.to) is none
    or (@times.get(junction) is some(time)
      and @times.get(exit.to) is some(next)
      and next <= time + exit.seconds)
}

spec fn Search.is_handled(
  self,
  mine: Mine,
  routes: Routes,
  goal: Goal,
  junction: JunctionId,
) -> Bool {
  @is_queued(routes, junction)
    or (goal.is_behind(routes, junction)
      and every tunnel: TunnelId { @has_tried(mine, routes, goal, junction, tunnel) })
}

spec fn Search.is_sound(self, mine: Mine, routes: Routes, goal: Goal) -> Bool {
  @is_real(mine, routes, goal)
    and @is_orderly(routes, goal)
    and every junction, _ in @times { @is_handled(mine, routes, goal, junction) }
}

// The search can be used to go round the tunnel that this junction's sign points into.
spec fn Search.is_ready(self, mine: Mine, routes: Routes, start: JunctionId) -> Bool {
  opaque
  every leg: Leg {
    if leg.from == start and leg.is_signed(mine, routes) {
      @is_sound(mine, routes, leg.tunnel_goal())
    }
  }
}

spec fn Search.is_new(self, start: JunctionId, rest: Int) -> Bool {
  @head_start == 0
    and @is_in_order()
    and every junction: JunctionId {
      @times.get(junction) == if junction == start { 0 } else { none }
    }
    and every lead: Lead {
      @queue.items().has(lead) == (lead == Lead { junction: start, time: 0, rest })
    }
}

// The lead has been noted and queued, and the other times and leads are as they were.
spec fn Search.has_reached(self, earlier: Search, lead: Lead) -> Bool {
  (@is_in_order() or not earlier.is_in_order())
    and every junction: JunctionId {
      @times.get(junction)
        == if junction == lead.junction { lead.time } else { earlier.times.get(junction) }
    }
    and every each: Lead {
      @queue.items().has(each) == (each == lead or earlier.queue.items().has(each))
    }
}

spec fn Search.total_time(self) -> Int {
  claim result >= 0

  @times.values().sum(time => max(@head_start + time, 0))
}

spec fn Search.is_gain(self, lead: Lead) -> Bool {
  if @times.get(lead.junction) is some(known) { -@head_start <= lead.time < known } else { true }
}

spec fn Search.gains_on(self, earlier: Search) -> Bool {
  @times.size > earlier.times.size
    or (@times.size == earlier.times.size and @total_time() < earlier.total_time())
}

proof fn walk_is_witness(
  mine: Mine,
  routes: Routes,
  goal: Goal,
  trail: Trail,
  end: JunctionId,
  seconds: Int,
) {
  require goal.leads_to(mine, routes, trail.tunnels, end, seconds)
  claim goal.reaches(mine, routes, end, seconds)
}

proof fn new_search_is_ready(search: Search, mine: Mine, routes: Routes, leg: Leg) {
  about search.is_ready(mine, routes, leg.from), leg.is_signed(mine, routes)

  require leg.is_signed(mine, routes), search.is_new(leg.from, leg.seconds)

  claim search.is_ready(mine, routes, leg.from)

  walk_is_witness(mine, routes, leg.tunnel_goal(), Trail { tunnels: [] }, leg.from, 0)
  prove search.is_sound(mine, routes, leg.tunnel_goal())
}

// A walk that has stayed behind the blockage can go on by any tunnel that isn't blocked.
proof fn goes_on(
  mine: Mine,
  routes: Routes,
  goal: Goal,
  from: JunctionId,
  seconds: Int,
  tunnel: TunnelId,
) {
  require goal.reaches(mine, routes, from, seconds), goal.is_behind(routes, from)
  require goal.blockage != :tunnel(tunnel), goal.blockage != :junction(from)
  claim if mine.exit(from, tunnel) is some(exit) and goal.blockage != :junction(exit.to) {
    goal.reaches(mine, routes, exit.to, seconds + exit.seconds)
  }

  if mine.exit(from, tunnel) is some(exit) and goal.blockage != :junction(exit.to) {
    prove every trail: Trail {
      if goal.leads_to(mine, routes, trail.tunnels, from, seconds) {
        goal.reaches(mine, routes, exit.to, seconds + exit.seconds)
      }
    } by {
      walk_is_witness(
        mine,
        routes,
        goal,
        Trail { tunnels: trail.tunnels + [tunnel] },
        exit.to,
        seconds + exit.seconds,
      )
    }
  }
}

proof fn walk_avoids_junction(mine: Mine, routes: Routes, leg: Leg, end: JunctionId, seconds: Int) {
  require leg.is_signed(mine, routes),
    leg.tunnel_goal().reaches(mine, routes, end, seconds),
    end != leg.to
  claim leg.junction_goal().reaches(mine, routes, end, seconds)

  prove every trail: Trail {
    if leg.tunnel_goal().leads_to(mine, routes, trail.tunnels, end, seconds) {
      leg.junction_goal().reaches(mine, routes, end, seconds)
    }
  } by {
    walk_is_witness(mine, routes, leg.junction_goal(), trail, end, seconds)
  }
}

// A search round a leg's tunnel becomes one round its end, once it forgets how to get there.
proof fn search_can_avoid_junction(
  earlier: Search,
  search: Search,
  mine: Mine,
  routes: Routes,
  leg: Leg,
) {
  require leg.is_signed(mine, routes), earlier.is_sound(mine, routes, leg.tunnel_goal())
  require identical(search.queue, earlier.queue), search.head_start == earlier.head_start
  require every junction: JunctionId {
    search.times.get(junction)
      == if junction == leg.to { none } else { earlier.times.get(junction) }
  }

  claim search.is_sound(mine, routes, leg.junction_goal())

  prove every junction, time in search.times {
    leg.junction_goal().reaches(mine, routes, junction, search.head_start + time)
  } by {
    walk_avoids_junction(mine, routes, leg, junction, search.head_start + time)
  }

  prove every junction, _ in search.times {
    search.is_handled(mine, routes, leg.junction_goal(), junction)
  } by {
    prove earlier.is_handled(mine, routes, leg.tunnel_goal(), junction)
    prove every tunnel: TunnelId {
      if earlier.has_tried(mine, routes, leg.tunnel_goal(), junction, tunnel) {
        search.has_tried(mine, routes, leg.junction_goal(), junction, tunnel)
      }
    }
  }
}

proof fn arrival_after_first(mine: Mine, start: JunctionId, first: TunnelId, rest: [TunnelId]) {
  claim if mine.exit(start, first) is some(exit) and mine.arrival(exit.to, rest) is some(end) {
    mine.arrival(start, [first] + rest) is some(whole)
      and whole.at == end.at
      and whole.seconds == exit.seconds + end.seconds
  }

  if rest.size > 0 {
    arrival_after_first(mine, start, first, rest[..rest.size - 1])
    prove ([first] + rest)[..rest.size] == [first] + rest[..rest.size - 1]
  }
}

// A walk that avoids a leg's end can be made from there instead, and then avoids the next leg.
proof fn walk_can_start_further_on(
  mine: Mine,
  routes: Routes,
  leg: Leg,
  next: Leg,
  end: JunctionId,
  seconds: Int,
) {
  require leg.is_signed(mine, routes), next.is_signed(mine, routes), next.from == leg.to
  require leg.junction_goal().reaches(mine, routes, end, seconds)
  claim if mine.exit(leg.to, leg.tunnel) is some(back) {
    next.tunnel_goal().reaches(mine, routes, end, back.seconds + seconds)
  }

  if mine.exit(leg.to, leg.tunnel) is some(back) {
    prove back.to == leg.from and next.tunnel_goal().allows(mine, routes, end, leg.tunnel)
    prove every trail: Trail {
      if leg.junction_goal().leads_to(mine, routes, trail.tunnels, end, seconds) {
        next.tunnel_goal().reaches(mine, routes, end, back.seconds + seconds)
      }
    } by {
      arrival_after_first(mine, leg.to, leg.tunnel, trail.tunnels)
      prove every id in trail.tunnels { next.tunnel_goal().allows(mine, routes, end, id) }
      walk_is_witness(
        mine,
        routes,
        next.tunnel_goal(),
        Trail { tunnels: [leg.tunnel] + trail.tunnels },
        end,
        back.seconds + seconds,
      )
    }
  }
}

spec fn Search.is_moved_from(self, earlier: Search, mine: Mine, leg: Leg) -> Bool {
  mine.exit(leg.to, leg.tunnel) is some(back)
    and @head_start == earlier.head_start + back.seconds
    and Int.min_value() < @head_start
    and @has_reached(earlier, Lead { junction: leg.to, time: -@head_start, rest: leg.rest })
}

proof fn moved_search_is_sound(
  earlier: Search,
  search: Search,
  mine: Mine,
  routes: Routes,
  leg: Leg,
  next: Leg,
) {
  require leg.is_signed(mine, routes), next.is_signed(mine, routes), next.from == leg.to
  require earlier.is_sound(mine, routes, leg.junction_goal()),
    search.is_moved_from(earlier, mine, leg)
  claim search.is_sound(mine, routes, next.tunnel_goal())

  walk_is_witness(mine, routes, next.tunnel_goal(), Trail { tunnels: [] }, leg.to, 0)
  prove every junction, time in earlier.times {
    next.tunnel_goal().reaches(mine, routes, junction, search.head_start + time)
  } by {
    walk_can_start_further_on(mine, routes, leg, next, junction, earlier.head_start + time)
  }

  prove search.is_real(mine, routes, next.tunnel_goal())
  prove search.is_orderly(routes, next.tunnel_goal())
  prove every junction, _ in earlier.times {
    search.is_handled(mine, routes, next.tunnel_goal(), junction)
  } by {
    prove earlier.is_handled(mine, routes, leg.junction_goal(), junction)
    prove every tunnel: TunnelId {
      if earlier.has_tried(mine, routes, leg.junction_goal(), junction, tunnel) {
        search.has_tried(mine, routes, next.tunnel_goal(), junction, tunnel)
      }
    }
  }
}

proof fn moved_search_is_ready(
  earlier: Search,
  search: Search,
  mine: Mine,
  routes: Routes,
  leg: Leg,
) {
  require leg.is_signed(mine, routes)
  require earlier.is_sound(mine, routes, leg.junction_goal()),
    search.is_moved_from(earlier, mine, leg)
  claim search.is_ready(mine, routes, leg.to)

  prove every next: Leg {
    if next.from == leg.to and next.is_signed(mine, routes) {
      search.is_sound(mine, routes, next.tunnel_goal())
    }
  } by {
    moved_search_is_sound(earlier, search, mine, routes, leg, next)
  }
}

// A walk that has got past the blockage can go on by the signs.
proof fn signs_finish_walk(
  mine: Mine,
  routes: Routes,
  goal: Goal,
  trail: Trail,
  at: JunctionId,
  seconds: Int,
) {
  require routes.fit(mine), goal.is_clear(mine, routes), goal.blockage.spares(mine, trail.tunnels)
  require mine.arrival(goal.start, trail.tunnels) is some(end)
    and end.at == at
    and routes.seconds(at) is some(rest)
    and rest < goal.clear_below
    and end.seconds + rest <= seconds
  claim can_escape(mine, goal.blockage, goal.start, seconds)
  decreases routes.seconds(at) else 0

  prove routes.is_backed(mine, at)

  if routes.sign(at) is :follow(tunnel) and mine.exit(at, tunnel) is some(exit) {
    prove not goal.blockage.shuts(mine, tunnel)
    signs_finish_walk(
      mine,
      routes,
      goal,
      Trail { tunnels: trail.tunnels + [tunnel] },
      exit.to,
      seconds,
    )
  } else {
    prove escape_time(mine, goal.blockage, goal.start, trail.tunnels) is some(taken)
      and taken <= seconds
  }
}

// No lead promises a walk to refuge in less than this time.
spec fn Search.promises_at_best(self, seconds: Int) -> Bool {
  every lead in @queue.items() { seconds <= @head_start + lead.time + lead.rest }
}

// Any walk that avoids the blockage is matched by one of the search's, until it passes a lead.
proof fn no_walk_beats_the_leads(
  search: Search,
  mine: Mine,
  routes: Routes,
  goal: Goal,
  best: Int,
  tunnels: [TunnelId],
) {
  require routes.fit(mine), search.is_sound(mine, routes, goal), search.promises_at_best(best)
  require goal.blockage.spares(mine, tunnels)
  claim if mine.arrival(goal.start, tunnels) is some(end) and routes.seconds(end.at) is some(rest) {
    best <= end.seconds + rest
      or (search.times.get(end.at) is some(time) and search.head_start + time <= end.seconds)
  }

  if tunnels.last() is some(last) {
    earlier = tunnels[..tunnels.size - 1]
    no_walk_beats_the_leads(search, mine, routes, goal, best, earlier)
    if mine.arrival(goal.start, earlier) is some(before) {
      prove routes.is_no_shortcut(mine, before.at, last) and not goal.blockage.shuts(mine, last)
      prove if search.times.has(before.at) {
        search.is_queued(routes, before.at) or search.has_tried(mine, routes, goal, before.at, last)
      }
    }
  }
}

proof fn first_lead_is_quickest(
  search: Search,
  mine: Mine,
  routes: Routes,
  goal: Goal,
  lead: Lead,
) {
  spec seconds = search.head_start + lead.time + lead.rest

  require routes.fit(mine), goal.is_clear(mine, routes), search.is_sound(mine, routes, goal)
  require search.queue.items().first() == lead, search.times.get(lead.junction) == lead.time
  require lead.rest < goal.clear_below

  claim can_escape(mine, goal.blockage, goal.start, seconds)
  claim needs(mine, goal.blockage, goal.start, seconds)

  prove goal.reaches(mine, routes, lead.junction, search.head_start + lead.time)
  prove every trail: Trail {
    if goal.leads_to(mine, routes, trail.tunnels, lead.junction, search.head_start + lead.time) {
      can_escape(mine, goal.blockage, goal.start, seconds)
    }
  } by {
    signs_finish_walk(mine, routes, goal, trail, lead.junction, seconds)
  }

  heap_root_is_minimum(search.queue.items(), is_more_promising)
  prove search.promises_at_best(seconds)
  prove every trail: Trail {
    if escape_time(mine, goal.blockage, goal.start, trail.tunnels) is some(taken) {
      seconds <= taken
    }
  } by {
    no_walk_beats_the_leads(search, mine, routes, goal, seconds, trail.tunnels)
    if mine.arrival(goal.start, trail.tunnels) is some(end) {
      prove routes.knows_refuge(mine, end.at)
      prove if search.times.has(end.at) { search.is_queued(routes, end.at) }
    }
  }
}
