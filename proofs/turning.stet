// Why an outlook takes in every blockage on its walk, and why a briefing's walk is the quickest.

part of turning

spec fn is_met(mine: Mine, routes: Routes, start: JunctionId, turn: Turn) -> Bool {
  meets(mine, routes, start, turn.blockage, turn.turning_point) and turn.is_true(mine, routes)
}

spec fn Outlook.longest_delay(self) -> Int { max(@slowest?.delay else 0, 0) }

// Its trap and its slowest turn are on the walk, and if there's no trap, none is slower.
spec fn Outlook.covers(self, mine: Mine, routes: Routes, start: JunctionId) -> Bool {
  (if @slowest is some(turn) {
    turn.delay is not none and is_met(mine, routes, start, turn)
  } else {
    true
  })
    and if @first_trap is some(trap) {
      trap.delay is none and is_met(mine, routes, start, trap)
    } else {
      loses_at_most(mine, routes, start, @longest_delay())
    }
}

spec fn Outlook.is_true(
  self,
  dependencies: Dependencies,
  routes: Routes,
  start: JunctionId,
) -> Bool {
  @covers(dependencies.mine, routes, start)
    and (dependencies.has_blockable_parent(start) or @catching == @first_trap)
    and if @catching is some(turn) {
      turn.delay is none and is_met(dependencies.mine, routes, start, turn)
    } else {
      true
    }
}

proof fn nothing_is_met_at_refuge(mine: Mine, routes: Routes, start: JunctionId) {
  require routes.fit(mine)
  claim if mine.is_open_refuge(start) { loses_at_most(mine, routes, start, 0) }

  prove routes.is_backed(mine, start) and routes.knows_refuge(mine, start)
}

pub proof fn longer_delay_is_enough(
  mine: Mine,
  routes: Routes,
  start: JunctionId,
  less: Int,
  more: Int,
) {
  claim if less <= more and loses_at_most(mine, routes, start, less) {
    loses_at_most(mine, routes, start, more)
  }

  if less <= more and loses_at_most(mine, routes, start, less) {
    prove every blockage: Blockage {
      every point: JunctionId {
        if meets(mine, routes, start, blockage, point) {
          routes.seconds(point) is some(seconds)
            and can_escape(mine, blockage, point, seconds + more)
        }
      }
    } by {
      seconds = routes.seconds(point) else 0
      more_time_is_enough(mine, blockage, point, seconds + less, seconds + more)
    }
  }
}

spec fn Outlook.after_meeting(self, turn: Turn) -> Outlook {
  delay = turn.delay else return Outlook { ..self, first_trap: turn }
  if delay >= (@slowest?.delay else delay) { Outlook { ..self, slowest: turn } } else { self }
}

proof fn leg_is_taken_in(
  mine: Mine,
  routes: Routes,
  later: Outlook,
  next: Detours,
  outlook: Outlook,
) {
  require next.are_true(mine, routes), later.covers(mine, routes, next.leg.to)
  require outlook
    == (if next.junction is some(turn) { later.after_meeting(turn) } else { later }).after_meeting(
      next.tunnel
    )
  claim outlook.covers(mine, routes, next.leg.from)

  (leg, delay) = (next.leg, outlook.longest_delay())
  if outlook.first_trap is none {
    longer_delay_is_enough(mine, routes, leg.to, later.longest_delay(), delay)
    more_time_is_enough(
      mine,
      :tunnel(leg.tunnel),
      leg.from,
      leg.seconds + (next.tunnel.delay else 0),
      leg.seconds + delay,
    )
    more_time_is_enough(
      mine,
      :junction(leg.to),
      leg.from,
      leg.seconds + (next.junction?.delay else 0),
      leg.seconds + delay,
    )
    prove loses_at_most(mine, routes, leg.to, delay)
    prove loses_at_most(mine, routes, leg.from, delay)
  }
}

// What's met after a leg of the walk is met on the walk.
proof fn meets_later(
  mine: Mine,
  routes: Routes,
  start: JunctionId,
  blockage: Blockage,
  leg: Leg,
  turn: Turn,
) {
  require leg.is_signed(mine, routes), meets(mine, routes, start, blockage, leg.from)
  require meets(mine, routes, leg.to, turn.blockage, turn.turning_point)
  claim meets(mine, routes, start, turn.blockage, turn.turning_point)
  decreases routes.seconds(start) else 0

  if start != leg.from
      and routes.sign(start) is :follow(tunnel)
      and mine.exit(start, tunnel) is some(exit) {
    meets_later(mine, routes, exit.to, blockage, leg, turn)
  }
}

// The two are the same, except that the tunnels which the blockage shuts are closed in the second.
spec fn is_closed_off(mine: Mine, blocked: Mine, blockage: Blockage) -> Bool {
  identical(blocked.junctions, mine.junctions)
    and identical(blocked.tunnels, mine.tunnels)
    and every closure: Closure {
      is_shut = closure is :tunnel(id) and blockage.shuts(mine, id)
      blocked.closures.has(closure) == (mine.closures.has(closure) or is_shut)
    }
}

proof fn only_shut_walks_are_lost(
  mine: Mine,
  blocked: Mine,
  blockage: Blockage,
  start: JunctionId,
  tunnels: [TunnelId],
) {
  require is_closed_off(mine, blocked, blockage)
  claim blocked.arrival(start, tunnels)
    == if blockage.spares(mine, tunnels) { mine.arrival(start, tunnels) } else { none }

  if tunnels.last() is some(last) {
    earlier = tunnels[..tunnels.size - 1]
    only_shut_walks_are_lost(mine, blocked, blockage, start, earlier)
    prove blockage.spares(mine, tunnels)
      == (blockage.spares(mine, earlier) and not blockage.shuts(mine, last))
  }
}
