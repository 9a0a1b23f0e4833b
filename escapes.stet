// What it means to get round a blockage. The searches, their shortcuts and the air limits all make
// their claims in these terms, and none of this is code that runs.

part proofs/escapes

import ./blockages { Blockage, escape_time }
import ./mine { JunctionId, Mine, TunnelId, arrival_without_first, walk_takes_time }
import ./routes { Routes, no_walk_is_quicker }

// A walk of any length. `any tunnels: List<TunnelId>` would only cover lists that fit in memory,
// and the proofs have to add a tunnel to any walk.
pub spec data Trail { tunnels: List<TunnelId> }

// Some walk from the start avoids the blockage, and gets to an open refuge in at most this time.
pub spec fn can_escape(mine: Mine, blockage: Blockage, start: JunctionId, seconds: Int) -> Bool {
  opaque
  any trail: Trail {
    escape_time(mine, blockage, start, trail.tunnels) is some(taken) and taken <= seconds
  }
}

// No such walk takes less than this time.
pub spec fn needs(mine: Mine, blockage: Blockage, start: JunctionId, seconds: Int) -> Bool {
  opaque
  every trail: Trail {
    if escape_time(mine, blockage, start, trail.tunnels) is some(taken) { seconds <= taken }
  }
}

// What a search is looking for: a way from the start, round the blockage, to a junction whose time
// to refuge is below `clear_below`.
pub data Goal { start: JunctionId, blockage: Blockage, clear_below: Int }

pub spec fn Goal.is_behind(self, routes: Routes, junction: JunctionId) -> Bool {
  routes.seconds(junction) is some(seconds) and seconds >= @clear_below
}

// The refuges are past the blockage, and so is any tunnel that has neither end behind it.
pub spec fn Goal.is_clear(self, mine: Mine, routes: Routes) -> Bool {
  @clear_below >= 1 and match @blockage {
    :tunnel(id) => mine.is_end(@start, id) and @is_behind(routes, @start)
    :junction(id) => @is_behind(routes, id)
  }
}

// A walk to `end` may use this tunnel, since it's open and stays behind the blockage until then.
pub spec fn Goal.allows(self, mine: Mine, routes: Routes, end: JunctionId, id: TunnelId) -> Bool {
  not @blockage.shuts(mine, id)
    and mine.tunnels.get(id) is some(tunnel)
    and (tunnel.from == end or @is_behind(routes, tunnel.from))
    and (tunnel.to == end or @is_behind(routes, tunnel.to))
}

pub spec fn Goal.leads_to(
  self,
  mine: Mine,
  routes: Routes,
  tunnels: [TunnelId],
  end: JunctionId,
  seconds: Int,
) -> Bool {
  mine.arrival(@start, tunnels) is some(arrival)
    and arrival.at == end
    and arrival.seconds == seconds
    and every id in tunnels { @allows(mine, routes, end, id) }
}

pub spec fn Goal.reaches(self, mine: Mine, routes: Routes, end: JunctionId, seconds: Int) -> Bool {
  opaque
  any trail: Trail { @leads_to(mine, routes, trail.tunnels, end, seconds) }
}
