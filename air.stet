// Checks each walk to refuge against how long the self-rescuers last.

import ./blockages { Blockage, Dependencies }
import ./escapes { can_escape, needs }
import ./mine { Junction, JunctionId, Mine }
import ./routes { Routes }
import ./turning { Outlooks, longer_delay_is_enough, loses_at_most, meets }

// A junction whose walk to refuge takes longer than its air limit.
pub data OutOfRange { junction: JunctionId, seconds: Int, limit: Int }

// A work area that's within its air limit, but not if its crew meets its worst blockage.
pub data AtRisk {
  work_area: JunctionId,
  crew: Int,
  limit: Int,
  blockage: Blockage,
  // The last junction before the blockage.
  turning_point: JunctionId,
  // The whole time, by way of the turning point. There's none if the crew is caught.
  total_seconds: Int?,
}

// A junction's limit is its own if it has one, and otherwise the plan's.
pub spec fn limit_of(mine: Mine, id: JunctionId) -> Int? {
  junction = try mine.junctions.get(id)
  if junction.air_limit is none { mine.air_limit } else { junction.air_limit }
}

pub spec fn OutOfRange.is_true(self, mine: Mine, routes: Routes) -> Bool {
  routes.seconds(@junction) == @seconds
    and limit_of(mine, @junction) == @limit
    and @seconds > @limit
}

// These are just the junctions whose time is over their limit, in order of id.
pub spec fn are_out_of_range(mine: Mine, routes: Routes, found: [OutOfRange]) -> Bool {
  every id, _ in mine.junctions {
    if routes.seconds(id) is some(seconds)
        and limit_of(mine, id) is some(limit)
        and seconds > limit {
      any each in found { each.junction == id }
    }
  }
    and every each in found { each.is_true(mine, routes) }
    and every at in 1..found.size { found[at - 1].junction < found[at].junction }
}

pub spec fn people_at(mine: Mine, places: [OutOfRange]) -> Int {
  places.sum(each => mine.junctions.get(each.junction)?.crew else 0)
}

// The work area has this crew and limit, is within it, and the blockage is on its signed walk. Any
// time is over the limit, and is that of a real walk, with none quicker from the turning point.
pub spec fn AtRisk.is_true(self, mine: Mine, routes: Routes) -> Bool {
  seconds = routes.seconds(@work_area) else return false
  rest = routes.seconds(@turning_point) else return false
  mine.junctions.get(@work_area)?.crew == @crew
    and limit_of(mine, @work_area) == @limit
    and seconds <= @limit
    and meets(mine, routes, @work_area, @blockage, @turning_point)
    and if @total_seconds is some(total) {
      walked = seconds - rest
      total > @limit
        and can_escape(mine, @blockage, @turning_point, total - walked)
        and needs(mine, @blockage, @turning_point, total - walked)
    } else {
      true
    }
}

pub spec fn are_at_risk(mine: Mine, routes: Routes, found: [AtRisk]) -> Bool {
  opaque
  every each in found { each.is_true(mine, routes) }
    and every at in 1..found.size { found[at - 1].work_area < found[at].work_area }
}

// People can get from here to refuge within the limit, with no blockage or after meeting any one.
pub spec fn has_enough_air(mine: Mine, routes: Routes, start: JunctionId, limit: Int) -> Bool {
  opaque
  routes.seconds(start) is some(seconds)
    and seconds <= limit
    and loses_at_most(mine, routes, start, limit - seconds)
}

// The junction is a work area that has a limit, its own or the plan's, and whose signed walk is
// within it.
pub spec fn is_in_range(mine: Mine, routes: Routes, id: JunctionId) -> Bool {
  mine.junctions.get(id)?.crew is not none
    and limit_of(mine, id) is some(limit)
    and routes.seconds(id) is some(seconds)
    and seconds <= limit
}

fn limit_at(mine: Mine, junction: Junction) -> Int? { junction.air_limit else mine.air_limit }

// Returns the junctions that are out of range, in order of id.
pub fn out_of_range(mine: Mine, routes: Routes) -> List<OutOfRange> {
  claim are_out_of_range(mine, routes, result)

  var found = List<OutOfRange>()
  for id, junction in mine.junctions {
    invariant every each in found { each.is_true(mine, routes) and not _rest.has(each.junction) }
    invariant every a in 0..found.size {
      every b in 0..a { found[a].junction != found[b].junction }
    }

    limit = limit_at(mine, junction) else continue
    seconds = routes.seconds(id) else continue
    if seconds > limit { found.push(OutOfRange { junction: id, seconds, limit }) }
  }

  found.sort_by(each => each.junction)
  found
}

// Returns how many people are planned to work at these junctions.
pub fn people_out_of_range(mine: Mine, places: [OutOfRange]) -> Int {
  claim result == people_at(mine, places)

  places.sum(each => mine.junctions[each.junction].crew else 0)
}

// A work area whose signed walk is within its limit.
data InRange { id: JunctionId, crew: Int, limit: Int, seconds: Int }

spec fn InRange.is_true(self, mine: Mine, routes: Routes) -> Bool {
  mine.junctions.get(@id)?.crew == @crew
    and limit_of(mine, @id) == @limit
    and routes.seconds(@id) == @seconds
    and @seconds <= @limit
}

fn in_range(mine: Mine, routes: Routes) -> List<InRange> {
  claim every each in result { each.is_true(mine, routes) }
  claim every at in 1..result.size { result[at - 1].id < result[at].id }
  claim every id, _ in mine.junctions {
    if is_in_range(mine, routes, id) {
      any each in result { each.id == id }
    }
  }

  var found = List<InRange>()
  for id, junction in mine.junctions {
    invariant every each in found { each.is_true(mine, routes) and not _rest.has(each.id) }
    invariant every a in 0..found.size {
      every b in 0..a { found[a].id != found[b].id }
    }

    crew = junction.crew else continue
    limit = limit_at(mine, junction) else continue
    seconds = routes.seconds(id) else continue
    if seconds <= limit { found.push(InRange { id, crew, limit, seconds }) }
  }

  found.sort_by(each => each.id)
  found
}

// Returns the work areas that are at risk, in order of id.
pub fn at_risk(dependencies: Dependencies, routes: Routes) -> List<AtRisk> {
  spec mine = dependencies.mine
  proved require dependencies.is_sound() and routes.fit(mine)
  claim are_at_risk(mine, routes, result)
  claim every id, _ in mine.junctions {
    if is_in_range(mine, routes, id) and limit_of(mine, id) is some(limit) {
      has_enough_air(mine, routes, id, limit)
        or dependencies.has_blockable_parent(id)
        or any each in result { each.work_area == id }
    }
  }

  areas = in_range(dependencies.mine, routes)
  outlooks = Outlooks.of(dependencies, routes, areas.map(area => area.id))
  var found = List<AtRisk>()
  for at, area in areas {
    invariant are_at_risk(mine, routes, found)
    invariant if found.last() is some(last) { at > 0 and last.work_area <= areas[at - 1].id }
    invariant every done in areas[..at] {
      has_enough_air(mine, routes, done.id, done.limit)
        or dependencies.has_blockable_parent(done.id)
        or any each in found { each.work_area == done.id }
    }

    worst = outlooks.worst_blockage(dependencies, proof_only(routes), area.id)
    proof longer_delay_is_enough(
      mine,
      routes,
      area.id,
      max(worst?.delay else 0, 0),
      area.limit - area.seconds,
    )
    turn = worst else continue
    total_seconds = turn.delay.map(delay => area.seconds + delay)
    if total_seconds is some(total) and total <= area.limit { continue }
    found.push(AtRisk {
      work_area: area.id,
      crew: area.crew,
      limit: area.limit,
      blockage: turn.blockage,
      turning_point: turn.turning_point,
      total_seconds,
    })
  }

  found
}
