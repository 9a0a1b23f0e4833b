// Checks each walk to refuge against how long the self-rescuers last.

import ./blockages { Blockage, Dependencies }
import ./mine { Junction, JunctionId, Mine }
import ./routes { Routes }
import ./turning { Outlooks }

// A junction whose walk to refuge takes longer than its air limit.
pub data OutOfRange { junction: JunctionId, seconds: Int, limit: Int }

// A work area that's within its air limit, but not if its crew meets its worst blockage.
pub data AtRisk {
  work_area: JunctionId,
  crew: Int,
  limit: Int,
  blockage: Blockage,
  // The last junction before the blockage.
  turning_point: JunctionId,
  // The whole time, by way of the turning point. There's none if the crew is caught.
  total_seconds: Int?,
}

fn limit_at(mine: Mine, junction: Junction) -> Int? { junction.air_limit else mine.air_limit }

// Returns the junctions that are out of range, in order of id.
pub fn out_of_range(mine: Mine, routes: Routes) -> List<OutOfRange> {
  var found = List<OutOfRange>()
  for id, junction in mine.junctions {
    limit = limit_at(mine, junction) else continue
    seconds = routes.seconds(id) else continue
    if seconds > limit { found.push(OutOfRange { junction: id, seconds, limit }) }
  }

  found.sort_by(each => each.junction)
  found
}

// Returns how many people are planned to work at these junctions.
pub fn people_out_of_range(mine: Mine, places: [OutOfRange]) -> Int {
  places.sum(each => mine.junctions[each.junction].crew else 0)
}

// A work area whose signed walk is within its limit.
data InRange { id: JunctionId, crew: Int, limit: Int, seconds: Int }

fn in_range(mine: Mine, routes: Routes) -> List<InRange> {
  var found = List<InRange>()
  for id, junction in mine.junctions {
    crew = junction.crew else continue
    limit = limit_at(mine, junction) else continue
    seconds = routes.seconds(id) else continue
    if seconds <= limit { found.push(InRange { id, crew, limit, seconds }) }
  }

  found.sort_by(each => each.id)
  found
}

// Returns the work areas that are at risk, in order of id.
pub fn at_risk(dependencies: Dependencies, routes: Routes) -> List<AtRisk> {
  areas = in_range(dependencies.mine, routes)
  outlooks = Outlooks.of(dependencies, routes, areas.map(area => area.id))
  var found = List<AtRisk>()
  for area in areas {
    turn = outlooks.worst_blockage(dependencies.mine, area.id) else continue
    total_seconds = turn.delay.map(delay => area.seconds + delay)
    if total_seconds is some(total) and total <= area.limit { continue }
    found.push(AtRisk {
      work_area: area.id,
      crew: area.crew,
      limit: area.limit,
      blockage: turn.blockage,
      turning_point: turn.turning_point,
      total_seconds,
    })
  }

  found
}
