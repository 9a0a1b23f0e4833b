// Checks each walk to refuge against how long the self-rescuers last.

import ./mine { Junction, JunctionId, Mine }
import ./routes { Routes }

// A junction whose walk to refuge takes longer than its air limit.
pub data OutOfRange { junction: JunctionId, seconds: Int, limit: Int }

fn limit_at(mine: Mine, junction: Junction) -> Int? { junction.air_limit else mine.air_limit }

// Returns the junctions that are out of range, in order of id.
pub fn out_of_range(mine: Mine, routes: Routes) -> List<OutOfRange> {
  var found = List<OutOfRange>()
  for id, junction in mine.junctions {
    limit = limit_at(mine, junction) else continue
    seconds = routes.seconds(id) else continue
    if seconds > limit { found.push(OutOfRange { junction: id, seconds, limit }) }
  }

  found.sort_by(each => each.junction)
  found
}

// Returns how many people are planned to work at these junctions.
pub fn people_out_of_range(mine: Mine, places: [OutOfRange]) -> Int {
  places.sum(each => mine.junctions[each.junction].crew else 0)
}
