// Plans the walk to refuge from every junction of a mine.

import ./change { Change, Problem }
import ./mine { JunctionId, Mine }
import ./routes { Routes, Sign }

// A mine, with the quickest route from each of its junctions.
pub type Plan { mine: Mine, routes: Routes }

// A junction's sign, and the time of the walk from there to refuge. It has no time if it's cut off.
pub data Signpost { junction: JunctionId, sign: Sign, seconds: Int? }

// Returns the plan of an empty mine. To load a drawing, apply all of it as one change.
export fn Plan.new() -> Plan { Plan { mine: Mine.new(), routes: Routes.new() } }

// Makes an edit, and repairs the routes. An edit that's refused changes nothing.
export fn Plan.apply(edit self, change: Change) fails Problem {
  affected = change.apply_to(edit @mine)
  @routes.repair(@mine, affected)
}

export fn Plan.signpost(self, junction: JunctionId) -> Signpost fails Problem {
  if not @mine.junctions.has(junction) { fail :unknown_junction(junction) }
  @signpost_at(junction)
}

// Returns every junction's signpost, in order of their ids.
export fn Plan.signposts(self) -> List<Signpost> {
  @mine.junctions.keys().sorted().map(junction => @signpost_at(junction))
}

fn Plan.signpost_at(self, junction: JunctionId) -> Signpost {
  Signpost { junction, sign: @routes.sign(junction), seconds: @routes.seconds(junction) }
}
