// Works out where the planned crews end up if they follow the signs.

import ./mine { JunctionId, Mine }
import ./routes { Routes }

// A refuge that the signs send more people to than it holds.
pub data Overfill {
  refuge: JunctionId,
  capacity: Int,
  people: Int,
  // Where those people come from, in order of id.
  work_areas: List<JunctionId>,
}

// Returns the overfilled refuges, in order of id.
pub fn overfilled(mine: Mine, routes: Routes) -> List<Overfill> {
  var loads = Map<JunctionId, Overfill>(), known = Map<JunctionId, JunctionId>()
  for id, junction in mine.junctions {
    crew = junction.crew else continue
    if routes.sign(id) is :cut_off { continue }

    refuge = destination(mine, routes, id, edit known)
    capacity = mine.junctions.get(refuge)?.refuge_capacity else panic("signs lead to a refuge")
    edit load =
      loads.get_or_insert(refuge, Overfill { refuge, capacity, people: 0, work_areas: [] })
    load.people += crew
    load.work_areas.push(id)
  }

  var overfills = loads.values().filter(load => load.people > load.capacity)
  overfills.sort_by(load => load.refuge)
  for edit load in overfills { load.work_areas.sort() }
  overfills
}

// Returns where the signs lead from a junction. `known` remembers that for each junction on the
// way, so that crews who share a long decline don't each have it traced.
fn destination(
  mine: Mine,
  routes: Routes,
  start: JunctionId,
  edit known: Map<JunctionId, JunctionId>,
) -> JunctionId {
  var at = start, passed = List<JunctionId>()
  while not known.has(at) and routes.sign(at) is :follow(tunnel) {
    passed.push(at)
    at = mine.far_end(at, tunnel)
  }

  refuge = known.get(at) else at
  for junction in passed { known[junction] = refuge }
  refuge
}

// Returns how many people are planned to work in places that are cut off.
pub fn stranded(mine: Mine, routes: Routes) -> Int {
  var people = 0
  for id, junction in mine.junctions {
    if junction.crew is some(crew) and routes.sign(id) is :cut_off { people += crew }
  }

  people
}
