// Works out where the planned crews end up if they follow the signs.

import ./mine { Junction, JunctionId, Mine, are_in_order }
import ./routes { Routes, walk_ends_at_refuge }

// A refuge that the signs send more people to than it holds.
pub data Overfill {
  refuge: JunctionId,
  capacity: Int,
  people: Int,
  // Where those people come from, in order of id.
  work_areas: List<JunctionId>,
}

// The junction is a work area, and the signs take its crew to this refuge.
pub spec fn walks_to(mine: Mine, routes: Routes, area: JunctionId, refuge: JunctionId) -> Bool {
  mine.junctions.get(area)?.crew is not none
    and routes.seconds(area) is not none
    and routes.end_of_walk(mine, area) == refuge
}

// How many people from these junctions walk to a refuge.
pub spec fn arrivals(
  mine: Mine,
  routes: Routes,
  junctions: [MapEntry<JunctionId, Junction>],
  refuge: JunctionId,
) -> Int {
  junctions.sum(each => if walks_to(mine, routes, each.key, refuge) {
    each.value.crew else 0
  } else {
    0
  })
}

// These are just the refuges that more people walk to than they hold, in order of id, each with its
// true numbers and work areas.
pub spec fn are_overfilled(mine: Mine, routes: Routes, overfills: [Overfill]) -> Bool {
  every id, junction in mine.junctions {
    if junction.refuge_capacity is some(capacity)
        and arrivals(mine, routes, mine.junctions.entry_list(), id) > capacity {
      any each in overfills { each.refuge == id }
    }
  }
    and every each in overfills { each.people > each.capacity and each.is_true(mine, routes) }
    and every each in overfills { are_in_order(each.work_areas) }
    and every at in 1..overfills.size { overfills[at - 1].refuge < overfills[at].refuge }
}

pub spec fn Overfill.is_true(self, mine: Mine, routes: Routes) -> Bool {
  mine.junctions.get(@refuge)?.refuge_capacity == @capacity
    and @people == arrivals(mine, routes, mine.junctions.entry_list(), @refuge)
    and every area: JunctionId {
      @work_areas.has(area) == walks_to(mine, routes, area, @refuge)
    }
}

// Returns the overfilled refuges, in order of id.
pub fn overfilled(mine: Mine, routes: Routes) -> List<Overfill> {
  proved require routes.fit(mine)
  claim are_overfilled(mine, routes, result)

  loads = tally_loads(mine, routes)
  var overfills = List<Overfill>()
  for _, load in loads {
    invariant every each in overfills {
      each.people > each.capacity and each.is_true(mine, routes) and not _rest.has(each.refuge)
    }

    invariant every each in overfills { are_in_order(each.work_areas) }
    invariant every refuge, each in loads {
      _rest.has(refuge)
        or each.people <= each.capacity
        or any listed in overfills { listed.refuge == refuge }
    }

    invariant every a in 0..overfills.size {
      every b in 0..a { overfills[a].refuge != overfills[b].refuge }
    }

    if load.people <= load.capacity { continue }
    overfills.push(Overfill { ..load, work_areas: load.work_areas.sorted() })
  }

  overfills.sort_by(load => load.refuge)
  overfills
}

spec fn Overfill.names_each_area_once(self) -> Bool {
  every a in 0..@work_areas.size {
    every b in 0..a { @work_areas[a] != @work_areas[b] }
  }
}

// Returns the load on each refuge that any crew walks to, whether or not it's overfilled.
fn tally_loads(mine: Mine, routes: Routes) -> Map<JunctionId, Overfill> {
  proved require routes.fit(mine)
  claim every refuge, load in result { load.refuge == refuge and load.is_true(mine, routes) }
  claim every _, load in result { load.names_each_area_once() }
  claim every refuge: JunctionId {
    result.has(refuge) or arrivals(mine, routes, mine.junctions.entry_list(), refuge) == 0
  }

  var loads = Map<JunctionId, Overfill>(), known = Map<JunctionId, JunctionId>()
  for at in 0..mine.junctions.size {
    invariant every start, end in known { end == routes.end_of_walk(mine, start) }
    invariant every refuge: JunctionId {
      (loads.get(refuge)?.people else 0)
        == arrivals(mine, routes, mine.junctions.entry_list()[..at], refuge)
    }

    invariant every refuge, load in loads {
      load.refuge == refuge and mine.junctions.get(refuge)?.refuge_capacity == load.capacity
    }

    invariant every _, load in loads { load.names_each_area_once() }
    invariant every refuge: JunctionId {
      every area: JunctionId {
        (loads.get(refuge) is some(load) and load.work_areas.has(area))
          == (walks_to(mine, routes, area, refuge)
            and mine.junctions.position(area) is some(place)
            and place < at)
      }
    }

    (id, junction) = (mine.junctions.key_at(at), mine.junctions.value_at(at))
    crew = junction.crew else continue
    if routes.sign(id) is :cut_off { continue }

    proof walk_ends_at_refuge(routes, mine, id)
    refuge = destination(mine, routes, id, edit known)
    capacity = capacity_of(mine, refuge)
    edit load =
      loads.get_or_insert(refuge, Overfill { refuge, capacity, people: 0, work_areas: [] })
    load.people += crew
    load.work_areas.push(id)
  }

  loads
}

fn capacity_of(mine: Mine, refuge: JunctionId) -> Int {
  proved require mine.is_open_refuge(refuge)

  mine.junctions.get(refuge)?.refuge_capacity else panic("signs lead to a refuge")
}

// Returns where the signs lead from a junction. `known` remembers that for each junction on the
// way, so that crews who share a long decline don't each have it traced.
fn destination(
  mine: Mine,
  routes: Routes,
  start: JunctionId,
  edit known: Map<JunctionId, JunctionId>,
) -> JunctionId {
  proved require routes.fit(mine)
  proved require every junction, end in known { end == routes.end_of_walk(mine, junction) }
  claim terminates
  claim result == routes.end_of_walk(mine, start)
  claim every junction, end in known { end == routes.end_of_walk(mine, junction) }

  var at = start, passed = List<JunctionId>()
  while not known.has(at) and routes.sign(at) is :follow(tunnel) {
    invariant routes.end_of_walk(mine, at) == routes.end_of_walk(mine, start)
    invariant every junction in passed {
      routes.end_of_walk(mine, junction) == routes.end_of_walk(mine, start)
    }

    decreases routes.seconds(at) else 0

    prove routes.is_backed(mine, at)
    passed.push(at)
    at = mine.far_end(at, tunnel)
  }

  refuge = known.get(at) else at
  for junction in passed { known[junction] = refuge }
  refuge
}

pub spec fn people_cut_off(mine: Mine, routes: Routes) -> Int {
  mine.junctions.entry_list()
    .sum(each => if routes.seconds(each.key) is none { each.value.crew else 0 } else { 0 })
}

// Returns how many people are planned to work in places that are cut off.
pub fn stranded(mine: Mine, routes: Routes) -> Int {
  proved require routes.fit(mine)
  claim result == people_cut_off(mine, routes)

  var people = 0
  for id, junction in mine.junctions {
    if junction.crew is some(crew) and routes.sign(id) is :cut_off { people += crew }
  }

  people
}
