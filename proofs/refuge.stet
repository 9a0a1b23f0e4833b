// Why the signs that a repair visited are all that an edit has to list.

part of refuge

// The proof of `Plan.apply` holds without this, but takes a long search.
proof fn edit_touches_what_is_drawn(
  change: Change,
  before: Mine,
  after: Mine,
  affected: Set<JunctionId>,
) {
  require before.is_whole(),
    after.is_whole(),
    change.is_valid(before),
    change.is_recorded(before, after)
  require every junction in affected { change.touches(before, junction) }
  claim every junction in affected {
    before.junctions.has(junction) or after.junctions.has(junction)
  }
}

// A sign that the repair didn't visit is still right, so what holds of those it did holds of all.
proof fn repair_keeps_right_signs(was: Plan, now: Plan, visited: Visited) {
  require every junction: JunctionId {
    now.routes.earlier_sign(visited, junction) == was.routes.sign(junction)
  }

  require every junction, earlier in visited {
    now.routes.sign(junction) == earlier
      or (not now.routes.may_show(now.mine, junction, earlier)
        and now.routes.has_lowest_id(now.mine, junction))
  }

  claim now.has_signs_after(was)

  prove every junction: JunctionId {
    now.routes.may_show(now.mine, junction, now.routes.sign(junction))
  }

  prove every junction: JunctionId {
    was.mine.junctions.has(junction) or was.routes.sign(junction) is :cut_off
  } by {
    prove was.routes.is_backed(was.mine, junction)
  }

  prove every junction: JunctionId {
    if now.routes.sign(junction) is :cut_off { now.routes.has_lowest_id(now.mine, junction) }
  }
}

// No other sign has changed, and `visited` and `added` together say what hung at each of these.
proof fn repair_notes_each_change(was: Plan, now: Plan, visited: Visited, added: Set<JunctionId>) {
  require every junction: JunctionId {
    now.routes.earlier_sign(visited, junction) == was.routes.sign(junction)
  }

  require every junction: JunctionId {
    visited.has(junction) or was.mine.junctions.has(junction) == now.mine.junctions.has(junction)
  }

  require every junction, _ in visited {
    was.mine.junctions.has(junction) or now.mine.junctions.has(junction)
  }

  require every junction: JunctionId {
    added.has(junction)
      == (now.mine.junctions.has(junction) and not was.mine.junctions.has(junction))
  }

  claim every junction: JunctionId {
    visited.has(junction) or now.hanging_sign(junction) == was.hanging_sign(junction)
  }

  claim every junction, earlier in visited {
    was.hanging_sign(junction) == if added.has(junction) { none } else { earlier }
  }
}
