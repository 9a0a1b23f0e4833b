import ./helpers { chamber, j, junction, t, tunnel }

test "a tunnel has a time for each direction, and may be one-way" {
  var mine = Mine.new(), affected = Set<JunctionId>()
  mine.draw_tunnel(tunnel(7, 1, 2, 60, 90), edit affected)
  mine.draw_tunnel(tunnel(8, 2, 3, none, 30), edit affected)
  expect mine.exit(j(1), t(7)) == Exit { to: j(2), seconds: 60 }
  expect mine.exit(j(2), t(7)) == Exit { to: j(1), seconds: 90 }
  expect mine.exit(j(3), t(7)) is none
  expect mine.exit(j(2), t(8)) is none
  expect mine.exit(j(3), t(8)) == Exit { to: j(2), seconds: 30 }
  expect mine.tunnels_at(j(2)) == Set.of([t(7), t(8)])
}

test "moving a tunnel affects its old ends and its new ones" {
  var mine = Mine.new(), affected = Set<JunctionId>()
  mine.draw_tunnel(tunnel(7, 1, 2, 60, 90), edit affected)
  affected.clear()
  mine.draw_tunnel(tunnel(7, 1, 3, 60, 90), edit affected)
  expect affected == Set.of([j(1), j(2), j(3)])
  expect mine.tunnels_at(j(2)).is_empty() and mine.tunnels_at(j(3)).has(t(7))
}

test "a closed tunnel stays closed when it's redrawn, but not once it has been removed" {
  var mine = Mine.new(), affected = Set<JunctionId>()
  mine.draw_tunnel(tunnel(7, 1, 2, 60, 90), edit affected)
  mine.set_closed(:tunnel(t(7)), true, edit affected)
  mine.draw_tunnel(tunnel(7, 1, 2, 50, 80), edit affected)
  expect mine.exit(j(1), t(7)) is none and mine.exit(j(2), t(7)) is none

  mine.remove_tunnel(t(7), edit affected)
  mine.draw_tunnel(tunnel(7, 1, 2, 50, 80), edit affected)
  expect mine.exit(j(1), t(7)) is not none
}

test "a closed refuge stays closed however it's redrawn, but not once its junction is removed" {
  var mine = Mine.new(), affected = Set<JunctionId>()
  mine.draw_junction(chamber(1, 12), edit affected)
  mine.set_closed(:refuge(j(1)), true, edit affected)
  mine.draw_junction(chamber(1, 20), edit affected)
  expect not mine.is_open_refuge(j(1))

  mine.draw_junction(junction(1), edit affected)
  expect not mine.is_open_refuge(j(1))
  mine.draw_junction(chamber(1, 20), edit affected)
  expect not mine.is_open_refuge(j(1))

  mine.remove_junction(j(1), edit affected)
  mine.draw_junction(chamber(1, 20), edit affected)
  expect mine.is_open_refuge(j(1))
}
