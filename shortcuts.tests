import random

import ./change { Change }
import ./generators { random_workings }
import ./helpers { RoutedMine, chamber, j, junction, tunnel }
import ./model { Model, fresh_times }

fn Shortcuts.step_from(edit self, start: JunctionId, loaded: RoutedMine, frontier: Int) -> Hops? {
  (mine, routes) = (loaded.mine, loaded.routes)
  @advance(mine, routes, frontier)
  @step_to(start, proof_only(Stage { mine, routes, frontier }))
  @hops(start)
}

test "a long drive becomes one hop, once the searches have taken enough steps" {
  loaded = RoutedMine.of(Change {
    junctions: List.filled_by(10, id => if id == 0 { chamber(0, 20) } else { junction(id) }),
    tunnels: List.filled_by(9, id => tunnel(id, id + 1, id, 30, 25)),
  })

  var shortcuts = Shortcuts.new(1)
  expect shortcuts.step_from(j(8), loaded, 60) is none
  expect shortcuts.step_from(j(8), loaded, 60) == Map.of_pairs([(j(2), 180)])
  expect shortcuts.step_from(j(2), loaded, 60) is none
}

test "a junction with too many hops has none, and the hops from behind it end there" {
  count = each(max_hops, max_hops + 1)
  loaded = RoutedMine.of(Change {
    junctions: List.filled_by(count, id => chamber(id, 20)) + [junction(-1), junction(-2)],
    tunnels: List.filled_by(count, id => tunnel(id, -1, id, 30, 30)) + [tunnel(-1, -2, -1, 5, 5)],
  })

  var shortcuts = Shortcuts.new(0)
  if count == max_hops {
    expect shortcuts.step_from(j(-2), loaded, 0)?.size == count
  } else {
    expect shortcuts.step_from(j(-1), loaded, 0) is none
    expect shortcuts.step_from(j(-2), loaded, 0) == Map.of_pairs([(j(-1), 5)])
  }
}

type MineSize = Int where 1 <= it <= 20

test "hops are the quickest walks out of the ground that's been passed" (
  seed: u32,
  size: MineSize,
) {
  var rng = random.new(seed), model = Model {}, shortcuts = Shortcuts.new(0)
  drawing = random_workings(edit rng, size)
  model.apply(drawing.change())
  loaded = RoutedMine.of(drawing.change())

  times = model.times()
  for frontier in reverse times.values().sorted() {
    passed = times.keys().filter(id => times[id] > frontier)
    start = rng.choice(passed) else continue
    legs = model.open_legs().filter(leg => passed.has(leg.from))
    var expected = Hops()
    for end in times.keys().filter(id => not passed.has(id)) {
      if fresh_times([end], legs).get(start) is some(seconds) { expected[end] = seconds }
    }

    expect shortcuts.step_from(start, loaded, frontier) == expected
  }
}
