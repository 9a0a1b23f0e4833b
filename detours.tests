import random

import ./generators { Session }
import ./helpers { RoutedMine }
import ./model { fresh_times }

type MineSize = Int where 1 <= it <= 30

test "each delay is what a fresh calculation gives with that blockage" (
  seed: u32,
  budget_seed: u32,
  size: MineSize,
) {
  var rng = random.new(budget_seed), routed = RoutedMine {}
  session = Session { size, is_long_and_thin: true, edits: 2, odds: 9 }
  session.run(seed, (change, model) => {
    _ = routed.apply(change)
    (mine, routes) = (routed.mine, routed.routes)

    (times, refuges) = (model.times(), model.open_refuges())
    (dependencies, starts) = (Dependencies.of(mine), model.junctions.map(each => each.id))
    found = along_walks(dependencies, routes, starts, Budget.of(mine))
    for patience in [0, rng.below(size * 3), 10_000] {
      for room in [rng.below(size * 3), 10_000] {
        expect along_walks(dependencies, routes, starts, Budget { room, patience }) == found
      }
    }

    expect found.map(each => each.leg.from).sorted()
      == times.keys().filter(id => not refuges.has(id)).sorted()

    for Detours { leg, tunnel, junction } in found {
      expect tunnel.blockage == :tunnel(leg.tunnel)
      expect junction?.blockage == if refuges.has(leg.to) { none } else { :junction(leg.to) }
      for turn in [tunnel, junction else tunnel] {
        blocked = fresh_times(refuges, model.legs_avoiding(turn.blockage))
        expect turn.turning_point == leg.from
        expect turn.delay == blocked.get(leg.from).map(seconds => seconds - times[leg.from])
      }
    }
  })
}
