import ./change { Change }
import ./generators { Session }
import ./helpers { chamber, example_mine, j, junction, t, tunnel, turns_back }
import ./refuge { Plan }

test "a briefing has the worst blockage, the way from the turning point and the whole time" {
  var plan = example_mine()
  expect plan.worst_blockage(j(4)) == turns_back(:tunnel(t(12)), 2, [23, 35], 5, 650)
  expect plan.worst_blockage(j(6)) == turns_back(:tunnel(t(12)), 2, [23, 35], 5, 560)
  expect plan.worst_blockage(j(2)) == turns_back(:tunnel(t(12)), 2, [23, 35], 5, 500)
  expect plan.worst_blockage(j(1)) is none
  expect plan.worst_blockage(j(99)) fails :unknown_junction(_)

  _ = plan.apply(Change { tunnels: [tunnel(31, 3, 1, 400, 400)] })
  expect plan.worst_blockage(j(4)) == turns_back(:tunnel(t(12)), 2, [23, 31], 1, 650)
}

test "of blockages that tie, the worst is the first that people meet" {
  var plan = example_mine()
  _ = plan.apply(Change { tunnels: [tunnel(21, 2, 1, 120, 120)] })
  expect plan.worst_blockage(j(4)) == turns_back(:tunnel(t(23)), 3, [35], 5, 450)
  _ = plan.apply(Change { tunnels: [tunnel(32, 3, 2, 110, 110)] })
  expect plan.worst_blockage(j(4)) == turns_back(:junction(j(2)), 3, [35], 5, 450)
}

test "people are caught past a one-way tunnel, unless they'd have been cut off anyway" {
  var plan = example_mine()
  _ = plan.apply(Change { tunnels: [tunnel(23, 3, 2, 100, none)] })
  expect plan.worst_blockage(j(4))
    == Briefing { blockage: :tunnel(t(12)), turning_point: j(2), escape: none }
  expect plan.worst_blockage(j(6)) is none
}

test "people who turn back take the lowest id of the ways that tie, whatever a sign shows" {
  var plan = example_mine()
  _ = plan.apply(Change {
    junctions: [junction(7)],
    tunnels: [tunnel(35, 3, 7, 300, 300), tunnel(75, 7, 5, 100, 100)],
  })

  expect plan.apply(Change { tunnels: [tunnel(57, 7, 5, 100, 100)] }) == []
  expect plan.worst_blockage(j(4)) == turns_back(:tunnel(t(12)), 2, [23, 35, 57], 5, 650)
}

test "people may turn back to a chamber with no room, and a review doesn't warn of it" {
  var plan = example_mine()
  _ = plan.apply(Change { junctions: [chamber(5, 0)], air_limit: :set(650) })
  expect plan.worst_blockage(j(4)) == turns_back(:tunnel(t(12)), 2, [23, 35], 5, 650)
  expect plan.review().at_risk == [] and plan.review().overfilled == []
}

test "a place that's cut off has no worst blockage" {
  var plan = example_mine()
  _ = plan.apply(Change { close: [:tunnel(t(34))] })
  expect plan.worst_blockage(j(4)) is none
}

test "the longest tunnels add up exactly when people turn back" {
  var plan = example_mine()
  longest = 2_147_483_647
  _ = plan.apply(Change {
    tunnels: [tunnel(23, 2, 3, longest, 100), tunnel(35, 3, 5, longest, none)],
  })

  expect plan.worst_blockage(j(4)) == turns_back(:tunnel(t(12)), 2, [23, 35], 5, 4_294_967_444)
}

type MineSize = Int where 1 <= it <= 14

test "every briefing is the one that trying each blockage gives" (seed: u32, size: MineSize) {
  var plan = Plan.new()
  session = Session { size, is_long_and_thin: true, edits: 3, odds: 5 }
  session.run(seed, (change, model) => {
    _ = plan.apply(change)
    for place in model.junctions {
      signed = plan.walk(place.id)?.tunnels else []
      expect plan.worst_blockage(place.id) == model.worst_blockage(place.id, signed)
    }
  })
}
