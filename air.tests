import random

import ./change { Change }
import ./helpers { example_mine, j, limited_area, t, tunnel, work_area }
import ./model { Model }
import ./refuge { Plan, Review }

// Makes an edit that should turn no sign, and reviews the result.
fn review_after(edit plan: Plan, change: Change) -> Review {
  expect plan.apply(change) == []
  plan.review()
}

fn too_far(junction: Int, seconds: Int, limit: Int) -> OutOfRange {
  OutOfRange { junction: j(junction), seconds, limit }
}

test "a junction is out of range once its walk is over the limit" {
  var plan = example_mine()
  expect plan.review().out_of_range == []
  expect review_after(edit plan, Change { air_limit: :set(250) }).out_of_range == []

  review = review_after(edit plan, Change { air_limit: :set(199) })
  expect review.out_of_range == [too_far(3, 200, 199), too_far(4, 250, 199)]
  expect review.people_out_of_range == 4
}

test "a work area's own limit is used there, until it's redrawn without one" {
  var plan = example_mine()
  own = review_after(edit plan, Change {
    junctions: [limited_area(4, 4, 700), limited_area(6, 3, 150)],
    air_limit: :set(600),
  })

  expect own.out_of_range == [too_far(6, 160, 150)] and own.people_out_of_range == 3
  expect review_after(edit plan, Change { air_limit: :clear }) == own

  _ = plan.apply(Change { air_limit: :set(600) })
  redrawn = review_after(edit plan, Change { junctions: [work_area(4, 4), work_area(6, 3)] })
  expect redrawn.out_of_range == []
}

test "a trial can have a limit, which the plan doesn't keep" {
  plan = example_mine()
  no_refuge = plan.trial(Change { close: [:refuge(j(1))], air_limit: :set(500) }).review
  expect no_refuge.out_of_range == [too_far(1, 600, 500), too_far(6, 560, 500)]
  expect no_refuge.people_out_of_range == 3

  no_tunnel = plan.trial(Change { close: [:tunnel(t(34))], air_limit: :set(500) }).review
  expect no_tunnel.cut_off == [j(4)] and no_tunnel.out_of_range == []
  expect plan.review() == example_mine().review()
}

type MineSize = Int where 1 <= it <= 12

test "the walks that are over their limits are those of the model" (seed: u32, size: MineSize) {
  var rng = random.new(seed), plan = Plan.new(), model = Model {}
  for step in 0..8 {
    next = model.random_edit(edit rng, size, if step == 0 { 1 } else { 4 })
    model.apply(next.change())
    _ = plan.apply(next.change())

    times = model.times()
    var too_long = List<OutOfRange>(), people_out_of_range = 0
    for place in model.junctions {
      limit = if place.air_limit is some(own) { own } else { model.air_limit else continue }
      seconds = times.get(place.id) else continue
      if seconds > limit {
        too_long.push(OutOfRange { junction: place.id, seconds, limit })
        people_out_of_range += place.crew else 0
      }
    }

    review = plan.review()
    expect review.out_of_range == too_long and review.people_out_of_range == people_out_of_range
  }
}
