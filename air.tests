import ./blockages { SingleExit }
import ./change { Change }
import ./generators { Session }
import ./helpers { example_mine, j, limited_area, t, tunnel, work_area }
import ./refuge { Plan, Review }

// Makes an edit that should turn no sign, and reviews the result.
fn review_after(edit plan: Plan, change: Change) -> Review {
  expect plan.apply(change) == []
  plan.review()
}

fn too_far(junction: Int, seconds: Int, limit: Int) -> OutOfRange {
  OutOfRange { junction: j(junction), seconds, limit }
}

// A crew that finds tunnel 12 blocked, and turns at junction 2.
fn turned_at_2(work_area: Int, crew: Int, limit: Int, total_seconds: Int?) -> AtRisk {
  AtRisk {
    work_area: j(work_area),
    crew,
    limit,
    blockage: :tunnel(t(12)),
    turning_point: j(2),
    total_seconds,
  }
}

test "a work area is at risk once its worst blockage takes it over the limit" {
  var plan = example_mine()
  expect plan.review().at_risk == []
  expect review_after(edit plan, Change { air_limit: :set(650) }) == example_mine().review()

  one = review_after(edit plan, Change { air_limit: :set(649) })
  expect one.at_risk == [turned_at_2(4, 4, 649, 650)] and one.people_at_risk == 4

  both = review_after(edit plan, Change { air_limit: :set(559) })
  expect both.at_risk == [turned_at_2(4, 4, 559, 650), turned_at_2(6, 3, 559, 560)]
  expect both.people_at_risk == 7 and both.out_of_range == []
}

test "a crew that would be caught is at risk, however long its air lasts" {
  var plan = example_mine()
  review = review_after(edit plan, Change {
    tunnels: [tunnel(23, 3, 2, 100, none)],
    air_limit: :set(2_147_483_647),
  })

  expect review.at_risk == [turned_at_2(4, 4, 2_147_483_647, none)]
  expect review.single_exits.map(area => area.work_area) == [j(4), j(6)]
}

test "the limit stays as it was after a refused edit, or one that doesn't name it" {
  var plan = example_mine()
  before = review_after(edit plan, Change { air_limit: :set(649) })
  bad = each(0, -1, 2_147_483_648)
  expect plan.apply(Change { air_limit: :set(bad) }) fails :bad_plan_limit
  expect plan.apply(Change { junctions: [limited_area(4, 4, bad)] }) fails :bad_crew_limit(_)

  no_crew = Change { junctions: [limited_area(3, none, 900)], air_limit: :set(199) }
  expect plan.apply(no_crew) fails :limit_without_crew(_)
  expect plan.review() == before
  expect review_after(edit plan, Change { tunnels: [tunnel(66, 6, 6, 10, 10)] }) == before
}

test "a junction is out of range once its walk is over the limit" {
  var plan = example_mine()
  expect plan.review().out_of_range == []
  expect review_after(edit plan, Change { air_limit: :set(250) }).out_of_range == []

  review = review_after(edit plan, Change { air_limit: :set(199) })
  expect review.out_of_range == [too_far(3, 200, 199), too_far(4, 250, 199)]
  expect review.people_out_of_range == 4
  expect review.at_risk == [turned_at_2(6, 3, 199, 560)] and review.people_at_risk == 3
}

test "a work area's own limit is used there, until it's redrawn without one" {
  var plan = example_mine()
  own = review_after(edit plan, Change {
    junctions: [limited_area(4, 4, 700), limited_area(6, 3, 150)],
    air_limit: :set(600),
  })

  expect own.out_of_range == [too_far(6, 160, 150)] and own.people_out_of_range == 3
  expect own.at_risk == []
  expect review_after(edit plan, Change { air_limit: :clear }) == own

  _ = plan.apply(Change { air_limit: :set(600) })
  redrawn = review_after(edit plan, Change { junctions: [work_area(4, 4), work_area(6, 3)] })
  expect redrawn.out_of_range == [] and redrawn.at_risk == [turned_at_2(4, 4, 600, 650)]
}

test "a crew of nobody is listed like any other, and adds no people" {
  var plan = example_mine()
  review = review_after(edit plan, Change { junctions: [limited_area(6, 0, 559)] })
  expect review.single_exits.has(SingleExit { work_area: j(6), crew: 0, nearest: :tunnel(t(26)) })
  expect review.at_risk == [turned_at_2(6, 0, 559, 560)] and review.people_at_risk == 0
}

test "a trial can have a limit, which the plan doesn't keep" {
  plan = example_mine()
  no_refuge = plan.trial(Change { close: [:refuge(j(1))], air_limit: :set(500) }).review
  expect no_refuge.out_of_range == [too_far(1, 600, 500), too_far(6, 560, 500)]
  expect no_refuge.people_out_of_range == 3 and no_refuge.at_risk == []

  no_tunnel = plan.trial(Change { close: [:tunnel(t(34))], air_limit: :set(500) }).review
  expect no_tunnel.cut_off == [j(4)] and no_tunnel.out_of_range == []
  expect no_tunnel.at_risk == [turned_at_2(6, 3, 500, 560)]
  expect plan.review() == example_mine().review()
}

type MineSize = Int where 1 <= it <= 12

test "the walks that are over their limits are those of the model" (seed: u32, size: MineSize) {
  // The limits are long enough for some detours.
  session = Session { size, is_long_and_thin: true, edits: 5, odds: 4, longest_limit: 60 }
  var plan = Plan.new()
  session.run(seed, (change, model) => {
    _ = plan.apply(change)
    times = model.times()
    var too_long = List<OutOfRange>(), people_out_of_range = 0
    var risky = List<AtRisk>(), people_at_risk = 0
    for place in model.junctions {
      limit = if place.air_limit is some(own) { own } else { model.air_limit else continue }
      seconds = times.get(place.id) else continue
      if seconds > limit {
        too_long.push(OutOfRange { junction: place.id, seconds, limit })
        people_out_of_range += place.crew else 0
        continue
      }

      crew = place.crew else continue
      worst = model.worst_blockage(place.id, plan.walk(place.id)?.tunnels else []) else continue
      if worst.escape is some(escape) and escape.total_seconds <= limit { continue }
      people_at_risk += crew
      risky.push(AtRisk {
        work_area: place.id,
        crew,
        limit,
        blockage: worst.blockage,
        turning_point: worst.turning_point,
        total_seconds: worst.escape?.total_seconds,
      })
    }

    review = plan.review()
    expect review.out_of_range == too_long and review.people_out_of_range == people_out_of_range
    expect review.at_risk == risky and review.people_at_risk == people_at_risk
  })
}
