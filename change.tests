import random

import ./generators { random_edit, slip }
import ./helpers { chamber, j, junction, limited_area, t, tunnel, work_area }
import ./model { Model }

// A refuge at junction 1, with a drive from there through junction 2 to junction 3.
fn small_mine() -> Mine {
  var mine = Mine.new()
  _ = Change {
    junctions: [chamber(1, 12), junction(2), work_area(3, 4)],
    tunnels: [tunnel(12, 1, 2, 60, 60), tunnel(23, 2, 3, 60, 60)],
  }.apply_to(edit mine)

  mine
}

// Returns why an edit of the small mine is refused, and expects that none of it was made.
fn refusal(change: Change) -> Problem? {
  var mine = small_mine()
  _ = change.apply_to(edit mine) catch problem {
    expect mine == small_mine()
    return problem
  }

  none
}

test "a walking time is from one second to the limit, in either direction" {
  bad = each(0, -1, max_seconds + 1, Int.min_value(), Int.max_value())
  expect refusal(Change { tunnels: [tunnel(9, 1, 3, bad, 5)] }) == :bad_time(t(9))
  expect refusal(Change { tunnels: [tunnel(9, 1, 3, 5, bad)] }) == :bad_time(t(9))
  expect refusal(Change { tunnels: [tunnel(9, 1, 3, 1, max_seconds)] }) is none
}

test "a crew or a capacity is from zero to the limit" {
  bad = each(-1, max_people + 1)
  expect refusal(Change { junctions: [chamber(9, bad)] }) == :bad_headcount(j(9))
  expect refusal(Change { junctions: [work_area(9, bad)] }) == :bad_headcount(j(9))
  expect refusal(Change { junctions: [chamber(8, 0), work_area(9, max_people)] }) is none
}

test "an air limit is from one second to the longest time, for the plan or a work area" {
  bad = each(0, -1, 2_147_483_648, Int.min_value(), Int.max_value())
  expect refusal(Change { air_limit: :set(bad) }) == :bad_plan_limit
  expect refusal(Change { junctions: [limited_area(3, 4, bad)] }) == :bad_crew_limit(j(3))

  good = each(1, 2_147_483_647)
  expect refusal(Change { junctions: [limited_area(3, 4, good)], air_limit: :set(good) }) is none
}

test "only a junction with a crew, even of nobody, can have its own air limit" {
  expect refusal(Change { junctions: [limited_area(3, none, 900)], air_limit: :set(199) })
    == :limit_without_crew(j(3))
  expect refusal(Change { junctions: [limited_area(2, 0, 900)] }) is none
}

test "an edit can only name what exists" {
  expect refusal(Change { tunnels: [tunnel(9, 1, 4, 5, 5)] }) == :unknown_junction(j(4))
  expect refusal(Change { tunnels: [tunnel(9, 4, 1, 5, 5)] }) == :unknown_junction(j(4))
  expect refusal(Change { removed_junctions: [j(4)] }) == :unknown_junction(j(4))
  expect refusal(Change { removed_tunnels: [t(9)] }) == :unknown_tunnel(t(9))
  expect refusal(Change { close: [:tunnel(t(12)), :tunnel(t(9))] }) == :unknown_tunnel(t(9))
  expect refusal(Change { reopen: [:refuge(j(4))] }) == :unknown_junction(j(4))
  expect refusal(Change { close: [:refuge(j(2))] }) == :no_refuge(j(2))
}

test "what exists is judged as the whole edit leaves it" {
  expect refusal(Change {
    junctions: [chamber(4, 6)],
    tunnels: [tunnel(34, 3, 4, 5, 5)],
    close: [:tunnel(t(34)), :refuge(j(4))],
  }) is none

  expect refusal(Change { removed_tunnels: [t(12)], close: [:tunnel(t(12))] })
    == :unknown_tunnel(t(12))
  expect refusal(Change { junctions: [junction(1)], close: [:refuge(j(1))] }) == :no_refuge(j(1))
}

test "a junction can only be removed once no tunnel ends there" {
  expect refusal(Change { removed_junctions: [j(3)] }) == :junction_in_use(j(3))
  expect refusal(Change { removed_junctions: [j(3)], removed_tunnels: [t(23)] }) is none
  expect refusal(Change { removed_junctions: [j(3)], tunnels: [tunnel(23, 2, 1, 5, 5)] }) is none
  expect refusal(Change { removed_junctions: [j(3)], tunnels: [tunnel(23, 1, 3, 5, 5)] })
    == :unknown_junction(j(3))
}

test "a junction can't be removed with only some of its tunnels" {
  expect refusal(Change { removed_junctions: [j(2)], removed_tunnels: [t(each(12, 23))] })
    == :junction_in_use(j(2))
  expect refusal(Change { removed_junctions: [j(2)], tunnels: [tunnel(23, 1, 3, 5, 5)] })
    == :junction_in_use(j(2))
  expect refusal(Change { removed_junctions: [j(2)], removed_tunnels: [t(12), t(23)] }) is none
}

test "an edit can't say two things about one id" {
  expect refusal(Change { junctions: [chamber(4, 6), chamber(4, 8)] })
    == :conflicting_junction(j(4))
  expect refusal(Change { junctions: [junction(3)], removed_junctions: [j(3)] })
    == :conflicting_junction(j(3))
  expect refusal(Change { tunnels: [tunnel(9, 1, 3, 5, 5), tunnel(9, 1, 2, 5, 5)] })
    == :conflicting_tunnel(t(9))
  expect refusal(Change { tunnels: [tunnel(12, 1, 3, 5, 5)], removed_tunnels: [t(12)] })
    == :conflicting_tunnel(t(12))
  expect refusal(Change { close: [:tunnel(t(12))], reopen: [:tunnel(t(12))] })
    == :conflicting_tunnel(t(12))
  expect refusal(Change { close: [:refuge(j(1))], reopen: [:refuge(j(1))] })
    == :conflicting_junction(j(1))
}

test "saying the same thing twice, or reopening what's open, is harmless" {
  expect refusal(Change { close: [:tunnel(t(12)), :tunnel(t(12))], reopen: [:refuge(j(1))] })
    is none
  expect refusal(Change { removed_tunnels: [t(12), t(12)] }) is none
}

type MineSize = Int where 1 <= it <= 8

test "an edit with slips in it is recorded or refused, just as in the model" (
  seed: u32,
  size: MineSize,
) {
  var rng = random.new(seed), mine = Mine.new(), model = Model {}
  for step in 0..40 {
    var next = random_edit(edit rng, model, size, if step == 0 { 1 } else { 3 })
    for _ in 0..rng.below(3) { slip(edit rng, edit next, size) }

    var was_accepted = true
    _ = next.change().apply_to(edit mine) catch _ { was_accepted = false }
    expect was_accepted == model.accepts(next.change())

    if was_accepted { model.apply(next.change()) }
    model.expect_same_as(mine)
  }
}
