import random

import ./air { AtRisk }
import ./change { Change }
import ./generators { random_edit, random_split }
import ./helpers { chamber, example_mine, j, junction, split_at, t, tunnel, walk, work_area }
import ./mine { Closure }
import ./model { Model }
import ./refuge { Plan, SignChange, Signpost, mine_of }

// Tunnel 35 runs from junction 3 to junction 5, and tunnel 53 runs back beside it.
fn two_tunnels(forward_seconds: Int?, back_seconds: Int?) -> Mine {
  var mine = Mine.new()
  _ = Change {
    junctions: [junction(3), junction(5)],
    tunnels: [tunnel(35, 3, 5, forward_seconds, back_seconds), tunnel(53, 5, 3, 9, 9)],
  }.apply_to(edit mine)

  mine
}

// Returns the parts that tunnel 35 is drawn in, if it has these times and is split.
fn parts_of(forward_seconds: Int?, back_seconds: Int?, percent: Int) -> (Tunnel, Tunnel) {
  var mine = two_tunnels(forward_seconds, back_seconds)
  _ = split_at(35, percent).apply_to(edit mine)
  expect mine.junctions[j(7)] == junction(7)
  (mine.tunnels[t(35)], mine.tunnels[t(70)])
}

test "the first part takes its percentage of each time, rounded down, and the second the rest" {
  expect parts_of(400, 300, 25) == (tunnel(35, 3, 7, 100, 75), tunnel(70, 7, 5, 300, 225))
  expect parts_of(401, 299, 33) == (tunnel(35, 3, 7, 132, 98), tunnel(70, 7, 5, 269, 201))
  expect parts_of(100, 199, 1) == (tunnel(35, 3, 7, 1, 1), tunnel(70, 7, 5, 99, 198))
  expect parts_of(2_147_483_647, 2, 99)
    == (tunnel(35, 3, 7, 2_126_008_810, 1), tunnel(70, 7, 5, 21_474_837, 1))
}

test "a direction with no time has none in either part" {
  expect parts_of(400, none, 10) == (tunnel(35, 3, 7, 40, none), tunnel(70, 7, 5, 360, none))
  expect parts_of(none, 400, 10) == (tunnel(35, 3, 7, none, 40), tunnel(70, 7, 5, none, 360))
  expect parts_of(none, none, 1) == (tunnel(35, 3, 7, none, none), tunnel(70, 7, 5, none, none))
}

test "a split is refused if a part would take no time in either direction" {
  expect parts_of(99, 100, 1) fails :part_too_short(_)
  expect parts_of(100, 99, 1) fails :part_too_short(_)
  expect parts_of(1, none, 99) fails :part_too_short(_)
}

// Returns why a split is refused, and expects that none of it was made.
fn refusal(split: Split) -> Problem? {
  var mine = two_tunnels(50, 50)
  _ = split.apply_to(edit mine) catch problem {
    expect mine == two_tunnels(50, 50)
    return problem
  }

  none
}

test "a split that's refused says why" {
  expect refusal(split_at(99, 40)) == :unknown_tunnel(t(99))
  expect refusal(split_at(35, 40, new_junction: 5)) == :junction_exists(j(5))
  expect refusal(split_at(35, 40, new_tunnel: 35)) == :tunnel_exists(t(35))
  expect refusal(split_at(35, 40, new_tunnel: 53)) == :tunnel_exists(t(53))
  expect refusal(split_at(35, 1)) == :part_too_short(t(35))

  bad = each(0, 100, -1, Int.min_value(), Int.max_value())
  expect refusal(split_at(35, bad)) == :bad_percentage
}

test "a new junction may have a tunnel's id, and a new tunnel a junction's" {
  expect refusal(split_at(35, 40, new_junction: 35, new_tunnel: 3)) is none
}

test "both parts of a closed tunnel are closed" {
  var mine = two_tunnels(50, 50)
  _ = Change { close: [:tunnel(t(35))] }.apply_to(edit mine)
  _ = split_at(35, 40).apply_to(edit mine)
  _ = split_at(53, 40, 8, 80).apply_to(edit mine)
  expect mine.closures == Set.of([Closure.tunnel(t(35)), Closure.tunnel(t(70))])
}

fn new_sign(junction: Int, tunnel: Int) -> SignChange {
  SignChange { junction: j(junction), before: none, after: :follow(t(tunnel)) }
}

fn changed_sign(junction: Int, before: Int, after: Int) -> SignChange {
  SignChange { junction: j(junction), before: :follow(t(before)), after: :follow(t(after)) }
}

test "a new drive can start from a split" {
  var plan = example_mine()
  expect plan.split(split_at(23, 40)) == [changed_sign(3, 23, 70), new_sign(7, 23)]
  expect plan.signpost(j(7)).seconds == 140
  expect plan.walk(j(4)) == walk([34, 70, 23, 12], 1, 250)

  _ = plan.apply(Change { junctions: [work_area(8, 2)], tunnels: [tunnel(78, 7, 8, 30, 30)] })
  expect plan.signpost(j(8)).seconds == 170
}

test "a new junction between two refuges is signed to the nearer" {
  var plan = example_mine()
  expect plan.split(split_at(35, 25)) == [new_sign(7, 35)]
  expect plan.walk(j(7)) == walk([35, 23, 12], 1, 275)
  expect plan.split(split_at(70, 50, 8, 80)) == [new_sign(8, 80)]
  expect plan.walk(j(8)) == walk([80], 5, 150)
}

test "rounding loses no time, even from the longest tunnel" {
  var plan = example_mine()
  _ = plan.apply(Change { tunnels: [tunnel(35, 3, 5, 401, 299)] })
  expect plan.split(split_at(35, 33)) == [new_sign(7, 70)]
  expect plan.signpost(j(7)).seconds == 269

  _ = plan.apply(Change { tunnels: [tunnel(26, 2, 6, 2_147_483_647, 2_147_483_647)] })
  _ = plan.split(split_at(26, 99, 8, 80))
  expect plan.signpost(j(8)).seconds == 2_126_008_910
  expect plan.signpost(j(6)).seconds == 2_147_483_747
}

test "a new junction in a one-way tunnel is signed onward, however near its start" {
  var plan = example_mine()
  _ = plan.apply(Change { tunnels: [tunnel(35, 3, 5, 400, none)] })
  expect plan.split(split_at(35, 10)) == [new_sign(7, 70)]
  expect plan.walk(j(7)) == walk([70], 5, 360)
}

test "a sign that pointed into the tunnel points the same way, though a lower id ties" {
  var plan = example_mine()
  expect plan.apply(Change { tunnels: [tunnel(53, 5, 3, 200, 200)] }) == []
  expect plan.split(split_at(23, 40)) == [changed_sign(3, 23, 70), new_sign(7, 23)]
  expect plan.walk(j(4))?.refuge == j(1)
}

test "a new junction whose two ways tie takes the lower id" {
  var plan = example_mine()
  _ = plan.apply(Change { tunnels: [tunnel(15, 1, 5, 80, 80)] })
  id = each(14, 16)
  expect plan.split(split_at(15, 50, new_tunnel: id)) == [new_sign(7, min(id, 15))]
}

test "a tunnel that loops back can be split" {
  var plan = example_mine()
  _ = plan.apply(Change { tunnels: [tunnel(22, 2, 2, 100, 200)] })
  expect plan.split(split_at(22, 40)) == [new_sign(7, 70)]
  expect plan.walk(j(7)) == walk([70, 12], 1, 160)
}

test "a new junction in a closed tunnel is cut off, until a part is reopened" {
  var plan = example_mine()
  _ = plan.apply(Change { close: [:tunnel(t(35))] })
  expect plan.split(split_at(35, 90))
    == [SignChange { junction: j(7), before: none, after: :cut_off }]
  _ = plan.apply(Change { reopen: [:tunnel(t(35))] })
  expect plan.walk(j(7)) == walk([35, 23, 12], 1, 470)
  _ = plan.apply(Change { reopen: [:tunnel(t(70))] })
  expect plan.walk(j(7)) == walk([70], 5, 40)
}

test "redrawing a split tunnel from end to end bypasses its closed second part" {
  var plan = example_mine()
  _ = plan.split(split_at(34, 40))
  _ = plan.apply(Change { close: [:tunnel(t(70))] })
  expect plan.signpost(j(4)).sign == :cut_off

  expect plan.apply(Change { tunnels: [tunnel(34, 3, 4, 55, 55)] }) == [
    SignChange { junction: j(4), before: :cut_off, after: :follow(t(34)) },
    SignChange { junction: j(7), before: :follow(t(34)), after: :cut_off },
  ]
  expect plan.walk(j(4)) == walk([34, 23, 12], 1, 255)
}

test "a chamber's closure outlasts a split and a trial" {
  var plan = example_mine()
  _ = plan.apply(Change { close: [:refuge(j(1))] })
  _ = plan.apply(Change { junctions: [junction(1)] })
  expect plan.split(split_at(12, 50)) == [new_sign(7, 70)]

  expect plan.trial(Change { junctions: [chamber(1, 20)] }).sign_changes == []
  reopened = plan.trial(Change { junctions: [chamber(1, 20)], reopen: [:refuge(j(1))] })
  expect reopened.sign_changes.map(each => each.junction) == [j(1), j(2), j(3), j(7)]

  expect plan.apply(Change { junctions: [chamber(1, 20)] }) == []
  expect plan.walk(j(1)) == walk([12, 70, 23, 35], 5, 600)
}

test "people may turn back at a new junction, which can put them at risk" {
  var plan = example_mine()
  _ = plan.apply(Change { air_limit: :set(700) })
  expect plan.review().at_risk == []
  expect plan.split(split_at(12, 30)) == [changed_sign(2, 12, 70), new_sign(7, 12)]
  expect plan.review().at_risk == [
    AtRisk {
      work_area: j(4),
      crew: 4,
      limit: 700,
      blockage: :tunnel(t(12)),
      turning_point: j(7),
      total_seconds: 790,
    },
  ]
  expect plan.worst_blockage(j(6))?.escape?.total_seconds == 700
}

test "a split that's refused leaves the signposts and the review as they were" {
  var plan = example_mine()
  expect plan.split(split_at(99, 40)) fails :unknown_tunnel(_)
  expect plan.split(split_at(23, 40, new_junction: 4)) fails :junction_exists(_)
  expect plan.split(split_at(23, 40, new_tunnel: each(23, 35))) fails :tunnel_exists(_)
  expect plan.split(split_at(23, each(0, 100, -1))) fails :bad_percentage
  expect plan.split(split_at(34, 1)) fails :part_too_short(_)
  expect plan.signposts() == example_mine().signposts() and plan.review() == example_mine().review()

  _ = plan.split(split_at(34, 2))
  expect plan.signpost(j(7)).seconds == 201
}

// Expects that a split has kept its rules. The model is as it is afterward.
fn expect_split(earlier: Plan, plan: Plan, model: Model, split: Split, changes: [SignChange]) {
  model.expect_same_as(mine_of(plan))

  times = model.times()
  to_end = model.tunnels.first_where(each => each.id == split.new_tunnel)?.to
  var expected = List<SignChange>()
  for Signpost { junction, sign, seconds } in plan.signposts() {
    expect seconds == times.get(junction) and model.is_right(times, junction, sign)
    if junction == split.new_junction {
      if sign is :follow(chosen) {
        for lower in 0..Int(chosen) {
          expect not model.is_right(times, junction, :follow(t(lower)))
        }
      }

      expected.push(SignChange { junction, before: none, after: sign })
      continue
    }

    before = earlier.signpost(junction)
    expect seconds == before.seconds
    expect plan.walk(junction)?.refuge == earlier.walk(junction)?.refuge
    if junction == to_end and before.sign == :follow(split.tunnel) {
      expected.push(SignChange { junction, before: before.sign, after: :follow(split.new_tunnel) })
    } else {
      expect sign == before.sign
    }
  }

  expect changes == expected
}

type MineSize = Int where 1 <= it <= 14

test "splits among other edits are drawn as by hand, and send nobody another way" (
  seed: u32,
  size: MineSize,
) {
  var rng = random.new(seed), plan = Plan.new(), model = Model {}
  for step in 0..8 {
    // The first edit leaves half of the ids free. Longer tunnels can be split, and still often tie.
    var next = random_edit(edit rng, model, if step == 0 { size } else { size * 2 }, 1 + step * 3)
    for edit way in next.tunnels {
      way.forward_seconds = way.forward_seconds.map(seconds => max(seconds, 2))
      way.back_seconds = way.back_seconds.map(seconds => max(seconds, 2))
    }

    model.apply(next.change())
    _ = plan.apply(next.change())
    for _ in 0..6 {
      split = random_split(edit rng, model, size * 2)
      earlier = copy plan
      if model.by_hand(split) is some(drawn) {
        model.apply(drawn.change())
        changes = plan.split(split)
        expect_split(earlier, plan, model, split, changes)
      } else {
        expect plan.split(split) fails _
        expect plan == earlier
      }
    }
  }
}
