import random

import ./helpers { chamber, j, junction, t, tunnel, work_area }
import ./model { Model }

// Two refuges, with a work area between them and a dead end beyond it. Walking east is slower.
//
//   (1) --12-- 2 --23-- 3 --34-- (4)
//                       |
//                       35
//                       |
//                       5
fn two_refuges() -> Plan {
  var plan = Plan.new()
  _ = plan.apply(Change {
    junctions: [chamber(1, 10), junction(2), work_area(3, 6), chamber(4, 8), work_area(5, 3)],
    tunnels: [
      tunnel(12, 1, 2, 90, 60),
      tunnel(23, 2, 3, 90, 60),
      tunnel(34, 3, 4, 150, 100),
      tunnel(35, 3, 5, 30, 40),
    ],
  })

  plan
}

fn Plan.times(self) -> List<Int?> { @signposts().map(post => post.seconds) }

test "each sign points to the refuge that's nearest in the direction of the walk" {
  expect two_refuges().signposts() == [
    Signpost { junction: j(1), sign: :at_refuge, seconds: 0 },
    Signpost { junction: j(2), sign: :follow(t(12)), seconds: 60 },
    Signpost { junction: j(3), sign: :follow(t(23)), seconds: 120 },
    Signpost { junction: j(4), sign: :at_refuge, seconds: 0 },
    Signpost { junction: j(5), sign: :follow(t(35)), seconds: 160 },
  ]
  expect two_refuges().signpost(j(6)) fails :unknown_junction(_)
}

test "closing a tunnel or a refuge lengthens routes, and reopening it restores them" {
  var plan = two_refuges()
  _ = plan.apply(Change { close: [:tunnel(t(12))] })
  expect plan.times() == [0, 240, 150, 0, 190]
  _ = plan.apply(Change { reopen: [:tunnel(t(12))], close: [:refuge(j(1))] })
  expect plan.times() == [330, 240, 150, 0, 190]
  _ = plan.apply(Change { reopen: [:refuge(j(1))] })
  expect plan.signposts() == two_refuges().signposts()
}

test "junctions that can only reach each other are cut off" {
  var plan = two_refuges()
  _ = plan.apply(Change { close: [:tunnel(t(12)), :tunnel(t(34))] })
  expect plan.times() == [0, none, none, 0, none]
  expect plan.signpost(j(2)).sign == :cut_off
}

test "the longest tunnels add up exactly" {
  var plan = two_refuges()
  longest = 2_147_483_647
  _ = plan.apply(Change {
    tunnels: [
      tunnel(12, 1, 2, 1, longest),
      tunnel(23, 2, 3, 1, longest),
      tunnel(35, 3, 5, 1, longest),
    ],
    removed_tunnels: [t(34)],
  })

  expect plan.signpost(j(5)).seconds == 6_442_450_941
}

type MineSize = Int where 1 <= it <= 14

// Loads a random mine and then edits it, a little or a lot at a time. `try_edit` makes each edit in
// the plan, and is given the model as it is afterward.
fn with_random_edits<E>(seed: u32, size: MineSize, try_edit: fn(edit Plan, Change, Model) fails E) {
  var rng = random.new(seed), plan = Plan.new(), model = Model {}
  for step in 0..25 {
    odds = if step == 0 { 1 } else { 2 + rng.below(size * 3) }
    next = model.random_edit(edit rng, size, odds)
    model.apply(next.change())
    try_edit(edit plan, next.change(), model)
  }
}

// Whether a junction may show this sign.
fn is_right(model: Model, times: Map<JunctionId, Int>, junction: JunctionId, sign: Sign) -> Bool {
  match sign {
    :cut_off => not times.has(junction)
    :at_refuge => model.open_refuges().has(junction)
    :follow(tunnel) => model.open_legs().any(
      leg => leg.tunnel == tunnel
        and leg.from == junction
        and times.get(leg.to) is some(rest)
        and times.get(junction) == leg.seconds + rest
    )
  }
}

test "after any edits, times match a fresh calculation and signs point along them" (
  seed: u32,
  size: MineSize,
) {
  with_random_edits(seed, size, (edit plan, change, model) => {
    _ = plan.apply(change)
    times = model.times()
    expect plan.signposts().map(post => post.junction)
      == model.junctions.map(junction => junction.id)
    for post in plan.signposts() {
      expect post.seconds == times.get(post.junction)
      expect is_right(model, times, post.junction, post.sign)
    }
  })
}
