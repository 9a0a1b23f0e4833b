import random

import ./generators { Session }
import ./helpers { chamber, example_mine, j, junction, t, tunnel, turns_back, work_area }
import ./mine { Junction, TunnelId }
import ./model { Model }

// Two refuges, with a work area between them and a dead end beyond it. Walking east is slower.
//
//   (1) --12-- 2 --23-- 3 --34-- (4)
//                       |
//                       35
//                       |
//                       5
fn two_refuges() -> Plan {
  var plan = Plan.new()
  _ = plan.apply(Change {
    junctions: [chamber(1, 10), junction(2), work_area(3, 6), chamber(4, 8), work_area(5, 3)],
    tunnels: [
      tunnel(12, 1, 2, 90, 60),
      tunnel(23, 2, 3, 90, 60),
      tunnel(34, 3, 4, 150, 100),
      tunnel(35, 3, 5, 30, 40),
    ],
  })

  plan
}

fn Plan.times(self) -> List<Int?> { @signposts().map(post => post.seconds) }

fn Plan.signs(self) -> Map<JunctionId, Sign> {
  Map.of(@signposts(), post => (post.junction, post.sign))
}

// This is for the other modules' tests, which can't see a plan's mine.
pub fn mine_of(plan: Plan) -> read Mine { plan.mine }

test "each sign points to the refuge that's nearest in the direction of the walk" {
  expect two_refuges().signposts() == [
    Signpost { junction: j(1), sign: :at_refuge, seconds: 0 },
    Signpost { junction: j(2), sign: :follow(t(12)), seconds: 60 },
    Signpost { junction: j(3), sign: :follow(t(23)), seconds: 120 },
    Signpost { junction: j(4), sign: :at_refuge, seconds: 0 },
    Signpost { junction: j(5), sign: :follow(t(35)), seconds: 160 },
  ]
  expect two_refuges().signpost(j(6)) fails :unknown_junction(_)
}

test "closing a tunnel or a refuge lengthens routes, and reopening it restores them" {
  var plan = two_refuges()
  _ = plan.apply(Change { close: [:tunnel(t(12))] })
  expect plan.times() == [0, 240, 150, 0, 190]
  _ = plan.apply(Change { reopen: [:tunnel(t(12))], close: [:refuge(j(1))] })
  expect plan.times() == [330, 240, 150, 0, 190]
  _ = plan.apply(Change { reopen: [:refuge(j(1))] })
  expect plan.signposts() == two_refuges().signposts()
}

// Makes an edit, and returns the junctions whose signs it lists.
fn Plan.turned_by(edit self, change: Change) -> List<JunctionId> {
  @apply(change).map(each => each.junction)
}

fn Plan.sends(self, from: Int, refuge: Int, seconds: Int) -> Bool {
  @walk(j(from)) is some(walk) and walk.refuge == j(refuge) and walk.seconds == seconds
}

test "a closed chamber stays closed when its capacity is left out and put back" {
  var plan = example_mine()
  _ = plan.apply(Change { close: [:refuge(j(1))] })
  expect plan.turned_by(Change { junctions: [work_area(1, 2)] }) == []
  expect plan.turned_by(Change { junctions: [Junction { ..chamber(1, 20), crew: 2 }] }) == []
  expect plan.sends(4, 5, 450) and plan.sends(6, 5, 560) and plan.sends(1, 5, 600)

  expect plan.turned_by(Change { reopen: [:refuge(j(1))] }) == [j(1), j(2), j(3)]
  expect plan.sends(4, 1, 250)
}

test "a closed chamber that's left out can only be reopened once it's drawn again" {
  var plan = example_mine()
  _ = plan.apply(Change { close: [:refuge(j(1))] })
  _ = plan.apply(Change { junctions: [junction(1)] })
  expect plan.apply(Change { reopen: [:refuge(j(1))] }) fails :no_refuge(_)
  expect plan.apply(Change { close: [:refuge(j(1))] }) fails :no_refuge(_)
  expect plan.turned_by(Change { junctions: [chamber(1, 20)], reopen: [:refuge(j(1))] })
    == [j(1), j(2), j(3)]
}

test "removing a junction forgets that its chamber was closed" {
  var plan = example_mine()
  _ = plan.apply(Change { close: [:refuge(j(1))] })
  _ = plan.apply(Change { junctions: [junction(1)] })
  _ = plan.apply(Change { removed_junctions: [j(1)], removed_tunnels: [t(12)] })
  _ = plan.apply(Change { junctions: [chamber(1, 20)], tunnels: [tunnel(12, 1, 2, 100, 100)] })
  expect plan.sends(4, 1, 250)
}

test "an open chamber is still open when its capacity is left out and put back" {
  var plan = example_mine()
  _ = plan.apply(Change { junctions: [junction(1)] })
  _ = plan.apply(Change { junctions: [chamber(1, 20)] })
  expect plan.sends(4, 1, 250)
}

test "junctions that can only reach each other are cut off" {
  var plan = two_refuges()
  _ = plan.apply(Change { close: [:tunnel(t(12)), :tunnel(t(34))] })
  expect plan.times() == [0, none, none, 0, none]
  expect plan.signpost(j(2)).sign == :cut_off
}

test "the longest tunnels add up exactly" {
  var plan = two_refuges()
  longest = 2_147_483_647
  _ = plan.apply(Change {
    tunnels: [
      tunnel(12, 1, 2, 1, longest),
      tunnel(23, 2, 3, 1, longest),
      tunnel(35, 3, 5, 1, longest),
    ],
    removed_tunnels: [t(34)],
  })

  expect plan.signpost(j(5)).seconds == 6_442_450_941
}

test "a closure lists the signs that turn, and not those whose walk only gets longer" {
  var plan = two_refuges()
  expect plan.apply(Change { close: [:tunnel(t(12))] }) == [
    SignChange { junction: j(2), before: :follow(t(12)), after: :follow(t(23)) },
    SignChange { junction: j(3), before: :follow(t(23)), after: :follow(t(34)) },
  ]
}

test "a new junction needs a sign even if it's cut off, and a removed one's sign comes down" {
  var plan = two_refuges()
  expect plan.apply(Change {
    junctions: [junction(6)],
    removed_junctions: [j(5)],
    removed_tunnels: [t(35)],
  })
    == [
      SignChange { junction: j(5), before: :follow(t(35)), after: none },
      SignChange { junction: j(6), before: none, after: :cut_off },
    ]
}

test "a sign stays as it is when another way is only as quick" {
  var plan = two_refuges()
  expect plan.apply(Change { tunnels: [tunnel(1, 3, 4, 120, 120)] }) == []

  // Both ways get slower together, so the old route is withdrawn before it's found again.
  expect plan.apply(Change { tunnels: [tunnel(1, 3, 4, 130, 130), tunnel(12, 1, 2, 90, 70)] }) == []
  expect plan.signpost(j(3)) == Signpost { junction: j(3), sign: :follow(t(23)), seconds: 130 }
}

test "a sign stays as it is when its tunnel is redrawn to lead elsewhere" {
  var plan = two_refuges()
  expect plan.apply(Change { tunnels: [tunnel(35, 4, 5, 30, 40)] }) == []
  expect plan.walk(j(5)) == Walk { tunnels: [t(35)], refuge: j(4), seconds: 40 }
}

test "a sign that has to change takes the lowest id of the tunnels that tie" {
  var plan = two_refuges()
  _ = plan.apply(Change {
    tunnels: [tunnel(9, 3, 4, 100, 1), tunnel(7, 3, 2, 40, 1), tunnel(8, 3, 1, 100, 1)],
  })

  expect plan.signpost(j(3)).sign == :follow(t(7))
}

test "a new sign takes the lowest id of the tunnels that tie, whichever route is found first" {
  var plan = Plan.new()
  _ = plan.apply(Change {
    junctions: [chamber(1, 10), junction(3), junction(2)],
    tunnels: [tunnel(12, 2, 1, 10, 10), tunnel(9, 3, 1, 30, 30), tunnel(7, 3, 2, 20, 20)],
  })

  expect plan.signpost(j(3)).sign == :follow(t(7))
}

test "a walk lists its tunnels, and a place that's cut off has none" {
  var plan = two_refuges()
  expect plan.walk(j(5)) == Walk { tunnels: [t(35), t(23), t(12)], refuge: j(1), seconds: 160 }
  expect plan.walk(j(4)) == Walk { tunnels: [], refuge: j(4), seconds: 0 }
  expect plan.walk(j(6)) fails :unknown_junction(_)
  _ = plan.apply(Change { close: [:tunnel(t(35))] })
  expect plan.walk(j(5)) is none
  expect plan.review().cut_off == [j(5)] and plan.review().stranded_people == 3
}

test "a refuge is overfilled once more people walk to it than it holds" {
  var plan = two_refuges()
  _ = plan.apply(Change { junctions: [chamber(1, 9)] })
  expect plan.review().overfilled == []
  _ = plan.apply(Change { close: [:refuge(j(1))] })
  expect plan.review().overfilled
    == [Overfill { refuge: j(4), capacity: 8, people: 9, work_areas: [j(3), j(5)] }]
}

test "a crew that works at a refuge takes up room there" {
  var plan = two_refuges()
  _ = plan.apply(Change { junctions: [Junction { id: j(1), refuge_capacity: 10, crew: 2 }] })
  expect plan.review().overfilled.map(load => load.people) == [11]
}

test "signs lead to a chamber that holds nobody, which is then overfilled" {
  var plan = two_refuges()
  expect plan.apply(Change { junctions: [chamber(1, 0)] }) == []
  expect plan.review().overfilled
    == [Overfill { refuge: j(1), capacity: 0, people: 9, work_areas: [j(3), j(5)] }]
}

test "a trial closure shows who would be trapped, and closes nothing" {
  plan = two_refuges()
  trial = plan.trial(Change { close: [:tunnel(t(23))] })
  expect trial.sign_changes
    == [SignChange { junction: j(3), before: :follow(t(23)), after: :follow(t(34)) }]
  expect trial.review.single_exits.map(area => area.work_area) == [j(3), j(5)]
  expect trial.review.overfilled.map(load => load.refuge) == [j(4)]
  expect plan.signpost(j(3)).sign == :follow(t(23))
  expect plan.trial(Change { close: [:tunnel(t(99))] }) fails :unknown_tunnel(_)
}

fn installed(junction: Int, sign: Sign) -> InstalledSign {
  InstalledSign { junction: j(junction), sign }
}

test "an installed sign is kept if it's as quick as any, and is listed if it isn't" {
  var plan = two_refuges()
  _ = plan.apply(Change { tunnels: [tunnel(34, 3, 4, 120, 100)] })
  expect plan.adopt_signs([
    installed(5, :cut_off),
    installed(3, :follow(t(34))),
    installed(2, :follow(t(23))),
  ])
    == [
      SignChange { junction: j(2), before: :follow(t(23)), after: :follow(t(12)) },
      SignChange { junction: j(5), before: :cut_off, after: :follow(t(35)) },
    ]
  expect plan.walk(j(5))?.refuge == j(4)
}

test "an installed sign is never kept if it's false, or points into a closed or missing tunnel" {
  var plan = two_refuges()
  _ = plan.apply(Change { tunnels: [tunnel(34, 3, 4, 120, 100)], close: [:tunnel(t(34))] })
  wrong: Sign = each(:at_refuge, :follow(t(34)), :follow(t(12)), :follow(t(99)))
  expect plan.adopt_signs([installed(3, wrong)]).size == 1
  expect plan.signpost(j(3)).sign == :follow(t(23))
}

test "an adopted sign can send a crew to another refuge, and change its worst blockage" {
  var plan = example_mine()
  expect plan.apply(Change { junctions: [chamber(5, 3)], tunnels: [tunnel(35, 3, 5, 200, 200)] })
    == []
  expect plan.review().overfilled == []
  expect plan.worst_blockage(j(4)) == turns_back(:tunnel(t(12)), 2, [23, 35], 5, 450)

  expect plan.adopt_signs([installed(3, :follow(t(35)))]) == []
  expect plan.review().overfilled
    == [Overfill { refuge: j(5), capacity: 3, people: 4, work_areas: [j(4)] }]
  expect plan.worst_blockage(j(4)) == turns_back(:tunnel(t(35)), 3, [23, 12], 1, 250)
}

test "a list of signs that's refused changes none of them" {
  var plan = two_refuges()
  _ = plan.apply(Change { tunnels: [tunnel(34, 3, 4, 120, 100)] })
  east = installed(3, :follow(t(34)))
  expect plan.adopt_signs([east, installed(6, :cut_off)]) fails :unknown_junction(_)
  expect plan.adopt_signs([east, installed(3, :cut_off)]) fails :conflicting_junction(_)
  expect plan.signpost(j(3)).sign == :follow(t(23))
}

type MineSize = Int where 1 <= it <= 14

// Loads a random mine and then edits it, a little or a lot at a time. `try_edit` makes each edit in
// the plan, and is given the model as it is afterward.
fn with_random_edits<E>(seed: u32, size: MineSize, try_edit: fn(edit Plan, Change, Model) fails E) {
  var plan = Plan.new()
  session = Session { size, edits: 24, odds: 2, extra_odds: size * 3 - 1 }
  session.run(seed, (change, model) => try_edit(edit plan, change, model))
}

test "after any edits, times match a fresh calculation and signs point along them" (
  seed: u32,
  size: MineSize,
) {
  with_random_edits(seed, size, (edit plan, change, model) => {
    _ = plan.apply(change)
    times = model.times()
    expect plan.signposts().map(post => post.junction)
      == model.junctions.map(junction => junction.id)
    for post in plan.signposts() {
      expect post.seconds == times.get(post.junction)
      expect model.is_right(times, post.junction, post.sign)
    }
  })
}

test "an edit lists just the signs that are no longer right" (seed: u32, size: MineSize) {
  with_random_edits(seed, size, (edit plan, change, model) => {
    signs_before = plan.signs()
    changes = plan.apply(change)
    signs_after = plan.signs()
    times = model.times()

    var expected = List<SignChange>()
    for id in 0..size {
      (before, after) = (signs_before.get(j(id)), signs_after.get(j(id)))
      if before == after { continue }
      if before is some(sign) and after is not none {
        expect not model.is_right(times, j(id), sign)
      }

      if after is some(:follow(chosen)) {
        for lower in 0..Int(chosen) { expect not model.is_right(times, j(id), :follow(t(lower))) }
      }

      expected.push(SignChange { junction: j(id), before, after })
    }

    expect changes == expected
  })
}

test "walks and loads are those of people who follow the signs" (seed: u32, size: MineSize) {
  with_random_edits(seed, size, (edit plan, change, model) => {
    _ = plan.apply(change)
    (times, signs) = (model.times(), plan.signs())
    for place in model.junctions {
      walk = model.follow_signs(signs, place.id)
      expect plan.walk(place.id) == walk and walk?.seconds == times.get(place.id)
    }

    var overfilled = List<Overfill>()
    for refuge in model.junctions {
      capacity = refuge.refuge_capacity else continue
      areas = model.junctions.filter(
        area => area.crew is not none and model.follow_signs(signs, area.id)?.refuge == refuge.id
      )
      people = areas.sum(area => area.crew else 0)
      if people > capacity {
        overfilled.push(Overfill {
          refuge: refuge.id,
          capacity,
          people,
          work_areas: areas.map(area => area.id),
        })
      }
    }

    cut_off = model.junctions.filter(place => not times.has(place.id))
    review = plan.review()
    expect review.overfilled == overfilled
    expect review.cut_off == cut_off.map(place => place.id)
    expect review.stranded_people == cut_off.sum(place => place.crew else 0)
  })
}

test "a trial foretells what the edit does" (seed: u32, size: MineSize) {
  with_random_edits(seed, size, (edit plan, change, _) => {
    trial = plan.trial(change)
    expect trial.sign_changes == plan.apply(change)
    expect trial.signposts == plan.signposts() and trial.review == plan.review()
  })
}

test "a plan that's loaded again with its signs is the same plan" (seed: u32, size: MineSize) {
  with_random_edits(seed, size, (edit plan, change, model) => {
    _ = plan.apply(change)

    // A junction needs a chamber while it's being closed, though it may not keep it.
    var loaded = Plan.new()
    chambers = model.junctions.map(each => Junction { ..each, refuge_capacity: 0 })
    _ = loaded.apply(Change {
      junctions: chambers,
      close: model.closed.filter(each => each is :refuge(_)),
    })

    _ = loaded.apply(Change {
      junctions: model.junctions,
      tunnels: model.tunnels,
      close: model.closed.filter(each => each is :tunnel(_)),
      air_limit: if model.air_limit is some(seconds) { :set(seconds) } else { :keep },
    })

    signs = plan.signposts().map(post => InstalledSign { junction: post.junction, sign: post.sign })
    expect loaded.adopt_signs(signs) == []
    expect loaded.signposts() == plan.signposts() and loaded.review() == plan.review()
  })
}

test "any installed signs are kept if they're right, and listed if they aren't" (
  seed: u32,
  size: MineSize,
) {
  var rng = random.new(seed)
  with_random_edits(seed, size, (edit plan, change, model) => {
    _ = plan.apply(change)
    times = model.times()
    var posts = plan.signposts(), signs = List<InstalledSign>(), wrong = List<SignChange>()
    for edit post in posts {
      junction = post.junction
      ways = model.tunnels.filter(each => each.from == junction or each.to == junction)
      choices = ways.map(each => Sign.follow(each.id)) + [Sign.cut_off, Sign.at_refuge]
      sign = choices.get(rng.below(choices.size + 1)) else continue
      signs.push(InstalledSign { junction, sign })
      if model.is_right(times, junction, sign) {
        post.sign = sign
      } else {
        wrong.push(SignChange { junction, before: sign, after: post.sign })
      }
    }

    rng.shuffle(edit signs)
    expect plan.adopt_signs(signs) == wrong
    expect plan.signposts() == posts
  })
}
