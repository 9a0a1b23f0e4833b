import ./change { Change }
import ./generators { Session }
import ./helpers { chamber, example_mine, j, junction, t, tunnel, walk, work_area }
import ./mine { Tunnel }

// A mine with a crew at junction 1, a plain junction 2, and refuges at 3 and 4.
fn mine_with(tunnels: [Tunnel]) -> Mine {
  var mine = Mine.new()
  _ = Change {
    junctions: [work_area(1, 5), junction(2), chamber(3, 9), chamber(4, 9)],
    tunnels,
  }.apply_to(edit mine)

  mine
}

fn nearest_blockages(tunnels: [Tunnel]) -> List<Blockage> {
  Dependencies.of(mine_with(tunnels)).single_exits().map(each => each.nearest)
}

test "every part of a dead end is a choke point" {
  mine = mine_with([tunnel(12, 1, 2, 5, 5), tunnel(23, 2, 3, 5, 5)])
  expect Dependencies.of(mine).single_exits()
    == [SingleExit { work_area: j(1), crew: 5, nearest: :tunnel(t(12)) }]
  expect Dependencies.of(mine).choke_points() == [
    ChokePoint { blockage: :tunnel(t(12)), junctions: 1, people: 5 },
    ChokePoint { blockage: :tunnel(t(23)), junctions: 2, people: 5 },
    ChokePoint { blockage: :junction(j(2)), junctions: 1, people: 5 },
  ]
}

test "two ways that cross at one junction are only one way out" {
  expect nearest_blockages([
    tunnel(1, 1, 2, 5, 5),
    tunnel(2, 1, 2, 5, 5),
    tunnel(3, 2, 3, 5, 5),
    tunnel(4, 2, 4, 5, 5),
  ]) == [:junction(j(2))]
}

test "a second way out may be slow, and may lead to the same refuge or another" {
  expect nearest_blockages([
    tunnel(1, 1, 3, 5, 5),
    tunnel(2, 1, 2, 9999, 5),
    tunnel(3, 2, each(3, 4), 5, 5),
  ]) == []
}

test "a tunnel that can only be walked inward isn't a way out" {
  expect nearest_blockages([tunnel(1, 1, 3, 5, 5), tunnel(2, 1, 4, none, 5)]) == [:tunnel(t(1))]
}

test "people walk past a closed chamber, whose junction can then be a choke point" {
  var plan = example_mine()
  _ = plan.apply(Change { close: [:refuge(j(1))] })
  _ = plan.apply(Change { junctions: [work_area(9, 2)], tunnels: [tunnel(19, 1, 9, 20, 20)] })
  expect plan.walk(j(9)) == walk([19, 12, 23, 35], 5, 620)
  expect plan.review().choke_points
    .has(ChokePoint { blockage: :junction(j(1)), junctions: 1, people: 2 })
}

test "a crew at a choke point isn't counted as behind it" {
  var plan = example_mine()
  _ = plan.apply(Change { junctions: [work_area(3, 5)] })
  review = plan.review()
  expect review.choke_points.has(ChokePoint { blockage: :junction(j(3)), junctions: 1, people: 4 })
  expect review.single_exits.map(area => area.work_area) == [j(4), j(6)]
}

test "the only open chamber isn't a choke point, though a trial shows what losing it would do" {
  var plan = example_mine()
  _ = plan.apply(Change { close: [:refuge(j(5))], tunnels: [tunnel(41, 4, 1, 500, 500)] })
  review = plan.review()
  expect review.single_exits.map(area => area.work_area) == [j(6)]
  expect review.choke_points.all(point => point.blockage != :junction(j(1)))

  lost = plan.trial(Change { close: [:refuge(j(1))] }).review
  expect lost.cut_off == [j(1), j(2), j(3), j(4), j(5), j(6)] and lost.stranded_people == 7
}

type MineSize = Int where 1 <= it <= 12

test "the blockages that are found are those that cut something off when they're tried" (
  seed: u32,
  size: MineSize,
) {
  var mine = Mine.new()
  session = Session { size, edits: 5, odds: 4 }
  session.run(seed, (change, model) => {
    _ = change.apply_to(edit mine)

    var choke_points = List<ChokePoint>(), threats = Map<JunctionId, List<Blockage>>()
    for blockage in model.possible_blockages() {
      lost = model.cut_off_by(blockage)
      people = model.junctions.sum(each => if lost.has(each.id) { each.crew else 0 } else { 0 })
      if not lost.is_empty() {
        choke_points.push(ChokePoint { blockage, junctions: lost.size, people })
      }

      for id in lost { threats.get_or_insert(id, []).push(blockage) }
    }

    var single_exits = List<SingleExit>()
    for area in model.junctions {
      crew = area.crew else continue
      all = threats.get(area.id) else continue
      nearest =
        all.first_where(first => all.all(second => model.comes_before(area.id, first, second)))
      single_exits.push(SingleExit {
        work_area: area.id,
        crew,
        nearest: nearest else panic("one comes first"),
      })
    }

    expect Dependencies.of(mine).choke_points() == choke_points
    expect Dependencies.of(mine).single_exits() == single_exits
  })
}
