import ./change { Change }
import ./helpers { j, junction, split_at, t, tunnel }
import ./mine { Closure }

// Tunnel 35 runs from junction 3 to junction 5, and tunnel 53 runs back beside it.
fn two_tunnels(forward_seconds: Int?, back_seconds: Int?) -> Mine {
  var mine = Mine.new()
  _ = Change {
    junctions: [junction(3), junction(5)],
    tunnels: [tunnel(35, 3, 5, forward_seconds, back_seconds), tunnel(53, 5, 3, 9, 9)],
  }.apply_to(edit mine)

  mine
}

// Returns the parts that tunnel 35 is drawn in, if it has these times and is split.
fn parts_of(forward_seconds: Int?, back_seconds: Int?, percent: Int) -> (Tunnel, Tunnel) {
  var mine = two_tunnels(forward_seconds, back_seconds)
  _ = split_at(35, percent).apply_to(edit mine)
  expect mine.junctions[j(7)] == junction(7)
  (mine.tunnels[t(35)], mine.tunnels[t(70)])
}

test "the first part takes its percentage of each time, rounded down, and the second the rest" {
  expect parts_of(400, 300, 25) == (tunnel(35, 3, 7, 100, 75), tunnel(70, 7, 5, 300, 225))
  expect parts_of(401, 299, 33) == (tunnel(35, 3, 7, 132, 98), tunnel(70, 7, 5, 269, 201))
  expect parts_of(100, 199, 1) == (tunnel(35, 3, 7, 1, 1), tunnel(70, 7, 5, 99, 198))
  expect parts_of(2_147_483_647, 2, 99)
    == (tunnel(35, 3, 7, 2_126_008_810, 1), tunnel(70, 7, 5, 21_474_837, 1))
}

test "a direction with no time has none in either part" {
  expect parts_of(400, none, 10) == (tunnel(35, 3, 7, 40, none), tunnel(70, 7, 5, 360, none))
  expect parts_of(none, 400, 10) == (tunnel(35, 3, 7, none, 40), tunnel(70, 7, 5, none, 360))
  expect parts_of(none, none, 1) == (tunnel(35, 3, 7, none, none), tunnel(70, 7, 5, none, none))
}

test "a split is refused if a part would take no time in either direction" {
  expect parts_of(99, 100, 1) fails :part_too_short(_)
  expect parts_of(100, 99, 1) fails :part_too_short(_)
  expect parts_of(1, none, 99) fails :part_too_short(_)
}

// Returns why a split is refused, and expects that none of it was made.
fn refusal(split: Split) -> Problem? {
  var mine = two_tunnels(50, 50)
  _ = split.apply_to(edit mine) catch problem {
    expect mine == two_tunnels(50, 50)
    return problem
  }

  none
}

test "a split that's refused says why" {
  expect refusal(split_at(99, 40)) == :unknown_tunnel(t(99))
  expect refusal(split_at(35, 40, new_junction: 5)) == :junction_exists(j(5))
  expect refusal(split_at(35, 40, new_tunnel: 35)) == :tunnel_exists(t(35))
  expect refusal(split_at(35, 40, new_tunnel: 53)) == :tunnel_exists(t(53))
  expect refusal(split_at(35, 1)) == :part_too_short(t(35))

  bad = each(0, 100, -1, Int.min_value(), Int.max_value())
  expect refusal(split_at(35, bad)) == :bad_percentage
}

test "a new junction may have a tunnel's id, and a new tunnel a junction's" {
  expect refusal(split_at(35, 40, new_junction: 35, new_tunnel: 3)) is none
}

test "both parts of a closed tunnel are closed" {
  var mine = two_tunnels(50, 50)
  _ = Change { close: [:tunnel(t(35))] }.apply_to(edit mine)
  _ = split_at(35, 40).apply_to(edit mine)
  _ = split_at(53, 40, 8, 80).apply_to(edit mine)
  expect mine.closures == Set.of([Closure.tunnel(t(35)), Closure.tunnel(t(70))])
}
