import ./change { Change }
import ./helpers { RoutedMine, chamber, j, junction, t, tunnel }

// Returns the junctions that a repair visits after an edit of a long drive, in order of id. Its
// junctions are 0 to 1000, with a refuge at every tenth, and tunnel n joins n - 1 to n. Walking
// toward 0 is quicker, so the signs at 501 to 505 lead to 500, and those at 506 to 509 to 510.
fn visited_after(change: Change) -> List<JunctionId> {
  var drive = RoutedMine.of(Change {
    junctions: List.filled_by(1001, id => if id % 10 == 0 { chamber(id, 9) } else { junction(id) }),
    tunnels: List.filled_by(1000, id => tunnel(id + 1, id, id + 1, 61, 60)),
  })

  drive.apply(change).keys().sorted()
}

test "a closure is repaired by visiting its ends and the junctions whose walk it was on" {
  expect visited_after(Change { close: [:tunnel(t(503))] }) == [j(502), j(503), j(504), j(505)]
  expect visited_after(Change { close: [:tunnel(t(506))] }) == [j(505), j(506)]
}

test "a quicker way is repaired by visiting its ends and the junctions that gain by it" {
  expect visited_after(Change { tunnels: [tunnel(2000, 505, 0, 121, none)] })
    == [j(0), j(504), j(505), j(506)]
}

test "an edit that changes no route visits only what it names" {
  expect visited_after(Change {}) == []
  expect visited_after(Change { junctions: [chamber(500, 20)] }) == [j(500)]
}
