// What holds of any walk. `Mine.arrival` builds one from its last tunnel, and two of these let a
// proof work from its first.

part of mine

pub proof fn arrival_after_first(mine: Mine, start: JunctionId, first: TunnelId, rest: [TunnelId]) {
  claim if mine.exit(start, first) is some(exit) and mine.arrival(exit.to, rest) is some(end) {
    mine.arrival(start, [first] + rest) is some(whole)
      and whole.at == end.at
      and whole.seconds == exit.seconds + end.seconds
  }

  if rest.size > 0 {
    arrival_after_first(mine, start, first, rest[..rest.size - 1])
  }
}

pub proof fn arrival_without_first(mine: Mine, start: JunctionId, tunnels: [TunnelId]) {
  require tunnels.size > 0
  claim if mine.arrival(start, tunnels) is some(whole) {
    mine.exit(start, tunnels[0]) is some(exit)
      and mine.arrival(exit.to, tunnels[1..]) is some(end)
      and whole.at == end.at
      and whole.seconds == exit.seconds + end.seconds
  }

  if tunnels.size > 1 {
    arrival_without_first(mine, start, tunnels[..tunnels.size - 1])
  }
}

pub proof fn walk_takes_time(mine: Mine, start: JunctionId, tunnels: [TunnelId]) {
  claim if mine.arrival(start, tunnels) is some(end) { end.seconds >= 0 }

  if tunnels.size > 0 { walk_takes_time(mine, start, tunnels[..tunnels.size - 1]) }
}
