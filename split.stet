// An edit that puts a new junction part-way along a tunnel.

import ./change { Problem }
import ./mine { Closure, Junction, JunctionId, Mine, Tunnel, TunnelId }

// The first part keeps the tunnel's id, and runs from its `from` end to the new junction. The
// second is the new tunnel, and runs from there to its `to` end.
pub data Split {
  tunnel: TunnelId,
  new_junction: JunctionId,
  new_tunnel: TunnelId,
  // How far along the new junction is, from 1 to 99, measured from the tunnel's `from` end.
  percent: Int,
}

// The tunnel is drawn, the new ids are free, the percentage is in range, and each part takes time.
pub spec fn Split.is_valid(self, mine: Mine) -> Bool {
  mine.tunnels.get(@tunnel) is some(whole)
    and not mine.junctions.has(@new_junction)
    and not mine.tunnels.has(@new_tunnel)
    and 1 <= @percent <= 99
    and @can_share(whole.forward_seconds)
    and @can_share(whole.back_seconds)
}

pub spec fn Split.can_share(self, time: Int?) -> Bool {
  if time is some(seconds) { seconds * @percent >= 100 } else { true }
}

// The first part takes the percentage of the whole time, rounded down, and the second the rest.
pub spec fn Split.shares(self, whole: Int?, first: Int?, second: Int?) -> Bool {
  seconds = whole else return first is none and second is none
  first is some(share)
    and second is some(rest)
    and share * 100 <= seconds * @percent < (share + 1) * 100
    and share + rest == seconds
}

// The new junction and the two parts have been drawn. The parts are closed if the tunnel was, and
// all else is as it was.
pub spec fn Split.is_recorded(self, before: Mine, after: Mine) -> Bool {
  whole = before.tunnels.get(@tunnel) else return false
  first = after.tunnels.get(@tunnel) else return false
  second = after.tunnels.get(@new_tunnel) else return false
  (first.id == @tunnel and first.from == whole.from and first.to == @new_junction)
    and (second.id == @new_tunnel and second.from == @new_junction and second.to == whole.to)
    and @shares(whole.forward_seconds, first.forward_seconds, second.forward_seconds)
    and @shares(whole.back_seconds, first.back_seconds, second.back_seconds)
    and every id: TunnelId {
      id == @tunnel or id == @new_tunnel or after.tunnels.get(id) == before.tunnels.get(id)
    }
    and every id: JunctionId {
      after.junctions.get(id)
        == if id == @new_junction { Junction { id } } else { before.junctions.get(id) }
    }
    and every closure: Closure {
      after.closures.has(closure) == before.closures.has(
        if closure == :tunnel(@new_tunnel) { :tunnel(@tunnel) } else { closure }
      )
    }
    and after.air_limit == before.air_limit
}

// Draws the new junction and the two parts, and returns the tunnel as it was.
pub fn Split.apply_to(self, edit mine: Mine) -> Tunnel fails Problem {
  proved require mine.is_whole()
  claim if fails { identical(mine, old mine) }
  claim succeeds == @is_valid(old mine)
  claim if succeeds { @is_recorded(old mine, mine) and mine.is_whole() }
  claim if succeeds { (old mine).tunnels.get(@tunnel) == result }

  whole = mine.tunnels.get(@tunnel) else fail :unknown_tunnel(@tunnel)
  if mine.junctions.has(@new_junction) { fail :junction_exists(@new_junction) }
  if mine.tunnels.has(@new_tunnel) { fail :tunnel_exists(@new_tunnel) }
  if not (1 <= @percent <= 99) { fail :bad_percentage }

  // Rounding down always leaves the second part some time.
  (first, second) = @parts(whole)
  if not first.has_valid_times() { fail :part_too_short(@tunnel) }

  // The mine's edits note where a repair should begin. Nothing reads that here, since a split
  // changes no time and has no repair. `Routes.split` makes its few changes directly.
  var affected = Set<JunctionId>()
  mine.draw_junction(Junction { id: @new_junction }, edit affected)
  mine.draw_tunnel(first, edit affected)
  mine.draw_tunnel(second, edit affected)

  // Whatever the tunnel was closed for could be in either part.
  mine.set_closed(:tunnel(@new_tunnel), mine.closures.has(:tunnel(@tunnel)), edit affected)
  whole
}

fn Split.parts(self, whole: Tunnel) -> (Tunnel, Tunnel) {
  first = Tunnel {
    id: @tunnel,
    from: whole.from,
    to: @new_junction,
    forward_seconds: whole.forward_seconds.map(seconds => @first_share(seconds)),
    back_seconds: whole.back_seconds.map(seconds => @first_share(seconds)),
  }

  second = Tunnel {
    id: @new_tunnel,
    from: @new_junction,
    to: whole.to,
    forward_seconds: whole.forward_seconds.map(seconds => seconds - @first_share(seconds)),
    back_seconds: whole.back_seconds.map(seconds => seconds - @first_share(seconds)),
  }

  (first, second)
}

fn Split.first_share(self, seconds: Int) -> Int { seconds * @percent / 100 }
