// An edit that puts a new junction part-way along a tunnel.

import ./change { Problem }
import ./mine { Junction, JunctionId, Mine, Tunnel, TunnelId }

// The first part keeps the tunnel's id, and runs from its `from` end to the new junction. The
// second is the new tunnel, and runs from there to its `to` end.
pub data Split {
  tunnel: TunnelId,
  new_junction: JunctionId,
  new_tunnel: TunnelId,
  // How far along the new junction is, from 1 to 99, measured from the tunnel's `from` end.
  percent: Int,
}

// Draws the new junction and the two parts, and returns the tunnel as it was.
pub fn Split.apply_to(self, edit mine: Mine) -> Tunnel fails Problem {
  whole = mine.tunnels.get(@tunnel) else fail :unknown_tunnel(@tunnel)
  if mine.junctions.has(@new_junction) { fail :junction_exists(@new_junction) }
  if mine.tunnels.has(@new_tunnel) { fail :tunnel_exists(@new_tunnel) }
  if not (1 <= @percent <= 99) { fail :bad_percentage }

  // Rounding down always leaves the second part some time.
  (first, second) = @parts(whole)
  if not first.has_valid_times() { fail :part_too_short(@tunnel) }

  var affected = Set<JunctionId>()
  mine.draw_junction(Junction { id: @new_junction }, edit affected)
  mine.draw_tunnel(first, edit affected)
  mine.draw_tunnel(second, edit affected)

  // Whatever the tunnel was closed for could be in either part.
  mine.set_closed(:tunnel(@new_tunnel), mine.closures.has(:tunnel(@tunnel)), edit affected)
  whole
}

fn Split.parts(self, whole: Tunnel) -> (Tunnel, Tunnel) {
  first = Tunnel {
    ..whole,
    to: @new_junction,
    forward_seconds: whole.forward_seconds.map(seconds => @first_share(seconds)),
    back_seconds: whole.back_seconds.map(seconds => @first_share(seconds)),
  }

  second = Tunnel {
    id: @new_tunnel,
    from: @new_junction,
    to: whole.to,
    forward_seconds: whole.forward_seconds.map(seconds => seconds - @first_share(seconds)),
    back_seconds: whole.back_seconds.map(seconds => seconds - @first_share(seconds)),
  }

  (first, second)
}

fn Split.first_share(self, seconds: Int) -> Int { seconds * @percent / 100 }
