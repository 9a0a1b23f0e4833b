// Short ways to write a mine in a test.

import ./mine { Junction, JunctionId, Tunnel, TunnelId }

pub fn j(id: Int) -> JunctionId { JunctionId(id) }
pub fn t(id: Int) -> TunnelId { TunnelId(id) }

pub fn junction(id: Int) -> Junction { Junction { id: j(id) } }

pub fn chamber(id: Int, capacity: Int) -> Junction {
  Junction { id: j(id), refuge_capacity: capacity }
}

pub fn tunnel(id: Int, from: Int, to: Int, forward_seconds: Int?, back_seconds: Int?) -> Tunnel {
  Tunnel { id: t(id), from: j(from), to: j(to), forward_seconds, back_seconds }
}

pub fn work_area(id: Int, crew: Int) -> Junction { Junction { id: j(id), crew } }

pub fn limited_area(id: Int, crew: Int?, air_limit: Int) -> Junction {
  Junction { id: j(id), crew, air_limit }
}
