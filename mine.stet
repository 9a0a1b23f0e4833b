// The mine as it's drawn, and which parts of it are closed.

part proofs/mine

// The planning tool chooses its own ids, which may be any numbers.
pub type JunctionId = distinct Int
pub type TunnelId = distinct Int

// The ids ascend, so none is there twice.
pub spec fn are_in_order(ids: [JunctionId]) -> Bool {
  every at in 1..ids.size { ids[at - 1] < ids[at] }
}

// The longest walking time of one tunnel, and the longest air limit. With this bound, no route's
// total can overflow.
export const max_seconds = 2_147_483_647

// The largest crew or refuge. With this limit, no total of people can overflow.
export const max_people = 2_147_483_647

// No Map or Set has more entries than this, the largest `Size`. A `decreases` has to count down, so
// a loop that ends because one of those keeps growing counts the room that's left in it.
pub const max_entries = 1 << 56

// A place where a sign hangs: where tunnels meet or end, a work area, or a refuge chamber.
pub data Junction {
  id: JunctionId,
  // How many people its refuge chamber holds, if it has one.
  refuge_capacity: Int? = none,
  // The size of the crew that's planned for it, if it's a work area.
  crew: Int? = none,
  // How many seconds that crew's self-rescuers last, if it isn't the plan's limit.
  air_limit: Int? = none,
}

pub fn Junction.has_valid_headcounts(self) -> Bool {
  is_headcount(@refuge_capacity) and is_headcount(@crew)
}

fn is_headcount(people: Int?) -> Bool {
  if people is some(n) { 0 <= n <= max_people } else { true }
}

// A direction that has no time can't be walked.
pub data Tunnel {
  id: TunnelId,
  from: JunctionId,
  to: JunctionId,
  // The time to walk from `from` to `to`.
  forward_seconds: Int?,
  // The time to walk from `to` to `from`.
  back_seconds: Int?,
}

pub fn Tunnel.has_valid_times(self) -> Bool { is_time(@forward_seconds) and is_time(@back_seconds) }

pub spec fn Tunnel.ends_at(self, junction: JunctionId) -> Bool {
  @from == junction or @to == junction
}

// A tunnel that took no time could bring a walker no nearer to refuge, and two signs could then
// point at each other.
pub fn is_time(seconds: Int?) -> Bool {
  if seconds is some(n) { 1 <= n <= max_seconds } else { true }
}

// Something that can be closed. People can still walk past a closed refuge.
pub type Closure = tunnel(TunnelId) | refuge(JunctionId)

// Where a tunnel leads from one of its ends, and how long that takes.
pub data Exit { to: JunctionId, seconds: Int }

pub type Mine {
  pub readonly junctions: Map<JunctionId, Junction> = Map(),
  pub readonly tunnels: Map<TunnelId, Tunnel> = Map(),
  pub readonly closures: Set<Closure> = Set(),
  // How many seconds a self-rescuer lasts, wherever a work area has no limit of its own.
  pub readonly air_limit: Int? = none,
  // The tunnels that end at each junction.
  links: Map<JunctionId, Set<TunnelId>> = Map(),
}
  claim every id, tunnel in @tunnels {
    is_linked(@links, tunnel.from, id) and is_linked(@links, tunnel.to, id)
  }
  claim every junction, ids in @links {
    every id in ids {
      @tunnels.get(id) is some(tunnel) and tunnel.ends_at(junction)
    }
  }
  claim every _, tunnel in @tunnels { tunnel.has_valid_times() }
  claim every _, junction in @junctions { junction.has_valid_headcounts() }

spec fn is_linked(
  links: Map<JunctionId, Set<TunnelId>>,
  junction: JunctionId,
  id: TunnelId,
) -> Bool {
  links.get(junction) is some(tunnels) and tunnels.has(id)
}

const no_tunnels = Set<TunnelId>()

pub fn Mine.new() -> Mine { Mine {} }

// Returns the tunnels that end at a junction, whether or not they can be walked.
pub fn Mine.tunnels_at(self, junction: JunctionId) -> read Set<TunnelId> {
  claim every id: TunnelId { result.has(id) == @is_end(junction, id) }

  @links.get(junction) else no_tunnels
}

// Returns the other end of one of a junction's tunnels.
pub fn Mine.far_end(self, junction: JunctionId, id: TunnelId) -> JunctionId {
  proved require @is_end(junction, id)

  tunnel = @tunnels.get(id) else panic("a junction only lists tunnels that are drawn")
  if junction == tunnel.from { tunnel.to } else { tunnel.from }
}

pub fn Mine.is_open_refuge(self, id: JunctionId) -> Bool {
  @junctions.get(id)?.refuge_capacity is not none and not @closures.has(:refuge(id))
}

// The tunnel is drawn and open, and has that time in that direction.
pub spec fn Mine.allows(self, from: JunctionId, id: TunnelId, exit: Exit) -> Bool {
  tunnel = @tunnels.get(id) else return false
  is_forward =
    tunnel.from == from and tunnel.to == exit.to and tunnel.forward_seconds == exit.seconds
  is_back = tunnel.to == from and tunnel.from == exit.to and tunnel.back_seconds == exit.seconds
  (is_forward or is_back) and not @closures.has(:tunnel(id))
}

pub spec fn Mine.is_end(self, junction: JunctionId, id: TunnelId) -> Bool {
  @tunnels.get(id) is some(tunnel) and tunnel.ends_at(junction)
}

// The closure is of this junction's refuge, or of one of its tunnels.
pub spec fn Mine.borders(self, junction: JunctionId, closure: Closure) -> Bool {
  match closure {
    :tunnel(id) => @is_end(junction, id)
    :refuge(id) => id == junction
  }
}

// There's such a tunnel, or such a refuge.
pub spec fn Mine.can_close(self, closure: Closure) -> Bool {
  match closure {
    :tunnel(id) => @tunnels.has(id)
    :refuge(id) => @junctions.get(id)?.refuge_capacity is not none
  }
}

// There's such a tunnel, or such a junction. A chamber's closure stays with its junction, even
// while no chamber is drawn there.
pub spec fn Mine.can_keep(self, closure: Closure) -> Bool {
  match closure {
    :tunnel(id) => @tunnels.has(id)
    :refuge(id) => @junctions.has(id)
  }
}

// Nothing refers to what isn't drawn. This may be false partway through an edit.
pub spec fn Mine.is_whole(self) -> Bool {
  every _, tunnel in @tunnels { @junctions.has(tunnel.from) and @junctions.has(tunnel.to) }
    and every closure in @closures { @can_keep(closure) }
}

// Returns the walk along a tunnel from a junction, or none if that can't be made now.
pub fn Mine.exit(self, from: JunctionId, id: TunnelId) -> Exit? {
  claim if result is some(exit) { @allows(from, id, exit) }

  // No way to another junction is overlooked.
  claim every exit: Exit {
    if @allows(from, id, exit) and exit.to != from { result == exit }
  }

  claim if result is some(exit) {
    exit.seconds >= 1 and @tunnels_at(from).has(id) and @tunnels_at(exit.to).has(id)
  }

  tunnel = try @tunnels.get(id)
  if @closures.has(:tunnel(id)) { return none }
  if from == tunnel.from {
    return Exit { to: tunnel.to, seconds: try tunnel.forward_seconds }
  }

  if from == tunnel.to {
    return Exit { to: tunnel.from, seconds: try tunnel.back_seconds }
  }

  none
}

pub spec data Arrival { at: JunctionId, seconds: Int }

// Where a walk through these tunnels ends and how long it takes, or none if it can't be made.
pub spec fn Mine.arrival(self, start: JunctionId, tunnels: [TunnelId]) -> Arrival? {
  last = tunnels.last() else return Arrival { at: start, seconds: 0 }
  so_far = try @arrival(start, tunnels[..tunnels.size - 1])
  exit = try @exit(so_far.at, last)
  Arrival { at: exit.to, seconds: so_far.seconds + exit.seconds }
}

// The two have the same drawing and the same closures, in whatever order those were made.
pub spec fn Mine.is_same_as(self, other: Mine) -> Bool {
  @junctions == other.junctions and @tunnels == other.tunnels and @closures == other.closures
}

// The two are the same in all but their air limits, whether the plan's or a work area's.
pub spec fn Mine.differs_only_in_limits(self, other: Mine) -> Bool {
  @tunnels == other.tunnels and @closures == other.closures and every id: JunctionId {
    @junctions.has(id) == other.junctions.has(id)
      and @junctions.get(id)?.refuge_capacity == other.junctions.get(id)?.refuge_capacity
      and @junctions.get(id)?.crew == other.junctions.get(id)?.crew
  }
}

// The two are the same, except that this one has that closure whether or not the other does.
pub spec fn Mine.has_one_more_closure(self, other: Mine, closure: Closure) -> Bool {
  @junctions == other.junctions and @tunnels == other.tunnels and every each: Closure {
    @closures.has(each) == (other.closures.has(each) or each == closure)
  }
}

// Every junction outside `affected` is in both or neither, with the same refuge and exits. Each
// edit below adds to that set whatever it takes to keep this true, so that a repair knows where to
// begin.
pub spec fn differs_only_at(before: Mine, after: Mine, affected: Set<JunctionId>) -> Bool {
  every junction: JunctionId {
    if not affected.has(junction) {
      before.junctions.has(junction) == after.junctions.has(junction)
        and before.is_open_refuge(junction) == after.is_open_refuge(junction)
        and every id: TunnelId { before.exit(junction, id) == after.exit(junction, id) }
    }
  }
}

// Adds a junction, or replaces the one that has its id. Its closure stays, chamber or no chamber.
pub fn Mine.draw_junction(edit self, junction: Junction, edit affected: Set<JunctionId>) {
  proved require junction.has_valid_headcounts()
  claim differs_only_at(old self, self, affected) and affected.has_all(old affected)

  @junctions[junction.id] = junction
  affected.add(junction.id)
}

pub fn Mine.remove_junction(edit self, id: JunctionId, edit affected: Set<JunctionId>) {
  claim differs_only_at(old self, self, affected) and affected.has_all(old affected)

  @junctions.swap_remove(id)
  @closures.swap_remove(:refuge(id))
  affected.add(id)
}

// Adds a tunnel, or replaces the one that has its id. A closed tunnel stays closed.
pub fn Mine.draw_tunnel(edit self, tunnel: Tunnel, edit affected: Set<JunctionId>) {
  proved require tunnel.has_valid_times()
  claim differs_only_at(old self, self, affected) and affected.has_all(old affected)
  claim every id: TunnelId {
    @tunnels.get(id) == if id == tunnel.id { tunnel } else { (old @tunnels).get(id) }
  }

  claim every junction in affected {
    (old affected).has(junction)
      or tunnel.ends_at(junction)
      or (old self).is_end(junction, tunnel.id)
  }

  @erase_tunnel(tunnel.id, edit affected)
  @tunnels[tunnel.id] = tunnel
  link(edit @links, tunnel.from, tunnel.id)
  link(edit @links, tunnel.to, tunnel.id)
  add_ends(edit affected, tunnel)
}

pub fn Mine.remove_tunnel(edit self, id: TunnelId, edit affected: Set<JunctionId>) {
  claim differs_only_at(old self, self, affected) and affected.has_all(old affected)

  @erase_tunnel(id, edit affected)
  @closures.swap_remove(:tunnel(id))
}

pub fn Mine.set_closed(
  edit self,
  closure: Closure,
  is_closed: Bool,
  edit affected: Set<JunctionId>,
) {
  claim differs_only_at(old self, self, affected) and affected.has_all(old affected)

  if is_closed { @closures.add(closure) } else { @closures.swap_remove(closure) }
  match closure {
    :tunnel(id) => if @tunnels.get(id) is some(tunnel) { add_ends(edit affected, tunnel) }
    :refuge(id) => affected.add(id)
  }
}

// No route depends on this, so it affects no junction.
pub fn Mine.set_air_limit(edit self, seconds: Int?) {
  claim identical(self, Mine { ..old self, air_limit: seconds })

  @air_limit = seconds
}

// Takes a tunnel off the drawing, but remembers whether it was closed.
fn Mine.erase_tunnel(edit self, id: TunnelId, edit affected: Set<JunctionId>) {
  claim differs_only_at(old self, self, affected) and affected.has_all(old affected)
  claim every other: TunnelId {
    @tunnels.get(other) == if other == id { none } else { (old @tunnels).get(other) }
  }

  claim every junction in affected {
    (old affected).has(junction) or (old self).is_end(junction, id)
  }

  tunnel = @tunnels.swap_remove(id) else return
  unlink(edit @links, tunnel.from, id)
  unlink(edit @links, tunnel.to, id)
  add_ends(edit affected, tunnel)
}

fn link(edit links: Map<JunctionId, Set<TunnelId>>, junction: JunctionId, id: TunnelId) {
  claim every at: JunctionId {
    every way: TunnelId {
      is_linked(links, at, way) == (is_linked(old links, at, way) or (at == junction and way == id))
    }
  }

  links.get_or_insert(junction, Set()).add(id)
}

fn unlink(edit links: Map<JunctionId, Set<TunnelId>>, junction: JunctionId, id: TunnelId) {
  claim every at: JunctionId {
    every way: TunnelId {
      is_linked(links, at, way) == (is_linked(old links, at, way) and (at != junction or way != id))
    }
  }

  edit tunnels = links.get(junction) else return
  tunnels.swap_remove(id)
  if tunnels.is_empty() { links.swap_remove(junction) }
}

fn add_ends(edit junctions: Set<JunctionId>, tunnel: Tunnel) {
  junctions.add(tunnel.from)
  junctions.add(tunnel.to)
}
