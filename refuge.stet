// Plans the walk to refuge from every junction of a mine.

part proofs/refuge

import ./air { AtRisk, OutOfRange }
import ./blockages { ChokePoint, Dependencies, SingleExit }
import ./change { Change, Problem }
import ./crews { Overfill }
import ./mine { JunctionId, Mine, TunnelId, are_in_order }
import ./routes { Routes, Sign, Visited, Walk }
import ./split { Split }
import ./turning { Briefing }

// A mine, with the quickest route from each of its junctions.
pub type Plan { mine: Mine, routes: Routes }
  claim @mine.is_whole()
  claim @routes.fit(@mine)

  // Only `apply` can end a closure, and it says when it does.
  claim every pub method except [apply] { @mine.closures.has_all(old @mine.closures) }

// A junction's sign, and the time of the walk from there to refuge. It has no time if it's cut off.
pub data Signpost { junction: JunctionId, sign: Sign, seconds: Int? }

// A sign as it hangs in the mine.
pub data InstalledSign { junction: JunctionId, sign: Sign }

// A sign that has to change. A new junction has no sign before, and a removed one has none after.
pub data SignChange { junction: JunctionId, before: Sign?, after: Sign? }

// What a safety officer has to look into. Each list is in order of id.
pub data Review {
  // The junctions that have no route to an open refuge.
  cut_off: List<JunctionId>,
  // The total of the crews that are planned for those.
  stranded_people: Int,
  overfilled: List<Overfill>,
  // The work areas that have a route, but would have none after one blockage.
  single_exits: List<SingleExit>,
  // Every blockage that would cut something off, with the tunnels before the junctions.
  choke_points: List<ChokePoint>,
  // The junctions whose walk takes longer than their air limit, and the total of their crews.
  out_of_range: List<OutOfRange>,
  people_out_of_range: Int,
  // The work areas that are within their air limit, but not after their worst blockage, and the
  // total of their crews.
  at_risk: List<AtRisk>,
  people_at_risk: Int,
}

// How the mine would stand after an edit.
pub data Trial { sign_changes: List<SignChange>, signposts: List<Signpost>, review: Review }

// Returns the plan of an empty mine. To load a drawing, apply all of it as one change.
export fn Plan.new() -> Plan {
  claim result.mine.junctions.is_empty() and result.mine.tunnels.is_empty()

  Plan { mine: Mine.new(), routes: Routes.new() }
}

// Makes an edit, repairs the routes, and returns the signs that have to change, in order of their
// junctions' ids. An edit that's refused changes nothing.
export fn Plan.apply(edit self, change: Change) -> List<SignChange> fails Problem {
  claim terminates
  claim never panics except [Routes.seconds_by]  // Its sum needs over 2^32 junctions to overflow.
  claim succeeds == change.is_valid(old @mine)
  claim if fails { identical(self, old self) }
  claim if succeeds { change.is_recorded(old @mine, @mine) }

  // No sign points into a tunnel that this edit closed, or calls a refuge that it closed safe.
  claim if succeeds {
    every junction: JunctionId {
      match @routes.sign(junction) {
        :follow(tunnel) => not change.close.has(:tunnel(tunnel))
        :at_refuge => not change.close.has(:refuge(junction))
        :cut_off => true
      }
    }
  }

  // A chamber stays closed, and nobody is told to stop there, until an edit reopens it or removes
  // its junction.
  claim every id: JunctionId {
    is_ended = change.reopen.has(:refuge(id)) or change.removed_junctions.has(id)
    if (old @mine).closures.has(:refuge(id)) and not is_ended {
      @mine.closures.has(:refuge(id)) and @routes.sign(id) is not :at_refuge
    }
  }

  // A sign is listed just if it's no longer right, or its junction is new or removed.
  claim if succeeds { @differs_by(old self, result) }
  claim if succeeds { @has_signs_after(old self) }

  // There's one repair, and it starts from just the junctions that the edit touches.
  claim Routes.repair.calls.size <= 1
  claim before Routes.repair(_, _, starts) {
    every junction in starts { change.touches(old @mine, junction) }
  }

  added = change.new_junctions(@mine)
  affected = change.apply_to(edit @mine)
  proof edit_touches_what_is_drawn(change, old @mine, @mine, affected)
  visited = @routes.repair(@mine, affected)
  proof repair_keeps_right_signs(old self, self, visited)
  proof repair_notes_each_change(old self, self, visited, added)
  @sign_changes(visited, added)
}

// The sign at a junction, or none if there's no such junction.
spec fn Plan.hanging_sign(self, junction: JunctionId) -> Sign? {
  if @mine.junctions.has(junction) { @routes.sign(junction) } else { none }
}

// Each of the earlier plan's signs has stayed if it's still right. One that's new or had to change
// has the lowest id of the tunnels that tie.
spec fn Plan.has_signs_after(self, earlier: Plan) -> Bool {
  every junction, _ in @mine.junctions {
    if earlier.hanging_sign(junction) is some(sign) and @routes.may_show(@mine, junction, sign) {
      @routes.sign(junction) == sign
    } else {
      @routes.has_lowest_id(@mine, junction)
    }
  }
}

// These are all the signs that aren't as they were in the earlier plan, including those of new and
// removed junctions. Each is listed once, as it was and as it is, in order of their junctions' ids.
spec fn Plan.differs_by(self, earlier: Plan, changes: [SignChange]) -> Bool {
  is_in_order(changes)
    and every each in changes {
      each.before == earlier.hanging_sign(each.junction)
        and each.after == @hanging_sign(each.junction)
        and each.before != each.after
    }
    and every junction: JunctionId {
      @hanging_sign(junction) == earlier.hanging_sign(junction)
        or any each in changes { each.junction == junction }
    }
}

spec fn is_in_order(changes: [SignChange]) -> Bool {
  every at in 1..changes.size { changes[at - 1].junction < changes[at].junction }
}

fn Plan.sign_changes(self, visited: Visited, added: Set<JunctionId>) -> List<SignChange> {
  claim is_in_order(result)
  claim every each in result {
    visited.get(each.junction) is some(earlier)
      and each.before == (if added.has(each.junction) { none } else { earlier })
      and each.after == @hanging_sign(each.junction)
      and each.before != each.after
  }

  claim every junction, earlier in visited {
    before: Sign? = if added.has(junction) { none } else { earlier }
    after = @hanging_sign(junction)
    before == after or result.has(SignChange { junction, before, after })
  }

  var changes = List<SignChange>()
  for junction, earlier in visited {
    invariant every each in changes { not _rest.has(each.junction) }
    invariant every a in 0..changes.size {
      every b in 0..a { changes[a].junction != changes[b].junction }
    }

    before: Sign? = if added.has(junction) { none } else { earlier }
    after: Sign? = if @mine.junctions.has(junction) { @routes.sign(junction) } else { none }
    if before != after { changes.push(SignChange { junction, before, after }) }
  }

  changes.sort_by(each => each.junction)
  changes
}

// Splits a tunnel at a new junction, and returns the signs that have to change, in order of their
// junctions' ids. Both parts of a closed tunnel are closed. A split that's refused changes nothing.
export fn Plan.split(edit self, split: Split) -> List<SignChange> fails Problem {
  claim terminates
  claim never panics except [Routes.seconds_by]
  claim succeeds == split.is_valid(old @mine)
  claim if fails { identical(self, old self) }
  claim if succeeds { split.is_recorded(old @mine, @mine) }

  // Nobody's walk gets longer or shorter, or ends at another refuge.
  claim every junction, _ in old @mine.junctions {
    @routes.seconds(junction) == (old @routes).seconds(junction)
      and @routes.end_of_walk(@mine, junction) == (old @routes).end_of_walk(old @mine, junction)
  }

  // A sign that pointed into the tunnel from its `to` end shows the new id, and the others stay.
  claim every junction, _ in old @mine.junctions {
    if succeeds {
      before = (old @routes).sign(junction)
      is_renamed =
        before == :follow(split.tunnel) and junction == (old @mine).tunnels[split.tunnel].to
      @routes.sign(junction) == if is_renamed { :follow(split.new_tunnel) } else { before }
    }
  }

  claim if succeeds { @routes.has_lowest_id(@mine, split.new_junction) }
  claim if succeeds { @differs_by(old self, result) }

  whole = split.apply_to(edit @mine)
  prove (old @routes).is_backed(old @mine, split.new_junction)
  visited = @routes.split(@mine, split, whole.to)
  proof routes.split_keeps_fit(old @routes, old @mine, @routes, @mine, split)
  prove every junction, _ in old @mine.junctions {
    @routes.end_of_walk(@mine, junction) == (old @routes).end_of_walk(old @mine, junction)
  } by {
    routes.split_keeps_refuge(old @routes, old @mine, @routes, @mine, split, junction)
  }

  @sign_changes(visited, Set.of([split.new_junction]))
}

// Tells the plan which signs are installed, as after loading a saved drawing. It keeps each one
// that points along a quickest route, and returns the others, in order of their junctions' ids.
export fn Plan.adopt_signs(edit self, installed: [InstalledSign]) -> List<SignChange>
    fails Problem {
  claim terminates
  claim never panics except [Routes.seconds_by]
  claim succeeds == (old self).can_adopt(installed)
  claim if fails { identical(self, old self) }
  claim identical(@mine, old @mine)
  claim every junction: JunctionId { @routes.seconds(junction) == (old @routes).seconds(junction) }

  // A right sign is kept. Any other is listed with the plan's sign, which stays as it was.
  claim every each in installed {
    if succeeds {
      after = @routes.sign(each.junction)
      if (old @routes).may_show(@mine, each.junction, each.sign) {
        after == each.sign
      } else {
        after == (old @routes).sign(each.junction)
          and result.has(SignChange { junction: each.junction, before: each.sign, after })
      }
    }
  }

  claim if succeeds {
    is_in_order(result) and every change in result { @corrects(installed, change) }
  }

  claim every junction: JunctionId {
    @routes.sign(junction) == (old @routes).sign(junction)
      or any each in installed { each.junction == junction }
  }

  var seen = Set<JunctionId>()
  for at, each in installed {
    invariant @can_adopt(installed[..at])
    invariant every id: JunctionId {
      seen.has(id) == any other in installed[..at] { other.junction == id }
    }

    if not @mine.junctions.has(each.junction) { fail :unknown_junction(each.junction) }
    if not seen.add(each.junction) { fail :conflicting_junction(each.junction) }
  }

  var changes = List<SignChange>()
  for at, InstalledSign { junction, sign } in installed {
    invariant @routes.fit(@mine)
    invariant every id: JunctionId { @routes.seconds(id) == (old @routes).seconds(id) }
    invariant every id: JunctionId {
      @routes.sign(id) == (old @routes).sign(id)
        or any each in installed[..at] { each.junction == id }
    }

    invariant every each in installed[..at] {
      after = @routes.sign(each.junction)
      if (old @routes).may_show(@mine, each.junction, each.sign) {
        after == each.sign
      } else {
        after == (old @routes).sign(each.junction)
          and changes.has(SignChange { junction: each.junction, before: each.sign, after })
      }
    }

    invariant every change in changes { @corrects(installed[..at], change) }
    invariant every a in 0..changes.size {
      every b in 0..a { changes[a].junction != changes[b].junction }
    }

    if @routes.adopt(@mine, junction, sign) { continue }
    changes.push(SignChange { junction, before: sign, after: @routes.sign(junction) })
  }

  changes.sort_by(each => each.junction)
  changes
}

// Each sign is at a junction that's drawn, and no two are at the same one.
spec fn Plan.can_adopt(self, installed: [InstalledSign]) -> Bool {
  every a in 0..installed.size {
    @mine.junctions.has(installed[a].junction)
      and every b in 0..a { installed[a].junction != installed[b].junction }
  }
}

// The change is from one of the installed signs to a different one, which is the plan's.
spec fn Plan.corrects(self, installed: [InstalledSign], change: SignChange) -> Bool {
  change.after == @routes.sign(change.junction)
    and change.before != change.after
    and any each in installed {
      each.junction == change.junction and change.before == each.sign
    }
}

export fn Plan.signpost(self, junction: JunctionId) -> Signpost fails Problem {
  claim fails == not @mine.junctions.has(junction)
  claim terminates
  claim never panics
  claim if succeeds { result.junction == junction and @is_true(result) }

  // Nobody is told to stop where there's no chamber or a closed one, or to enter a closed tunnel.
  claim if succeeds and result.sign is :at_refuge {
    @mine.junctions[junction].refuge_capacity is not none
      and not @mine.closures.has(:refuge(junction))
  }

  claim if succeeds and result.sign is :follow(tunnel) { not @mine.closures.has(:tunnel(tunnel)) }

  // A crew in an open chamber is never sent out of it.
  claim if succeeds and @mine.junctions[junction].refuge_capacity is not none {
    result.sign is :at_refuge or @mine.closures.has(:refuge(junction))
  }

  if not @mine.junctions.has(junction) { fail :unknown_junction(junction) }
  @signpost_at(junction)
}

// Returns every junction's signpost, in order of their ids.
export fn Plan.signposts(self) -> List<Signpost> {
  claim terminates
  claim never panics
  claim result.size == @mine.junctions.size
  claim @is_signed_by(result)

  @mine.junctions.keys().sorted().map(junction => @signpost_at(junction))
}

// Each junction has one true signpost, and they're in order of id.
spec fn Plan.is_signed_by(self, posts: [Signpost]) -> Bool {
  every post in posts { @mine.junctions.has(post.junction) and @is_true(post) }
    and every junction, _ in @mine.junctions {
      any post in posts { post.junction == junction }
    }
    and every at in 1..posts.size { posts[at - 1].junction < posts[at].junction }
}

// The signpost has the sign that `walk` follows and the time that it gives, and doesn't mislead.
spec fn Plan.is_true(self, post: Signpost) -> Bool {
  post.sign == @routes.sign(post.junction)
    and post.seconds == @routes.seconds(post.junction)
    and (post.sign is :cut_off) == (post.seconds is none)
    and (post.sign is :at_refuge) == @mine.is_open_refuge(post.junction)
}

fn Plan.signpost_at(self, junction: JunctionId) -> Signpost {
  claim result.junction == junction and @is_true(result)

  Signpost { junction, sign: @routes.sign(junction), seconds: @routes.seconds(junction) }
}

// Returns the whole walk that the signs lead along from a junction, or none if it's cut off.
export fn Plan.walk(self, junction: JunctionId) -> Walk? fails Problem {
  claim fails == not @mine.junctions.has(junction)

  // Following the signs comes to an end, at an open refuge, by tunnels that can be walked, and in
  // the time that's given.
  claim terminates
  claim never panics
  claim if succeeds and result is some(walk) {
    @routes.point_along(@mine, junction, walk.tunnels)
      and @mine.is_open_refuge(walk.refuge)
      and @mine.arrival(junction, walk.tunnels) is some(end)
      and end.at == walk.refuge
      and end.seconds == walk.seconds
  }

  // No walk to any open refuge is quicker, and a place is only cut off if there's no such walk.
  claim every other: List<TunnelId> {
    if succeeds and @mine.arrival(junction, other) is some(end) and @mine.is_open_refuge(end.at) {
      result is some(walk) and walk.seconds <= end.seconds
    }
  }

  claim if succeeds { result?.seconds == @routes.seconds(junction) }

  // A review counts each crew at this same refuge.
  claim if succeeds and result is some(walk) { walk.refuge == @routes.end_of_walk(@mine, junction) }

  if not @mine.junctions.has(junction) { fail :unknown_junction(junction) }
  @routes.walk(@mine, junction, :as_signed)
}

// Returns the worst blockage that people could meet as they follow the signs from a junction, or
// none if it's cut off or no blockage counts. It looks over the whole mine, and takes far longer
// where the ways round are long. README.md gives the slowest shapes.
export fn Plan.worst_blockage(self, junction: JunctionId) -> Briefing? fails Problem {
  claim fails == not @mine.junctions.has(junction)
  claim terminates
  claim if succeeds and result is some(briefing) { briefing.is_true(@mine, @routes, junction) }

  if not @mine.junctions.has(junction) { fail :unknown_junction(junction) }
  turning.briefing(@mine, @routes, junction)
}

// Looks over the whole mine, so it takes longer than most edits do.
export fn Plan.review(self) -> Review {
  claim terminates
  claim @is_reviewed_by(result)

  dependencies = Dependencies.of(@mine)
  out_of_range = air.out_of_range(@mine, @routes)
  at_risk = air.at_risk(dependencies, @routes)
  review = Review {
    cut_off: @mine.junctions.keys().filter(junction => @routes.sign(junction) is :cut_off).sorted(),
    stranded_people: crews.stranded(@mine, @routes),
    overfilled: crews.overfilled(@mine, @routes),
    single_exits: dependencies.single_exits(),
    choke_points: dependencies.choke_points(),
    out_of_range,
    people_out_of_range: air.people_out_of_range(@mine, out_of_range),
    at_risk,
    people_at_risk: at_risk.sum(area => area.crew),
  }

  // These steps keep the proof quick.
  prove @lists_cut_off(review)
  prove @lists_crews_short_of_air(review)
  review
}

spec fn Plan.is_reviewed_by(self, review: Review) -> Bool {
  @lists_cut_off(review)
    and review.stranded_people == crews.people_cut_off(@mine, @routes)
    and crews.are_overfilled(@mine, @routes, review.overfilled)
    and blockages.lists_trapped_crews(@mine, @routes, review.single_exits)
    and blockages.names_work_areas_in_order(@mine, review.single_exits)
    and blockages.lists_choke_points(@mine, @routes, review.choke_points)
    and blockages.names_blockages_in_order(@mine, review.choke_points)
    and air.are_out_of_range(@mine, @routes, review.out_of_range)
    and review.people_out_of_range == air.people_at(@mine, review.out_of_range)
    and air.are_at_risk(@mine, @routes, review.at_risk)
    and review.people_at_risk == review.at_risk.sum(area => area.crew)
    and @lists_crews_short_of_air(review)
}

spec fn Plan.lists_cut_off(self, review: Review) -> Bool {
  are_in_order(review.cut_off) and every junction: JunctionId {
    review.cut_off.has(junction)
      == (@mine.junctions.has(junction) and @routes.seconds(junction) is none)
  }
}

// No crew runs out of air without warning.
spec fn Plan.lists_crews_short_of_air(self, review: Review) -> Bool {
  every id, junction in @mine.junctions {
    if junction.crew is not none and air.limit_of(@mine, id) is some(limit) {
      air.has_enough_air(@mine, @routes, id, limit)
        or review.cut_off.has(id)
        or any each in review.single_exits { each.work_area == id }
        or any each in review.out_of_range { each.junction == id }
        or any each in review.at_risk { each.work_area == id }
    }
  }
}

// Tries closures, or any other edit, on a copy of the plan.
export fn Plan.trial(self, change: Change) -> Trial fails Problem {
  claim terminates
  claim succeeds == change.is_valid(@mine)

  // All three parts describe one plan, which is this one with the edit made.
  claim if succeeds {
    any after: Plan {
      change.is_recorded(@mine, after.mine)
        and after.has_signs_after(self)
        and after.differs_by(self, result.sign_changes)
        and after.is_signed_by(result.signposts)
        and after.is_reviewed_by(result.review)
    }
  }

  var draft = copy self
  sign_changes = draft.apply(change)
  Trial { sign_changes, signposts: draft.signposts(), review: draft.review() }
}

// Times don't depend on how a mine came to be as it is. So after any edits, they match those of a
// plan that's freshly loaded with the same mine.
pub proof fn times_match_a_fresh_plan(edited: Plan, fresh: Plan, junction: JunctionId) {
  require edited.mine.is_same_as(fresh.mine)
  claim edited.routes.seconds(junction) == fresh.routes.seconds(junction)

  routes.is_no_slower(edited.routes, edited.mine, fresh.routes, fresh.mine, junction)
  routes.is_no_slower(fresh.routes, fresh.mine, edited.routes, edited.mine, junction)
}

// Air limits change no time and no sign. `limited` is a plan as an edit has left it, and `plain` is
// that plan before the edit, or after the same edit with other limits or none.
pub proof fn limits_change_no_sign_or_time(
  earlier: Plan,
  limited: Plan,
  plain: Plan,
  junction: JunctionId,
) {
  require limited.mine.differs_only_in_limits(plain.mine), limited.has_signs_after(earlier)
  require identical(plain, earlier) or plain.has_signs_after(earlier)
  claim limited.routes.seconds(junction) == plain.routes.seconds(junction)
  claim limited.hanging_sign(junction) == plain.hanging_sign(junction)

  prove every each: JunctionId { limited.routes.seconds(each) == plain.routes.seconds(each) } by {
    routes.is_no_slower(limited.routes, limited.mine, plain.routes, plain.mine, each)
    routes.is_no_slower(plain.routes, plain.mine, limited.routes, limited.mine, each)
  }

  prove every tunnel: TunnelId {
    limited.mine.exit(junction, tunnel) == plain.mine.exit(junction, tunnel)
  }

  prove every sign: Sign {
    limited.routes.may_show(limited.mine, junction, sign)
      == plain.routes.may_show(plain.mine, junction, sign)
  }

  prove limited.routes.may_show(limited.mine, junction, limited.routes.sign(junction))
  prove plain.routes.may_show(plain.mine, junction, plain.routes.sign(junction))
}

// No crew is trapped without warning. If closing one tunnel would cut off a work area, a review
// beforehand lists that area as having one way out, or as cut off already.
pub proof fn no_closure_traps_a_crew_unwarned(
  plan: Plan,
  closed: Plan,
  tunnel: TunnelId,
  area: JunctionId,
) {
  require plan.mine.tunnels.has(tunnel), plan.mine.junctions.get(area)?.crew is not none
  require closed.mine.has_one_more_closure(plan.mine, :tunnel(tunnel))
  claim if closed.routes.sign(area) is :cut_off and plan.review() returns review {
    review.cut_off.has(area) or any each in review.single_exits { each.work_area == area }
  }

  blockages.closure_is_only_way_out(plan.mine, closed.mine, closed.routes, tunnel)
  prove closed.routes.sign(area) is not :cut_off
    or blockages.cut_off(closed.mine, closed.routes).has(area)
}
