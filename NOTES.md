# Notes

## Open questions
None.

## Rules that must always hold
1. Following the signs takes me to a nearest open refuge. They never send me in a loop, through a closed tunnel, or the wrong way along a one-way tunnel.
2. I'm told that a place is cut off exactly when there's no walk from it to an open refuge.
3. After any edit, every time is what a fresh calculation would give, to the second.
4. I'm told of every sign that has to change, and of no other.
5. If one blockage would trap a crew, or more people would walk to a refuge than it holds, the review says so.
6. A trial closure, or an edit or a split that's refused, leaves my plan as it was.
7. A valid edit is accepted and recorded as I gave it, with the rest of my drawing left alone. No edit leaves a tunnel that ends at a junction which isn't drawn.
8. An edit only reworks the routes that it bears on, however large the rest of the mine is.
9. If a crew with an air limit wouldn't reach refuge in time, with no blockage or after meeting any one, the review lists it as cut off, having one way out, out of range or at risk.
10. Every turning-back time is that of a real walk, with none quicker from the turning point.
11. An air limit never changes a sign or a time.
12. A split never changes an existing junction's time, or the refuge that its signs lead to.
13. Nobody is sent to a chamber that I closed, until I reopen it or remove its junction.
14. A plan gives the same answers in my tool and in its plug-in, or I'm clearly refused. It never gives a wrong one.

## Other rules
- A closed tunnel stays closed when it's redrawn. Removing it forgets the closure.
- A chamber's closure stays with its junction, even while that's drawn with no chamber, and one that's drawn there meanwhile is closed. Closing or reopening a chamber where the edit leaves none is refused.
- People can walk past a closed refuge.
- Closing what's closed, or reopening what's open, is accepted and does nothing.
- A junction has at most one refuge and one crew. For two chambers or crews in one place, give their total.
- Tunnels may run side by side between two junctions, or loop back to where they began.
- A sign that's new or has to change takes the lowest id among the tunnels that tie, unless it pointed into a tunnel that's being split.
- A whole crew walks to the one refuge that the signs lead to. A refuge that's exactly full isn't overfilled.
- A second way out counts however long it is, and whether or not its refuge has room.
- A work area that's already cut off is listed as that, and not as having one way out.
- A blocked junction cuts off the places behind it. A crew at that junction itself isn't counted as trapped by it.
- A blockage is one tunnel, or one junction between a place and its refuges. Losing a chamber isn't one. To see what that does, make a trial closure of it.
- Signs lead to a nearest refuge however full it is, even one of capacity 0.
- A sign stays while it's as quick as any other way, even if its tunnel is redrawn to lead elsewhere. So signs, and the loads on refuges, can depend on the order of earlier edits.
- A floating-point number, `true` or `false` doesn't compile as an id, capacity, crew, time, limit or percentage. A whole number does, signed or unsigned.
- `adopt_signs` ignores the junctions that it isn't given.

### Splitting a tunnel
- A split is an edit of its own, with no trial. It names a tunnel, a new junction, a new tunnel, and a whole percentage from 1 to 99 that's measured from the tunnel's *from* end.
- The first part keeps the tunnel's id, and runs from its *from* end to the new junction. The second has the new id, and runs from there to its *to* end. The new junction has no chamber or crew.
- In each direction, the first part takes that percentage of the time, rounded down, and the second takes the rest. A direction with no time has none in either part.
- Both parts of a closed tunnel stay closed. After any split, the old id means only the first part, and each part is closed or reopened by its own id.
- A split doesn't return its parts, so the tool has to split its own drawing too. Redrawing the old id from end to end bypasses the second part, even if that's closed.
- A sign that pointed into the tunnel goes on pointing the same way. So one at the *to* end shows the new id, even if a lower id ties, and is listed along with the new junction's.
- A split is refused for an unknown tunnel, a new id that's in use, a percentage out of range, or a part that would take 0 s in either direction.

### Air limits
- An edit or a trial can set, change or clear the plan's limit. A new plan has none, and other edits leave it alone.
- A work area's own limit is used at that junction instead, whether longer or shorter. It goes if the area is redrawn without one.
- A limit is from 1 to 2,147,483,647 whole seconds. Any other is refused, and so is one on a junction with no crew given. A crew of 0 counts as given.
- Exactly the limit is in time.
- A review lists each junction whose time is over its limit as *out of range*, crew or no crew, and totals the people there. One that's cut off, or has no limit, isn't listed.
- A review lists each work area that's within its limit as *at risk* if its worst blockage catches the crew or takes it over that limit, and totals those people. It may be listed as having one way out too.

### Turning back
- People follow the signs to the last junction before a blockage, the *turning point*, which may be where they start. From there they take the quickest walk that avoids it to any open refuge, however full. Their time is both parts together, with none for going into the blocked tunnel and out again.
- Wherever ways tie on that walk, they take the lowest tunnel id, even if the sign there shows another.
- Each tunnel on the signed walk counts as a blockage, and each junction on it but the start and the refuge. One that would cut off the start itself is left out.
- If the start has another way out but the turning point has none, people are *caught*.
- The *worst blockage* is one that catches them, or else the one with the longest time. Of those that tie, it's the first they meet.
- Any junction's worst blockage can be asked for, with or without a limit. There's none if it's cut off or no blockage counts, and an unknown junction is refused.
- An empty briefing isn't an all-clear, since the crew may be cut off or have one way out.
