# Notes

## Rules that must always hold
1. Following the signs takes me to a nearest open refuge. They never send me in a loop, through a closed tunnel, or the wrong way along a one-way tunnel.
2. I'm told that a place is cut off exactly when there's no walk from it to an open refuge.
3. After any edit, every time is what a fresh calculation would give, to the second.
4. I'm told of every sign that has to change, and of no other.
5. If one blockage would trap a crew, or more people would walk to a refuge than it holds, the review says so.
6. A trial closure, or an edit or a split that's refused, leaves my plan as it was.
7. A valid edit is accepted and recorded as I gave it, with the rest of my drawing left alone. No edit leaves a tunnel that ends at a junction which isn't drawn.
8. An edit only reworks the routes that it bears on, however large the rest of the mine is.
9. If a crew with an air limit wouldn't reach refuge in time, with no blockage or after meeting any one, the review lists it as cut off, having one way out, out of range or at risk.
10. Every turning-back time is that of a real walk, with none quicker from the turning point.
11. An air limit never changes a sign or a time.
12. A split never changes an existing junction's time, or the refuge that its signs lead to.
13. Nobody is sent to a chamber that I closed, until I reopen it or remove its junction. The closure stays even while the junction is drawn with no chamber, so one that's drawn there meanwhile is closed.
14. A plan gives the same answers in my tool and in its plug-in, or I'm clearly refused. It never gives a wrong one.

## Other rules
SPEC.md and README.md give the rest.

### The drawing
- A junction has at most one refuge and one crew. For two chambers or crews in one place, give their total.
- Tunnels may run side by side between two junctions, or loop back to where they began.
- A closed tunnel stays closed when it's redrawn.
- Closing what's closed, or reopening what's open, is accepted and does nothing.
- People can walk past a closed refuge.

### Reviews
- A whole crew walks to the one refuge that the signs lead to, however full it is.
- A second way out counts however long it is, and whether or not its refuge has room.
- A work area that's already cut off is listed as that, and not as having one way out.
- A blocked junction cuts off the places behind it. A crew at that junction itself isn't counted as trapped by it.

### Splitting a tunnel
- A split has no trial, and its new junction has no chamber or crew.
- A direction with no time has none in either part.

### Air limits
- A new plan has no limit.
- A work area's own limit is used at that junction in place of the plan's, whether longer or shorter. It goes if the area is redrawn without one.
- A crew of 0 counts as a crew, so its junction may have a limit of its own.
- A junction can be out of range whether or not it has a crew. One that's cut off, or has no limit, isn't listed.
- A work area that's at risk may be listed as having one way out too.

### Turning back
- The turning point may be where people start.
- Wherever ways tie on the walk from there, they take the lowest tunnel id, even if the sign shows another.
- Each tunnel on the signed walk counts as a blockage, and each junction on it but the start and the refuge. One that would cut off the start itself is left out.
- Of blockages that tie for the worst, it's the first that people meet.
- Any junction's worst blockage can be asked for, with or without a limit. There's none if it's cut off or no blockage counts.
