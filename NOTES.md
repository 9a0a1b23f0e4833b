# Notes

## Open questions
- **Is the loss of a refuge chamber "one blockage"?** Here it isn't. A blockage is one tunnel, or one junction between a place and its refuges. Otherwise every work area that has a single refuge in reach would be listed, however many ways lead to it. To see what losing a chamber does, make a trial closure of it.
- **Should signs steer crews away from a full refuge?** They don't, since the spec says that signs lead to a nearest refuge. An overfilled refuge is reported for the officer to deal with, even if another is just as near.
- **Which way should a sign point when two ways are equally quick?** It stays as it is if it can, so that only signs that *must* change are listed. Signs, and so the loads on refuges, can therefore depend on the order of earlier edits. Times never do. After loading a saved drawing, the tool should pass its installed signs to `adopt_signs`.
- **Must a sign change when its tunnel is redrawn to lead somewhere else?** Here it needn't. A sign names a tunnel, so it isn't listed while that tunnel is still a quickest way, as suits one that's extended. If a redrawn tunnel can leave the junction in a new direction, the sign would be left pointing the old way. The alternative is to list a sign whenever its tunnel's far end moves. Until then, give such a tunnel a new id.
- **Is a chamber that holds nobody an open refuge?** Here it is, so signs lead to it, and it's overfilled once anyone would walk there. The alternative is to refuse a capacity of 0, or treat it as closed. Until then, give no capacity where there's no chamber, and close one that's out of service.
- **Should `adopt_signs` list a junction that has no installed sign?** It doesn't, so that a tool can pass a part of the mine at a time. After a load, a missing sign is therefore only found by comparing with `signposts`. The alternative is to take the list as complete, and return each junction that it leaves out as needing a sign.

## Rules that must always hold
1. Following the signs takes me to a nearest open refuge. They never send me in a loop, through a closed tunnel, or the wrong way along a one-way tunnel.
2. I'm told that a place is cut off exactly when there's no walk from it to an open refuge.
3. After any edit, every time is what a fresh calculation would give, to the second.
4. I'm told of every sign that has to change, and of no other.
5. If one blockage would trap a crew, or more people would walk to a refuge than it holds, the review says so.
6. A trial closure, or an edit that's refused, leaves my plan as it was.
7. A valid edit is accepted and recorded as I gave it, with the rest of my drawing left alone. No edit leaves a tunnel that ends at a junction which isn't drawn.
8. An edit only reworks the routes that it bears on, however large the rest of the mine is.

## Other rules
- A closed tunnel or refuge stays closed when it's redrawn. Removing it forgets the closure.
- People can walk past a closed refuge.
- Closing what's closed, or reopening what's open, is accepted and does nothing.
- A junction has at most one refuge and one crew. For two chambers or crews in one place, give their total.
- Tunnels may run side by side between two junctions, or loop back to where they began.
- A sign that's new or has to change takes the lowest id among the tunnels that tie.
- A whole crew walks to the one refuge that the signs lead to. A refuge that's exactly full isn't overfilled.
- A second way out counts however long it is, and whether or not its refuge has room.
- A work area that's already cut off is listed as that, and not as having one way out.
- A blocked junction cuts off the places behind it. A crew at that junction itself isn't counted as trapped by it.
