# Mine refuge route planner

A library for a C++ planning tool. Give it a mine's tunnels, refuge chambers and crews, and it keeps the quickest walk to refuge from every junction as tunnels are extended and closed. It says which way each sign should point, which signs an edit changes, which refuges would be overfilled, where one blockage would leave no way out, and whose self-rescuers wouldn't last the walk.

NOTES.md has the decisions that the brief (SPEC.md) left open.

## Using it
Build the library, and then the demo, which is a short planning session:

    stet release refuge.stet --lib c -o dist/c
    c++ -std=c++20 -iquote dist/c -iquote hosts/cpp hosts/cpp/examples/demo.cpp dist/c/librefuge.a -pthread -o dist/demo
    dist/demo

Your own program includes hosts/cpp/planner.hpp, and is built in the same way, with `-ldl` added if your glibc is older than 2.34. The generated dist/c/refuge.h describes each field.

```cpp
#include <iostream>

#include "planner.hpp"

int main() {
  using namespace refuge;

  // The ids are your own. Tunnel 7 takes 90 s from junction 1 to junction 2, and 140 s back.
  Plan plan;
  plan.apply({.junctions = {junction(1, {.refuge_capacity = 12}), junction(2, {.crew = 4})},
              .tunnels = {tunnel(7, 1, 2, 90, 140)}});

  Signpost post = plan.signpost(2);
  if (post.sign.kind == refuge_Sign_follow) {
    std::cout << "Take tunnel " << post.sign.follow << ", " << post.seconds.value << " s\n";
  }

  Trial trial = plan.trial({.close = {the_tunnel(7)}});
  std::cout << "Closing it would trap " << trial.review.stranded_people << " people\n";

  plan.apply({.air_limit = 120});
  std::cout << plan.review().people_out_of_range << " people would run out of air\n";

  // A new drive will start 40% of the way along tunnel 7, at junction 3. The rest becomes tunnel 8.
  for (SignChange change : plan.split(7, 3, 8, 40)) {
    std::cout << "Junction " << change.junction << " needs a new sign\n";
  }
}
```

| Call | What it does |
|-|-|
| `apply(change)` | Adds, replaces, removes, closes or reopens any number of things as one edit, and returns the signs that must change. Load a drawing with one of these. |
| `trial(change)` | Returns the sign changes, signposts and review that an edit would give, without making it. |
| `split(tunnel, new_junction, new_tunnel, percent)` | Puts a new junction part-way along a tunnel, as an edit of its own, and returns the signs that must change. |
| `signpost(id)`, `signposts()` | A junction's sign (follow a tunnel, at refuge, or cut off) and its time to refuge. |
| `walk(id)` | The tunnels that the signs lead through, and the refuge at the end. |
| `review()` | Places that are cut off, overfilled refuges, work areas with one way out, and each tunnel or junction whose blockage would cut something off. With air limits, also the junctions that are out of range and the work areas that are at risk. |
| `worst_blockage(id)` | A briefing: the worst blockage on a junction's signed walk, where people would turn back, and their way from there with the whole time. It has no `escape` if they'd be caught. |
| `adopt_signs(installed)` | After a load, keeps the installed signs that are as quick as any, and returns those that must change. |

An edit or a trial sets the plan's air limit with `{.air_limit = 1800}`, and clears it with `{.air_limit = no_air_limit}`. A work area has its own with `junction(2, {.crew = 4, .air_limit = 3600})`. A junction is *out of range* if its signed walk is over its limit. A work area is *at risk* if that walk is in time, but turning back from one blockage wouldn't be. Its `total_seconds` is then the whole time, or none if the crew would be caught with no way on.

A split's percentage is a whole number from 1 to 99, measured from the tunnel's *from* end. The first part keeps the tunnel's id and takes that percentage of each time, rounded down, and the new tunnel takes the rest. So the split above leaves tunnel 7 with 36 s forward and 56 s back, and tunnel 8 with 54 s and 84 s. A sign that pointed into the tunnel goes on pointing the same way, so junction 2's now shows 8. A split is refused if the tunnel is unknown, a new id is in use, or a part would take 0 s.

Air limits and walking times are whole seconds from 1 to 2,147,483,647, and a direction with no time can't be walked. Crews and capacities are from 0 to the same limit. A bad number, id or `kind` throws `Refused`, which says why. Running out of memory, or a failed internal check, aborts the process.

A floating-point id, time, limit, headcount or percentage doesn't compile, and nor does `true` or `false`. But `Junction`, `Tunnel`, `Closure` and `Sign` are plain C structs, so a field that you set by hand isn't checked. Make the first three with `junction`, `tunnel`, `the_tunnel` and `the_refuge`. An edit's lists of removed ids check what they're made from and what's pushed onto them, but not what's put in by other means, such as `insert`.

Take care with these:
- **A chamber of capacity 0 is still an open refuge,** so signs lead to it. Give no capacity where there's no chamber, and close one that's out of service.
- **A chamber's closure stays with its junction,** even while that's drawn with no capacity. It can't be closed or reopened until it has one again, so to load such a closure, draw and close a chamber there and then redraw the junction.
- **A redrawn tunnel keeps its signs** while it's still a quickest way, even if it now leaves the junction in another direction. Give such a tunnel a new id, so that its signs are listed.
- **Splitting a closed tunnel closes both parts,** so the new junction is cut off.
- **After any split, the old id means only the first part.** Close or reopen each part by its own id.
- **A split doesn't return its parts,** so split your own drawing too. Redrawing the old id from end to end bypasses the second part, even if that's closed.
- **A split can put a crew at risk,** though it changes no existing junction's time, since people may now walk on to the new junction before they turn back. Review the plan afterward.
- **Turning back counts no time inside the blocked tunnel, and may end at a chamber with no room.** So a crew that a review passes could still run out of air, or find no place.
- **An empty briefing isn't an all-clear.** The crew may be cut off or have one way out, which a review shows.
- **`adopt_signs` doesn't report a missing sign,** since it ignores the junctions that it isn't given. After a load, compare what's installed with `signposts`.

On a grid of 100,000 junctions, a load takes about 0.25 s, a typical edit 10 µs, and a review or a trial 0.1 s. An edit takes longer the more routes it changes, about 20 ms for 50,000. It also looks at every tunnel of each junction that it visits, which takes about 10 ms where 100,000 meet. A split typically takes 2 µs, however many routes pass through the tunnel.

With air limits for 9,000 crews, a review of that grid takes about 0.2 s, and so does one of a decline and ladderway with up to 10,000 levels. A briefing looks over the whole mine, and takes up to 0.2 s in those.

Both take longer where the ways round are long. These are the slowest shapes known, each of about 100,000 junctions and far deeper than a real mine. The reviews have air limits, and the memory is the peak of the whole process, of which a load takes about 90 MB.

| Mine | Briefing | Review | Memory |
|-|-|-|-|
| 8,000 levels, with one-way escape doors into a ladderway | 0.1 s | 0.3 s | 160 MB |
| 10,000 levels, with ladders that only go up and are quicker than the decline | 0.5 s | 0.5 s | 115 MB |
| 2,400 levels, with 40 such ladderways side by side | 16 s | 19 s | 210 MB |
| 25,000 levels that are 3 s apart, with two far slower one-way ladderways | 0.1 s | 50 s | 190 MB |
| 50,000 levels, with ladders that only go up, each 6,000 s from the decline | 60 s | 230 s | 230 MB |

The planner keeps long ways round quick by noting where the walks from a junction come out, if that's at 32 places or fewer. In the last three there are more, so it searches the same ground for each blockage. Of 300 deep mines drawn at random, three took over 4 s, and the fourth row is the slowest of them. slow/shapes.sh measures the last three rows.

### With a plug-in
Build one shared library, and link both the plug-in and the tool to it:

    stet release refuge.stet --lib c --shared -o dist/shared
    flags="-std=c++20 -iquote dist/shared -iquote hosts/cpp -pthread -Wl,-rpath,\$ORIGIN/shared"
    c++ $flags -fPIC -shared hosts/cpp/tests/plugin.cpp dist/shared/librefuge.so -o dist/plugin.so
    c++ $flags hosts/cpp/tests/tool.cpp dist/plugin.so dist/shared/librefuge.so -o dist/tool
    dist/tool

Either side can then make, edit, read or free any plan. That also works if each links its own librefuge.a, since a `Plan` sends every call to the copy that made it. The functions of refuge.h don't, so don't share a bare `refuge_Plan` between copies. A plug-in that has made a plan stays loaded until the tool ends.

When the planner changes, rebuild both sides. With the shared library, the loader refuses a side that was compiled with a refuge.h that doesn't fit it. With two copies, nothing checks that.

## What's proved
These hold after any series of calls, for each call that returns. No call of a plan loops forever, and `signpost`, `signposts` and `walk` never fail an internal check. The only check that `apply`, `split` or `adopt_signs` could fail is that a walk's total time fits in 64 bits.

**Edits by `apply`**
- An edit is accepted exactly when it's valid: its numbers are in range, a junction with an air limit has a crew, it doesn't contradict itself or draw anything twice, it only removes, closes or reopens what exists, and it leaves every tunnel ending at drawn junctions.
- An accepted edit is recorded as it was given. All else stays as it was, except that a closure goes when its tunnel or junction does.
- A closed chamber stays closed, and nobody is sent to it, until an edit reopens it or removes its junction. No other call ends a closure.
- A refused edit changes nothing. Nor can a trial, which only has read access to the plan.
- An edit only reworks the routes from the junctions that it names, the ends of the tunnels that it names, junctions whose walk gets quicker, and junctions whose signs led through any of those. How long that takes is only tested.

**Signs and times**
- Following the signs always ends at an open refuge, in exactly the time shown. It never loops, enters a closed tunnel or goes the wrong way along a one-way tunnel.
- No walk to any open refuge is quicker. A junction is reported as cut off exactly when there's no such walk.
- Two plans with the same drawing and closures have the same times, so an edited plan's times match a fresh one's. Where ways tie, their signs may differ, and so may the refuges that are overfilled.
- `apply` lists each sign that's no longer right, and those of new and removed junctions, once each and in order. It lists no other, and the others stay as they were.
- A sign that it lists takes the lowest id of the tunnels that tie.
- After an edit, no sign points into a tunnel that it closed, or tells people to stop at a refuge that it closed.
- `signposts` has every junction once, in order.
- `adopt_signs` keeps each installed sign that's right, and lists just the others. It changes no time and no other sign. It refuses a list exactly when that has an unknown junction, or one junction twice.

**Splits**
- A split never changes an existing junction's time, or the refuge that its signs lead to.
- A split is accepted exactly when its tunnel is drawn, its new ids are free, its percentage is from 1 to 99, and no part would take 0 s. One that's refused changes nothing.
- The new junction and the two parts are drawn as described above, and the parts are closed just if the tunnel was. The rest of the drawing stays as it was.
- A sign that pointed into the tunnel from its *to* end shows the new id, and no other existing sign changes. The new junction's takes the lowest id if its ways tie. Just the signs that change and the new one are listed, once each and in order.

**Reviews and trials**

Here and under air limits, a *blockage* is one tunnel, or one junction that isn't an open refuge. So a review doesn't warn of what losing a chamber would do. Make a trial closure of it to see that.
- A refuge is listed as overfilled exactly when the signs send more people to it than it holds, with the true capacity, total and work areas. The total of stranded people is exact too.
- If one blockage would trap a crew that now has a route, its work area is listed as having one way out. So no closure of one tunnel cuts off a crew without a review having warned of it.
- Every blockage that would cut off a junction is listed as a choke point. Its count of people is at least as large as any one crew that it would trap.
- Each of a review's lists is in order, and has nothing twice. The junctions listed as cut off are just those that are, and a work area with one way out is given its true crew.
- A trial is refused exactly when the edit would be. Its sign changes, signposts and review keep these rules, and those on air limits, for the mine as the edit would leave it.

**Air limits**

These rules assume that people turn back at the last junction before a blockage, the *turning point*, and then take the quickest way to any open refuge, however full. **No time is counted for walking into a blocked tunnel and out again,** so a crew may need more air than a review shows. Splitting long tunnels narrows that gap.
- If a crew with a limit wouldn't reach refuge in time, with no blockage or after meeting any one, the review lists it as cut off, having one way out, out of range or at risk.
- The junctions listed as out of range are just those whose time is over their limit, with the true time and limit.
- A work area that's listed as at risk would be in time with no blockage, and has its true crew and limit. The blockage is on its signed walk, just after the turning point. Its `total_seconds`, if it has one, is over the limit, and is that of a real walk which avoids the blockage, with none quicker from the turning point.
- The totals of people out of range and at risk add up the crews of the places listed.
- When a briefing is given, its blockage is on the signed walk too. Its tunnels can be walked from the turning point to its open refuge, avoid the blockage and give the time shown, and no such walk is quicker. It says that people are caught exactly when there's no such walk. That its blockage is the worst one is only tested.
- A limit never changes a sign or a time.

That a review or a briefing has looked for blockages along the whole of a walk is checked on every call, and not proved. If it skipped a junction, the process would abort.

The proofs about blockages show that no choke point or single way out is missed. That there are no false alarms, and that a choke point's counts are the full totals, is only tested. The proofs also rely on the claims of `Graph.from_edges`, in Stet's graph package.

## What's only tested
These are compared with a slow, plain model over random mines and edits:
- That each single way out and choke point is a real one, which blockage a crew comes to first, and how many junctions and people are behind a choke point. The model finds these by trying every blockage. The search behind them is also compared with the graph package's.
- That the blockage in a briefing or an at-risk entry is the worst one, and the first of those that tie. That those which would cut off the start are left out, and that a briefing is given whenever another counts.
- That a crew which a review calls caught really is, and that a work area with one way out is also listed as at risk when it should be.
- That a briefing's walk takes the lowest id wherever ways tie.
- That a review, a trial or a briefing never fails an internal check. Indexes and sums that aren't proved safe are checked at run time, and a failure aborts the process. So would a review of a mine with more than about 250 million tunnels.
- That shortcuts and the limit on memory change no answer. The proofs above hold with them, but leave out the points in this list.

Other tests cover the reason that's given for a refusal, and that a trial gives the very same answers as the real edit.

Nothing is proved of the C++ headers. test/hosts.sh runs the C++ tests, which also look for leaks and for mistyped values that compile, and the demo, and checks mines of 100,000 junctions against a fresh calculation. It also fails if a typical edit of the large grid takes a thousandth of that calculation's time or a typical split a hundredth, or if air limits make the review of a large grid or decline 30 times as slow.

test/plugin.sh makes each call from a tool and from its plug-in, with one library or two, and with and without optimisation. test/deep.sh fails if a review or a briefing takes 8 s or 500 MB in the table's first two mines, or in 20 that are drawn at random.

## The code
| File | What it has |
|-|-|
| refuge.stet | The calls that C++ makes, and the main claims |
| mine.stet, change.stet | The drawing and its closures, and the checking of an edit |
| split.stet | The checking and drawing of a split |
| routes.stet | The repair of the routes, and their update after a split. Its lemmas are in proofs/routes.stet |
| crews.stet | Refuge loads |
| blockages.stet, dominators.stet | Single ways out and choke points, and the search that finds them. Their lemmas are in proofs/ |
| air.stet | Who is out of range or at risk |
| turning.stet, detours.stet | Worst blockages and briefings, and the search for a way round each blockage. Their lemmas are in proofs/ |
| shortcuts.stet | The shortcuts that a long search takes. Its lemmas are in proofs/shortcuts.stet |
| model.tests | The plain model, and the random edits and splits, valid or not |
| hosts/cpp/ | The C++ headers (planner.hpp, and numbers.hpp, which it includes), the demo, a tool with a plug-in, and the C++ tests |
