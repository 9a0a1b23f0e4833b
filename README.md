# Mine refuge route planner

This is a library for a C++ planning tool, with which a safety officer checks a mine's escape plan. You give it the tunnels, refuge chambers and crews. It keeps the quickest walk to refuge from every place as tunnels are extended and closed, tells you which signs have to change, and warns you where people could be trapped or run out of air.

This page uses these words:
- A *junction* is any place where a sign hangs. A *refuge* is a junction with a chamber, and a *work area* is one with a crew. A junction is *cut off* if no walk leads from it to an open refuge, and a refuge is *overfilled* if the signs send it more people than it holds.
- A *plan* is a mine with its signs, and an *edit* is one change to its drawing or to what's closed. A *trial* shows what an edit would do without making it, and a *split* puts a new junction part-way along a tunnel.
- A *blockage* is the loss of one tunnel, or of one junction that isn't an open refuge. It's a *choke point* if it would cut something off, and a work area that it would cut off has *one way out*.
- People who meet a blockage turn back at the junction before it, the *turning point*, and take the quickest way to any open refuge. They're *caught* if there's none. The *worst blockage* on a walk is one that catches them, or else the one that makes it longest. A *briefing* gives that blockage for one junction, and the way round it.
- An *air limit* is how long a crew's self-rescuers last. A junction is *out of range* if its signed walk is over its limit. A work area is *at risk* if that walk is in time, but its worst blockage would catch the crew or take it over the limit.
- A *review* lists the junctions that are cut off or out of range, the overfilled refuges, the choke points, and the work areas that have one way out or are at risk.

## Closing a tunnel
This program, hosts/cpp/examples/closure.cpp, loads a mine, closes a tunnel, and prints the signs to change and part of the review. The ids are your own.

```cpp
#include <iostream>

#include "planner.hpp"

using namespace refuge;

int main() {
  // (1) --12-- 2 --23-- 3 --34-- (4), with a refuge at each end and a crew at junction 3.
  // A tunnel has an id, two ends, and the seconds that it takes forward and back.
  Plan plan;
  plan.apply({.junctions = {junction(1, {.refuge_capacity = 12}), junction(2),
                            junction(3, {.crew = 6}), junction(4, {.refuge_capacity = 4})},
              .tunnels = {tunnel(12, 1, 2, 90, 60), tunnel(23, 2, 3, 90, 60),
                          tunnel(34, 3, 4, 150, 100)}});

  for (SignChange change : plan.apply({.close = {the_tunnel(12)}})) {
    Sign sign = change.after.value;
    std::cout << "Change the sign at junction " << change.junction;
    if (sign.kind == refuge_Sign_follow) std::cout << " to tunnel " << sign.follow;
    std::cout << "\n";
  }

  Review review = plan.review();
  std::cout << review.stranded_people << " people are cut off\n";
  for (const Overfill &load : review.overfilled) {
    std::cout << "Refuge " << load.refuge << " holds " << load.capacity << ", but " << load.people
              << " people would walk there\n";
  }
  for (SingleExit area : review.single_exits) {
    std::cout << "Work area " << area.work_area << " has only one way out\n";
  }
}
```

Build and run it from the project's top. Add `-ldl` if your glibc is older than 2.34.

```sh
stet release refuge.stet --lib c -o dist/c
c++ -std=c++20 -iquote dist/c -iquote hosts/cpp hosts/cpp/examples/closure.cpp \
  dist/c/librefuge.a -pthread -o dist/closure
dist/closure
```

The program prints this:

```text
Change the sign at junction 2 to tunnel 23
Change the sign at junction 3 to tunnel 34
0 people are cut off
Refuge 4 holds 4, but 6 people would walk there
Work area 3 has only one way out
```

Your own program is built in the same way, and so is demo.cpp, a longer session in the same folder. Read the [warnings](#warnings) before you rely on a review.

## What's proved
Stet's prover shows that these hold after any series of calls, for each call that returns.

- **The signs are right.** Following them ends at an open refuge in exactly the time shown, and no walk to one is quicker. They never loop, enter a closed tunnel or go the wrong way along a one-way tunnel. A junction is reported as cut off exactly when it is.
- **An edited plan has the same times as a fresh one.** Where ways tie, their signs may differ, and so may the refuges that are overfilled. An air limit never changes a sign or a time.
- **An edit lists just the signs that have to change,** which are those that are no longer right and those of new and removed junctions. The others stay as they were. Unless its tunnel is being split, a sign that's new or has to change takes the lowest id of the tunnels that tie.
- **An edit or a split is accepted exactly when it's valid,** and is recorded as it was given. All else stays as it was, except that a closure goes when its tunnel or junction does. A trial, or an edit or a split that's refused, changes nothing.
- **Nobody is sent to a closed chamber** until an edit reopens it or removes its junction.
- **An edit only reworks the routes that it bears on.** Those are from the junctions that it names, the ends of the tunnels that it names, junctions whose walk gets quicker, and junctions whose signs led through any of these.
- **A split changes no existing junction's time or refuge.** It lists the new junction's sign, and any that pointed into the tunnel from its *to* end, which now shows the new id. No other sign changes.
- **`adopt_signs` keeps each installed sign that's right,** lists just the others, and changes nothing else.
- **A review's lists of what's cut off, overfilled and out of range are exact,** and so are their totals of people.
- **A review misses no choke point, and no work area with one way out.** So no closure of one tunnel cuts off a crew without warning. A choke point's count of people is at least as large as any one crew behind it.
- **A review misses no crew that would run out of air,** with no blockage or after turning back from any one. It lists that crew as cut off, having one way out, out of range or at risk. But no time is counted for walking into a blocked tunnel and out again.
- **Each time for turning back is that of a real walk** which avoids the blockage, with none quicker from the turning point. The blockage is on the signed walk, and an at-risk time is over the crew's limit. When there's a briefing, it gives that walk, and says that people are caught exactly when there's none.
- **A trial is refused exactly when the edit would be,** and its answers keep these rules for the mine as the edit would leave it.
- **Lists of signs, and a review's lists, are in order** and have nothing twice.
- **No call of a plan loops forever.** `signpost`, `signposts` and `walk` never fail an internal check. The only one that `apply`, `split` or `adopt_signs` could fail is that a walk's time fits in 64 bits.

That a review or a briefing has looked along the whole of a walk is checked on every call, and not proved. The proofs about blockages rely on the claims of `Graph.from_edges`, in Stet's graph package.

## What's only tested
Tests compare these with a slow, plain model, over random mines and edits:
- A review raises no false alarm of a choke point, one way out or a caught crew. It gives the full counts behind each choke point, and the blockage that a crew comes to first.
- A work area with one way out is also listed as at risk when it should be.
- The blockage in a briefing or an at-risk entry is the worst one that counts, and a briefing is given whenever one does. Its walk takes the lowest id wherever ways tie.
- A review, a trial or a briefing never fails an internal check.
- The shortcuts that a long search takes, and its limit on memory, change no answer.

Other tests cover the reason for each refusal, and that a trial gives the very same answers as the real edit.

Nothing is proved of speed or of the C++ headers. The scripts in test/ run this page's examples, look for leaks and for mistyped values that compile, and share plans with a plug-in. They also check the answers, time and memory in mines of 100,000 junctions.

## The calls
The generated dist/c/refuge.h describes each field, and NOTES.md has the finer rules.

| Call | What it does |
|-|-|
| `apply(change)` | Adds, replaces, removes, closes or reopens any number of things as one edit, and returns the signs to change. |
| `trial(change)` | Returns the sign changes, signposts and review that the edit would give. |
| `split(tunnel, new_junction, new_tunnel, percent)` | Splits a tunnel, as an edit of its own, and returns the signs to change. |
| `signpost(id)`, `signposts()` | Return the sign and the time to refuge of one junction, or of all. |
| `walk(id)` | Returns the tunnels that the signs lead through, and the refuge at the end. |
| `review()` | Returns the review. An at-risk entry has no `total_seconds` if the crew would be caught. |
| `worst_blockage(id)` | Returns a briefing, which has no `escape` if people would be caught. |
| `adopt_signs(installed)` | After a load, keeps the installed signs that are as quick as any, and returns the others. Each must be at a different junction of the plan. |

An edit is valid if its numbers are in range, it doesn't contradict itself or draw anything twice, it only removes, closes or reopens what exists, and it leaves every tunnel ending at drawn junctions. Walking times and air limits are whole seconds from 1 to 2,147,483,647, and crews and capacities are from 0 to the same number. A direction whose time is `std::nullopt` can't be walked. A bad edit, number, id or `kind` throws `Refused`, which says why.

An edit or a trial sets the plan's air limit with `{.air_limit = 1800}`, and clears it with `{.air_limit = no_air_limit}`. Only a work area can have its own, as in `junction(2, {.crew = 4, .air_limit = 3600})`.

A split's percentage is a whole number from 1 to 99, measured from the tunnel's *from* end. The first part runs from there to the new junction, keeps the tunnel's id, and takes that percentage of each time, rounded down. The new tunnel runs on to the *to* end, and takes the rest. A split is refused if the tunnel is unknown, a new id is in use, or a part would take 0 s.

## Warnings
- **A review doesn't warn of what losing a chamber would do.** Make a trial closure of it to see that.
- **A chamber of capacity 0 is still an open refuge,** so signs lead to it. Give no capacity where there's no chamber, and close one that's out of service.
- **A chamber's closure stays with its junction,** even while that's drawn with no capacity. It can't be closed or reopened until it has one again, so to load such a closure, draw and close a chamber there and then redraw the junction.
- **A redrawn tunnel keeps its signs** while it's still a quickest way, even if it now leaves the junction in another direction. Give such a tunnel a new id, so that its signs are listed.
- **Splitting a closed tunnel closes both parts,** so the new junction is cut off.
- **After any split, the old id means only the first part.** Close or reopen each part by its own id.
- **A split doesn't return its parts,** so split your own drawing too. Redrawing the old id from end to end bypasses the second part, even if that's closed.
- **A split can put a crew at risk,** though it changes no existing junction's time, since people may now walk on to the new junction before they turn back. Review the plan afterward.
- **Turning back counts no time inside the blocked tunnel, and may end at a chamber with no room.** So a crew that a review passes could still run out of air, or find no place. Splitting long tunnels narrows the gap in time.
- **An empty briefing isn't an all-clear.** The crew may be cut off or have one way out, which a review shows.
- **`adopt_signs` doesn't report a missing sign,** since it ignores the junctions that it isn't given. After a load, compare what's installed with `signposts`.
- **Running out of memory, or a failed internal check, aborts the process.** So would a review of a mine with more than about 250 million tunnels.

A whole number compiles as an id, time, limit, headcount or percentage, whether it's signed or unsigned. A floating-point number doesn't, and nor does `true` or `false`. That check has gaps and costs:
- **A field that you set by hand isn't checked,** since `Junction`, `Tunnel`, `Closure` and `Sign` are plain C structs. Make the first three with `junction`, `tunnel`, `the_tunnel` and `the_refuge`.
- **An edit's lists of removed ids check what they're made from and what's pushed onto them,** but not what's put in by other means, such as `insert`.
- **Those lists and an installed sign's junction aren't plain types.** `std::swap` of such a list with a plain vector doesn't compile, so use the list's own `swap`. Nor does `std::ranges::find` of a number on that junction, so use `find_if`.

## With a plug-in
Build one shared library, and link both the plug-in and the tool to it. In this example, the plug-in adds a work area to the tool's plan.

```sh
stet release refuge.stet --lib c --shared -o dist/shared
flags="-std=c++20 -iquote dist/shared -iquote hosts/cpp -pthread -Wl,-rpath,\$ORIGIN/shared"
c++ $flags -fPIC -shared hosts/cpp/examples/plugin.cpp dist/shared/librefuge.so -o dist/plugin.so
c++ $flags hosts/cpp/examples/tool.cpp dist/plugin.so dist/shared/librefuge.so -o dist/tool
dist/tool
```

The tool prints this:

```text
The plug-in added junction 3
Its crew reaches refuge 1 in 105 s
```

Either side can make, edit, read or free any plan. That also works if each links its own librefuge.a, since a `Plan` sends every call to the copy that made it. The functions of refuge.h don't, so don't share a bare `refuge_Plan` between copies. A plug-in that has made a plan stays loaded until the tool ends.

When the planner changes, rebuild both sides. With the shared library, the loader refuses a side that was compiled with a refuge.h that doesn't fit it. With two copies, nothing checks that.

## Speed
On a grid of 100,000 junctions, a load takes about 0.25 s, a typical edit 10 µs, a split 2 µs, and a review or a trial 0.1 s. An edit takes longer the more routes it changes, about 20 ms for 50,000, and about 10 ms at a junction where 100,000 tunnels meet. A briefing, or a review with air limits for 9,000 crews, takes about 0.2 s there or in a decline and ladderway of up to 10,000 levels.

Those two take longer where the ways round are long. These are the slowest shapes known, each of about 100,000 junctions and far deeper than a real mine. The reviews have air limits, and the memory is the peak of the whole process, of which a load takes about 90 MB.

| Mine | Briefing | Review | Memory |
|-|-|-|-|
| 8,000 levels, with one-way escape doors into a ladderway | 0.1 s | 0.3 s | 160 MB |
| 10,000 levels, with ladders that only go up and are quicker than the decline | 0.5 s | 0.5 s | 115 MB |
| 2,400 levels, with 40 such ladderways side by side | 16 s | 19 s | 210 MB |
| 25,000 levels that are 3 s apart, with two far slower one-way ladderways | 0.1 s | 50 s | 190 MB |
| 50,000 levels, with ladders that only go up, each 6,000 s from the decline | 60 s | 230 s | 230 MB |

The planner keeps long ways round quick by noting where the walks from a junction come out, if that's at 32 places or fewer. In the last three there are more, so it searches the same ground for each blockage. Of 300 deep mines drawn at random, three took over 4 s, and the fourth row is the slowest of them. slow/shapes.sh measures the last three rows.

## The code
A module's lemmas are in proofs/, and its tests are in the .tests file of the same name.

| File | What it has |
|-|-|
| refuge.stet | The calls that C++ makes, and the main claims |
| mine.stet, change.stet, split.stet | The drawing and its closures, and the checking of an edit or a split |
| routes.stet, crews.stet | The routes and their repair, and the loads on refuges |
| blockages.stet, dominators.stet | Choke points and single ways out, and the search that finds them |
| air.stet, turning.stet | Who is out of range or at risk, and worst blockages and briefings |
| detours.stet, shortcuts.stet, escapes.stet | The search for a way round each blockage, its shortcuts, and the terms of their claims |
| model.tests, generators.tests | The plain model, and the random mines, edits and splits |
| hosts/cpp/ | planner.hpp and the two headers that it includes, with examples/ and tests/ beneath |
