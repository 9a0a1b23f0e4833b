# Mine refuge route planner

A library for a C++ planning tool. Give it a mine's tunnels, refuge chambers and crews, and it keeps the quickest walk to refuge from every junction as tunnels are extended and closed. It says which way each sign should point, which signs an edit changes, which refuges would be overfilled, and where one blockage would leave no way out.

NOTES.md has the decisions that the brief (SPEC.md) left open.

## Using it
Build the library, and then the demo, which is a short planning session:

    stet release refuge.stet --lib c -o dist/c
    c++ -std=c++20 -iquote dist/c hosts/cpp/demo.cpp dist/c/librefuge.a -pthread -o dist/demo
    dist/demo

Your own program includes hosts/cpp/planner.hpp, and is built in the same way, with `-iquote hosts/cpp` added. The generated dist/c/refuge.h describes each field.

```cpp
#include <iostream>

#include "planner.hpp"

int main() {
  using namespace refuge;

  // The ids are your own. Tunnel 7 takes 90 s from junction 1 to junction 2, and 140 s back.
  Plan plan;
  plan.apply({.junctions = {junction(1, {.refuge_capacity = 12}), junction(2, {.crew = 4})},
              .tunnels = {tunnel(7, 1, 2, 90, 140)}});

  Signpost post = plan.signpost(2);
  if (post.sign.kind == refuge_Sign_follow) {
    std::cout << "Take tunnel " << post.sign.follow << ", " << post.seconds.value << " s\n";
  }

  Trial trial = plan.trial({.close = {the_tunnel(7)}});
  std::cout << "Closing it would trap " << trial.review.stranded_people << " people\n";
}
```

| Call | What it does |
|-|-|
| `apply(change)` | Adds, replaces, removes, closes or reopens any number of things as one edit, and returns the signs that must change. Load a drawing with one of these. |
| `trial(change)` | Returns the sign changes, signposts and review that an edit would give, without making it. |
| `signpost(id)`, `signposts()` | A junction's sign (follow a tunnel, at refuge, or cut off) and its time to refuge. |
| `walk(id)` | The tunnels that the signs lead through, and the refuge at the end. |
| `review()` | Places that are cut off, overfilled refuges, work areas with one way out, and each tunnel or junction whose blockage would cut something off. |
| `adopt_signs(installed)` | After a load, keeps the installed signs that are as quick as any, and returns those that must change. |

Walking times are whole seconds from 1 to 2,147,483,647, and a direction with no time can't be walked. Crews and capacities are from 0 to the same limit. A floating-point time or headcount doesn't compile, so round it first. A bad number, id or `kind` throws `Refused`, which says why. Running out of memory, or a failed internal check, aborts the process.

Take care with these:
- **A chamber of capacity 0 is still an open refuge,** so signs lead to it. Give no capacity where there's no chamber, and close one that's out of service.
- **A redrawn tunnel keeps its signs** while it's still a quickest way, even if it now leaves the junction in another direction. Give such a tunnel a new id, so that its signs are listed.
- **`adopt_signs` doesn't report a missing sign,** since it ignores the junctions that it isn't given. After a load, compare what's installed with `signposts`.

On a grid of 100,000 junctions, a load takes about 0.25 s, a typical edit 10 µs, and a review or a trial 0.1 s. An edit takes longer the more routes it changes, about 20 ms for 50,000. It also looks at every tunnel of each junction that it visits, which takes about 10 ms where 100,000 meet.

## What's proved
These hold after any series of calls, for each call that returns. No call of a plan loops forever, and `signpost`, `signposts` and `walk` never fail an internal check. The only one that `apply` or `adopt_signs` could fail is that a walk's total time fits in 64 bits.

**Edits**
- An edit is accepted exactly when it's valid: its numbers are in range, it doesn't contradict itself or draw anything twice, it only removes, closes or reopens what exists, and it leaves every tunnel ending at drawn junctions.
- An accepted edit is recorded as it was given. All else stays as it was, except that a closure goes when its tunnel or refuge does.
- A refused edit changes nothing. Nor can a trial, which only has read access to the plan.
- A repair only visits the junctions that the edit names, the ends of the tunnels that it names, those whose sign led to a junction that it visits, and those whose walk gets quicker. How long that takes is only tested.

**Signs and times**
- Following the signs always ends at an open refuge, in exactly the time shown. It never loops, enters a closed tunnel or goes the wrong way along a one-way tunnel.
- No walk to any open refuge is quicker. A junction is reported as cut off exactly when there's no such walk.
- Two plans with the same drawing and closures have the same times, so an edited plan matches a fresh one.
- An edit lists each sign that's no longer right, and those of new and removed junctions, once each and in order. It lists no other, and the others stay as they were.
- A sign that's new or has to change takes the lowest id of the tunnels that tie.
- After an edit, no sign points into a tunnel that it closed, or tells people to stop at a refuge that it closed.
- `signposts` has every junction once, in order.
- `adopt_signs` keeps each installed sign that's right, and lists just the others. It changes no time and no other sign. It refuses a list exactly when that has an unknown junction, or one junction twice.

**Reviews and trials**
- A refuge is listed as overfilled exactly when the signs send more people to it than it holds, with the true capacity, total and work areas. The total of stranded people is exact too.
- If one blockage would trap a crew that now has a route, its work area is listed as having one way out. So no closure of one tunnel cuts off a crew without a review having warned of it.
- Every blockage that would cut off a junction is listed as a choke point. Its count of people is at least as large as any one crew that it would trap.
- Each of a review's lists is in order, and has nothing twice. The junctions listed as cut off are just those that are, and a work area with one way out is given its true crew.
- A trial is refused exactly when the edit would be. Its sign changes, signposts and review keep the rules above, for the mine as the edit would leave it.

The proofs about blockages show that no choke point or single way out is missed. That there are no false alarms, and that a choke point's counts are the full totals, is only tested. The proofs also rely on the claims of `Graph.from_edges`, in Stet's graph package.

## What's only tested
These are compared with a slow, plain model over random mines and edits:
- That each single way out and choke point is a real one, which blockage a crew comes to first, and how many junctions and people are behind a choke point. The model finds these by trying every blockage. The search behind them is also compared with the graph package's.
- That a review or a trial never fails an internal check. Indexes and sums that aren't proved safe are checked at run time, and a failure aborts the process. So would a review of a mine with more than about 250 million tunnels.

Other tests cover the reason that's given for a refusal, and that a trial gives the very same answers as the real edit.

Nothing is proved of hosts/cpp/planner.hpp. test/hosts.sh runs the C++ tests, which also look for leaks, and the demo, and checks mines of 100,000 junctions against a fresh calculation. It also fails if a typical edit of the large grid takes a thousandth of that calculation's time.

## The code
| File | What it has |
|-|-|
| refuge.stet | The calls that C++ makes, and the main claims |
| mine.stet, change.stet | The drawing and its closures, and the checking of an edit |
| routes.stet | The repair of the routes. Its lemmas are in proofs/routes.stet |
| crews.stet | Refuge loads |
| blockages.stet, dominators.stet | Single ways out and choke points, and the search that finds them. Their lemmas are in proofs/ |
| model.tests | The plain model, and the random edits, valid or not |
| hosts/cpp/ | The C++ header, the demo and the C++ tests |
