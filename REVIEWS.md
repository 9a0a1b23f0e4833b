# Reviews

## 2027-01-07, at dd53828
I found no wrong answer, lost edit or abort. I found one bug, which is of speed, and only shows in very large mines.

### What I tried
All of it was from C++, through planner.hpp and a release build.
- 28,000 random mines of up to about 50 junctions, each with 25 edits, trials, splits, refusals or adoptions of signs. After each, I compared every sign, walk, review and briefing with a brute-force model of my own. They had many ties, one-way and unwalkable tunnels, loops, closures, the largest times and crews, and ids at both ends of 64 bits. All agreed.
- The ticket's splits, percentages that don't fit in 32 bits, README.md's example, eight threads reading one plan, and edits from one thread after another.
- About 50 declines, grids, rings and twin drives of up to 100,000 junctions, timed with and without air limits.

### Bug: a briefing, or a review with air limits, can take a minute or more
**Input.** This is a decline and ladderway with 10,000 levels of dead-end drives, 100,001 junctions and 8,000 crews. It has a refuge at the top and the bottom. Its ladders only go up, and are quicker than walking up the decline.

```cpp
Change mine{.junctions = {junction(0, {.refuge_capacity = 20})}};
auto join = [&](int from, int to, WholeOrNone forward, WholeOrNone back) {
  mine.tunnels.push_back(tunnel(mine.tunnels.size(), from, to, forward, back));
};
for (int level = 1; level <= 10'000; level++) {
  int decline = level * 10, ladder = decline + 9;
  for (int id = decline; id <= ladder; id++) {
    Contents contents;
    if (id == 100'000) contents.refuge_capacity = 20;
    if (id == decline + 8 && level % 5 != 0) contents.crew = 4;
    mine.junctions.push_back(junction(id, contents));
  }
  join(decline, decline - 10, 180, 150);
  join(ladder, level == 1 ? 0 : ladder - 10, 120, std::nullopt);
  join(ladder, decline, 30, 30);
  for (int id = decline + 1; id < ladder; id++) join(id, id - 1, 30, 30);
}

Plan plan;
plan.apply(mine);
plan.worst_blockage(56'018);
plan.apply({.air_limit = 2'000'000});
plan.review();
```

**The right answer.** README.md says that a briefing "takes up to 0.2 s" in a mine of this size, with no exception. The air-limits ticket (f259a86) says that a review of 100,000 junctions and 8,000 crews "should take a few seconds at most" on "a decline and ladderway with levels of dead-end drives".

**What it did.** The one briefing took 53 s, with no limit set, and the review 54 s.

| Mine | Briefing | Review, limit 2,000,000 s | Review, limit 3,600 s |
|-|-|-|-|
| As above | 53 s | 54 s | 0.6 s |
| With ladders of 180 s in place of 120 s | 0.09 s | 0.13 s | 0.07 s |
| With 5,000 levels | 8 s | 10 s | 0.2 s |
| With 1,000 levels | 0.17 s | 0.17 s | 0.02 s |

The two slow shapes that README.md names for reviews also go further than it says, at 100,001 junctions:
- With a bypass at each level and a ladderway that only joins the last, a review of 10,000 levels took 92 s at the longer limit, and 0.5 s at 3,600 s.
- With 1,000 levels and ladders that take 1,000 times as long to climb as to descend, one briefing took 16 s.

These mines are of the size that the owner asked for, but far deeper than a real one. With a limit of an hour, no review that I tried took over 3 s.

### For the owner to decide
Each of these follows the rules as they're written, but could hurt someone. They start from the six-junction mine of the ticket on splits (8caa980).
1. **Should a turning-back time include the walk into a blocked tunnel and out again?** It doesn't, so a review can pass a crew that would run out of air. With a limit of 650 s, nothing is at risk. But if tunnel 12 is blocked near refuge 1, work area 4 needs 848 s and work area 6 needs 758 s. The review only says so once that tunnel is split at 1%.
2. **Should a crew be at risk if its way round ends at a chamber with no room?** Give refuge 5 a capacity of 0, and set a limit of 650 s. Work area 4 is briefed to go there, and nothing is at risk or overfilled.
3. **Should anything warn that a split tunnel's old id now means only its first part?** Split tunnel 23 at 40%, and close 23. Junction 7 is signed through tunnel 70, which was 60% of it. Or close 23, split it and reopen 23. Tunnel 70 stays closed, and work area 4 takes 450 s in place of 250 s. The second is the open question in NOTES.md.

I also tried these, which the owner has already settled, and each does as NOTES.md says:
- A chamber of capacity 0 at junction 3 draws work area 4's crew, and is listed as overfilled.
- Redrawing tunnel 23 to run from 5 to 3 sends junction 3's people the other way, and lists no sign.
- `adopt_signs` with no signs reports nothing.
- Redrawing work area 4 with a new crew size drops its own limit of 200 s, and its out-of-range warning with it.
- A crew with two tunnels to the mine's only chamber has no warning, though closing that chamber strands it.

## 2027-01-07, second review, at 66ac157
I looked where the review above didn't, and found two bugs. One gives wrong answers, but only if the library is linked in twice. The other takes gigabytes, but only in very large mines. The code hasn't changed since that review, so its bug is still open.

### What I tried
All of it was from C++, through planner.hpp. Only the last two found a bug.
- 4,000 long, narrow random mines of 100 to 550 junctions. Each had up to 60 splits, closures and redrawn tunnels, and then adopted a random choice of tied signs. Their choke points, single ways out, crews at risk and 1.1 million briefings all matched a brute-force model of my own.
- A session of 6 million edits and splits with 400,000 refusals, and 36,000 plans made on one thread and freed on another. Memory stayed level, and the edits didn't slow down. Short runs under Valgrind and the sanitizers were clean.
- Ids made from coordinates or high bits in a grid of 100,000 junctions, closing or removing all of it at once, and drawing it a tunnel at a time.
- The demos and C++ tests from before air limits and from before splits, which compile unchanged and pass.
- Ways to build it into a tool: a global plan, a fork, two source files, and a plug-in.
- The memory that a review takes.

### Bug 1: a plan that's shared with a plug-in shows every junction as cut off, and a review aborts
**Input.** The tool and a shared library of its own each link librefuge.a, as README.md shows for a program. One draws a refuge and a drive of eight junctions, and the other reads the plan.

```cpp
// plugin.cpp
#include "planner.hpp"
using namespace refuge;
void load(Plan &plan) {
  plan.apply({.junctions = {junction(0, {.refuge_capacity = 20})}});
  for (int id = 1; id <= 8; id++) {
    plan.apply({.junctions = {junction(id)}, .tunnels = {tunnel(id, id, id - 1, 30, 30)}});
  }
}
```
```cpp
// tool.cpp
#include <iostream>
#include "planner.hpp"
void load(refuge::Plan &plan);
int main() {
  refuge::Plan plan;
  load(plan);
  for (auto post : plan.signposts()) std::cerr << (post.sign.kind == refuge_Sign_cut_off);
  plan.review();
}
```
```sh
flags="-std=c++20 -iquote dist/c -iquote hosts/cpp -pthread"
c++ $flags -fPIC -shared plugin.cpp dist/c/librefuge.a -o plugin.so
c++ $flags tool.cpp ./plugin.so dist/c/librefuge.a -o tool
./tool
```

**The right answer.** Nothing is cut off, by rule 2 in NOTES.md, since each junction is within 240 s of the refuge. The owner could rule out passing a plan between two copies of the library, but README.md, NOTES.md and the headers don't, and it links with no warning. Giving the archive to just one of the two doesn't link.

**What it did.** `signposts` gave all nine junctions as cut off, even the refuge, with no error. `signpost(0)` was refused with "there's no junction 0". `review` aborted the process with `Panic at blockages.stet:185 "a tunnel ends at junctions that are drawn"`.

It did so in all ten runs at each of 9, 20 and 100 junctions, and never at 2 or 6, so a small test would miss it. The answers were right with both files in one program, and when both linked one librefuge.so from `stet build --lib c refuge.stet --shared`.

### Bug 2: a review with a one-hour limit can take 6 to 10 GB, and up to 47 s
**Input.** This is a decline and ladderway with 8,000 levels, 96,001 junctions and 8,000 crews, and a refuge on every fifth level. Each drive ends at an escape door, which only opens into the ladderway. `mine` and `join` start as in the review above.

```cpp
for (int level = 1; level <= 8'000; level++) {
  int decline = level * 12, face = decline + 2, ladder = decline + 11;
  for (int id = decline; id <= ladder; id++) {
    Contents contents;
    if (id == decline && level % 5 == 0) contents.refuge_capacity = 20;
    if (id == face) contents.crew = 4;
    mine.junctions.push_back(junction(id, contents));
  }
  join(decline, decline - 12, 180, 150);
  join(decline + 1, decline, 30, 30);
  join(face, decline + 1, 30, 30);
  join(face + 1, level == 1 ? 0 : ladder - 12, 30, 25);
  for (int id = face + 2; id <= ladder; id++) join(id, id - 1, 30, 25);
  join(face, ladder, 30, std::nullopt);
}

Plan plan;
plan.apply(mine);
plan.apply({.air_limit = 3600});
plan.review();
```

**The right answer.** The air-limits ticket (f259a86) asks for "a few seconds at most" on a decline and ladderway of this size, though it doesn't mention one-way doors. README.md says that long ways round are slower, but nothing of the memory that they take, and running out of it aborts the tool.

**What it did.** The review took about 25 s and 6.5 GB, and the process still held 4.9 GB afterward. Twice the levels take nearly four times the memory. It didn't run out on this 24 GB machine.

| Mine | Review | Peak memory |
|-|-|-|
| As above | 24 to 27 s | 6.5 GB |
| With a refuge on every level | 47 s | 10 GB |
| With 4,000 levels | 5 s | 1.7 GB |
| With 1,000 levels | 0.3 s | 140 MB |
| With doors that open both ways | 0.1 s | 71 MB |
| With no limit | 0.03 s | 73 MB |

Like the first review's mines, these are far deeper than a real one. Unlike them, they're slow with an ordinary limit.

### For the owner to decide
None of these breaks a written rule, but each could hurt someone. They start from the six-junction mine of the ticket on splits (8caa980).
1. **Should a closed chamber stay closed if one edit leaves out its capacity?** Close refuge 1, and give it a repair crew with `junction(1, {.crew = 2})`. That removes the chamber and forgets the closure, and lists no sign. Draw it again with its capacity, and it's open: three signs are listed, and both other crews are sent there, though nobody reopened it.
2. **Should a split give back its two parts?** The tool keeps the drawing, but no call returns the parts or their four times, so it has to repeat the split itself. If it doesn't, its next edit of that tunnel goes wrong. Split tunnel 34 at 40% and close the new part, 70, which cuts off work area 4. Then retime 34 as the old drawing has it, from 3 to 4 in 55 s. That's accepted, and the crew is signed out over the ground that was closed.
3. **Should an id with a fraction, or a capacity of `false`, compile?** Both do, with no warning from `-Wall -Wextra`. A new tunnel from 4 to 6 whose id is a `double` of 23.1 replaces tunnel 23. `junction(3, {.refuge_capacity = false})` draws an open chamber for nobody, and work area 4 is sent there, though the review does list it as overfilled.
4. **Should an empty briefing say why it's empty?** It's the same for a crew in a refuge, one that's cut off, and one that every blockage would trap, such as work area 4 with tunnel 35 closed. The ticket asked for that, but the demo's words for it, "There's no blockage to turn back from", read as an all-clear.
