# Reviews

## 2027-01-07, at dd53828
I found no wrong answer, lost edit or abort. I found one bug, which is of speed, and only shows in very large mines.

### What I tried
All of it was from C++, through planner.hpp and a release build.
- 28,000 random mines of up to about 50 junctions, each with 25 edits, trials, splits, refusals or adoptions of signs. After each, I compared every sign, walk, review and briefing with a brute-force model of my own. They had many ties, one-way and unwalkable tunnels, loops, closures, the largest times and crews, and ids at both ends of 64 bits. All agreed.
- The ticket's splits, percentages that don't fit in 32 bits, README.md's example, eight threads reading one plan, and edits from one thread after another.
- About 50 declines, grids, rings and twin drives of up to 100,000 junctions, timed with and without air limits.

### Bug: a briefing, or a review with air limits, can take a minute or more
**Input.** This is a decline and ladderway with 10,000 levels of dead-end drives, 100,001 junctions and 8,000 crews. It has a refuge at the top and the bottom. Its ladders only go up, and are quicker than walking up the decline.

```cpp
Change mine{.junctions = {junction(0, {.refuge_capacity = 20})}};
auto join = [&](int from, int to, WholeOrNone forward, WholeOrNone back) {
  mine.tunnels.push_back(tunnel(mine.tunnels.size(), from, to, forward, back));
};
for (int level = 1; level <= 10'000; level++) {
  int decline = level * 10, ladder = decline + 9;
  for (int id = decline; id <= ladder; id++) {
    Contents contents;
    if (id == 100'000) contents.refuge_capacity = 20;
    if (id == decline + 8 && level % 5 != 0) contents.crew = 4;
    mine.junctions.push_back(junction(id, contents));
  }
  join(decline, decline - 10, 180, 150);
  join(ladder, level == 1 ? 0 : ladder - 10, 120, std::nullopt);
  join(ladder, decline, 30, 30);
  for (int id = decline + 1; id < ladder; id++) join(id, id - 1, 30, 30);
}

Plan plan;
plan.apply(mine);
plan.worst_blockage(56'018);
plan.apply({.air_limit = 2'000'000});
plan.review();
```

**The right answer.** README.md says that a briefing "takes up to 0.2 s" in a mine of this size, with no exception. The air-limits ticket (f259a86) says that a review of 100,000 junctions and 8,000 crews "should take a few seconds at most" on "a decline and ladderway with levels of dead-end drives".

**What it did.** The one briefing took 53 s, with no limit set, and the review 54 s.

| Mine | Briefing | Review, limit 2,000,000 s | Review, limit 3,600 s |
|-|-|-|-|
| As above | 53 s | 54 s | 0.6 s |
| With ladders of 180 s in place of 120 s | 0.09 s | 0.13 s | 0.07 s |
| With 5,000 levels | 8 s | 10 s | 0.2 s |
| With 1,000 levels | 0.17 s | 0.17 s | 0.02 s |

The two slow shapes that README.md names for reviews also go further than it says, at 100,001 junctions:
- With a bypass at each level and a ladderway that only joins the last, a review of 10,000 levels took 92 s at the longer limit, and 0.5 s at 3,600 s.
- With 1,000 levels and ladders that take 1,000 times as long to climb as to descend, one briefing took 16 s.

These mines are of the size that the owner asked for, but far deeper than a real one. With a limit of an hour, no review that I tried took over 3 s.

### For the owner to decide
Each of these follows the rules as they're written, but could hurt someone. They start from the six-junction mine of the ticket on splits (8caa980).
1. **Should a turning-back time include the walk into a blocked tunnel and out again?** It doesn't, so a review can pass a crew that would run out of air. With a limit of 650 s, nothing is at risk. But if tunnel 12 is blocked near refuge 1, work area 4 needs 848 s and work area 6 needs 758 s. The review only says so once that tunnel is split at 1%.
2. **Should a crew be at risk if its way round ends at a chamber with no room?** Give refuge 5 a capacity of 0, and set a limit of 650 s. Work area 4 is briefed to go there, and nothing is at risk or overfilled.
3. **Should anything warn that a split tunnel's old id now means only its first part?** Split tunnel 23 at 40%, and close 23. Junction 7 is signed through tunnel 70, which was 60% of it. Or close 23, split it and reopen 23. Tunnel 70 stays closed, and work area 4 takes 450 s in place of 250 s. The second is the open question in NOTES.md.

I also tried these, which the owner has already settled, and each does as NOTES.md says:
- A chamber of capacity 0 at junction 3 draws work area 4's crew, and is listed as overfilled.
- Redrawing tunnel 23 to run from 5 to 3 sends junction 3's people the other way, and lists no sign.
- `adopt_signs` with no signs reports nothing.
- Redrawing work area 4 with a new crew size drops its own limit of 200 s, and its out-of-range warning with it.
- A crew with two tunnels to the mine's only chamber has no warning, though closing that chamber strands it.
