// Edits mines that are far larger than a real one, compares every time with a fresh calculation, and
// prints how long the calls take. Its argument is the number of junctions.
#include <algorithm>
#include <chrono>
#include <functional>
#include <queue>
#include <random>

#include "expect.hpp"
#include "planner.hpp"

using namespace refuge;

// Each junction's and tunnel's id is its index.
struct Drawing {
  std::vector<Junction> junctions;
  std::vector<Tunnel> tunnels;
  std::vector<bool> is_closed;
};

static std::mt19937 rng(1);

// `joins` gives the earlier junctions that each one has tunnels to.
template <class Joins>
static Drawing draw(int size, int refuge_spacing, Joins joins) {
  Drawing drawing;
  for (int id = 0; id < size; id++) {
    Contents contents;
    if (id % refuge_spacing == 0) contents.refuge_capacity = 20;
    if (id % 10 == 9) contents.crew = 4;
    drawing.junctions.push_back(junction(id, contents));
    for (int other : joins(id)) {
      if (other < 0 || other >= id) continue;
      drawing.tunnels.push_back(
          tunnel(drawing.tunnels.size(), id, other, 20 + rng() % 100, 20 + rng() % 100));
    }
  }
  drawing.is_closed.resize(drawing.tunnels.size());
  return drawing;
}

// Dijkstra's algorithm. A junction that's cut off gets -1.
static std::vector<std::int64_t> fresh_times(const Drawing &drawing) {
  using Arrival = std::pair<std::int64_t, JunctionId>;
  std::vector<std::vector<Arrival>> ways_in(drawing.junctions.size());
  for (const Tunnel &each : drawing.tunnels) {
    if (drawing.is_closed[each.id]) continue;
    ways_in[each.to].push_back({each.forward_seconds.value, each.from});
    ways_in[each.from].push_back({each.back_seconds.value, each.to});
  }

  std::priority_queue<Arrival, std::vector<Arrival>, std::greater<>> queue;
  for (const Junction &each : drawing.junctions) {
    if (each.refuge_capacity.is_some) queue.push({0, each.id});
  }

  std::vector<std::int64_t> times(drawing.junctions.size(), -1);
  while (!queue.empty()) {
    auto [seconds, at] = queue.top();
    queue.pop();
    if (times[at] >= 0) continue;
    times[at] = seconds;
    for (auto [more, from] : ways_in[at]) queue.push({seconds + more, from});
  }
  return times;
}

template <class Call>
static double milliseconds(Call call) {
  auto start = std::chrono::steady_clock::now();
  call();
  return std::chrono::duration<double, std::milli>(std::chrono::steady_clock::now() - start).count();
}

static void expect_fresh_times(const Plan &plan, const Drawing &drawing) {
  auto times = fresh_times(drawing);
  auto posts = plan.signposts();
  EXPECT(posts.size() == times.size());
  for (const Signpost &post : posts) {
    EXPECT((post.seconds.is_some ? post.seconds.value : -1) == times[post.junction]);
  }
}

// Expects that closing a choke point's tunnel cuts off as much as the review said it would.
static double try_a_choke_point(const Plan &plan, const Review &review) {
  EXPECT(!review.choke_points.empty());
  ChokePoint point = review.choke_points.front();
  EXPECT(point.blockage.kind == refuge_Blockage_tunnel);
  return milliseconds([&] {
    Review after = plan.trial({.close = {the_tunnel(point.blockage.tunnel)}}).review;
    EXPECT(after.cut_off.size() == review.cut_off.size() + point.junctions);
    EXPECT(after.stranded_people == review.stranded_people + point.people);
  });
}

// The quickest of several tries, which a busy machine hardly changes.
template <class Call>
static double best_milliseconds(Call call) {
  double best = milliseconds(call);
  for (int round = 0; round < 10; round++) best = std::min(best, milliseconds(call));
  return best;
}

// Expects that a typical edit does no work in proportion to the mine's size. With 100,000
// junctions it's about 100 times within this limit, and a visit or a copy of each would be over it.
static void expect_local_edits(const Drawing &drawing) {
  Plan plan;
  plan.apply({.junctions = drawing.junctions, .tunnels = drawing.tunnels});
  std::vector<double> edits;
  for (int round = 0; round < 51; round++) {
    Closure closure = the_tunnel(rng() % drawing.tunnels.size());
    edits.push_back(best_milliseconds([&] {
      plan.apply({.close = {closure}});
      plan.apply({.reopen = {closure}});
    }));
  }

  std::ranges::sort(edits);
  double typical = edits[edits.size() / 2] / 2;
  double fresh = best_milliseconds([&] { EXPECT(!fresh_times(drawing).empty()); });
  std::printf("a typical edit takes %.4f ms, and a fresh calculation %.0f ms\n", typical, fresh);
  EXPECT(typical < fresh / 1000);
}

// Expects that an edit takes little longer when one of its lists says the same thing `times` times.
template <class Item>
static void expect_cheap_repeats(const Plan &plan, Change change, std::vector<Item> Change::*list,
                                 int times) {
  double once = best_milliseconds([&] { plan.trial(change); });
  Item first = (change.*list).at(0);
  (change.*list).insert((change.*list).end(), times, first);
  EXPECT(best_milliseconds([&] { plan.trial(change); }) < once * 10);
}

// Tries each list that may have repeats, at the junction where one could cost the most. A tool that
// removes a district may well list both ends of each of its tunnels.
static void expect_cheap_repeats(const Drawing &hub) {
  Plan plan;
  plan.apply({.junctions = hub.junctions, .tunnels = hub.tunnels});
  plan.apply({.junctions = {junction(1, {.refuge_capacity = 20})}});
  int times = hub.tunnels.size();
  for (Closure closure : {the_tunnel(0), the_refuge(1)}) {
    expect_cheap_repeats(plan, {.close = {closure}}, &Change::close, times);
    expect_cheap_repeats(plan, {.reopen = {closure}}, &Change::reopen, times);
  }

  Change removal{.removed_junctions = {1}};
  for (const Tunnel &each : hub.tunnels) removal.removed_tunnels.push_back(each.id);
  expect_cheap_repeats(plan, removal, &Change::removed_tunnels, times);
  expect_cheap_repeats(plan, removal, &Change::removed_junctions, times);
}

static void exercise(const char *name, Drawing drawing) {
  Plan plan;
  double load = milliseconds(
      [&] { plan.apply({.junctions = drawing.junctions, .tunnels = drawing.tunnels}); });
  expect_fresh_times(plan, drawing);

  // Each round closes a tunnel, retimes another, and reopens the first.
  const int rounds = 5;
  double edits = 0;
  for (int round = 0; round < rounds; round++) {
    TunnelId closed = rng() % drawing.tunnels.size();
    Tunnel &retimed = drawing.tunnels[rng() % drawing.tunnels.size()];
    retimed.forward_seconds.value = 1 + rng() % 200;
    drawing.is_closed[closed] = true;
    edits += milliseconds([&] { plan.apply({.close = {the_tunnel(closed)}}); });
    edits += milliseconds([&] { plan.apply({.tunnels = {retimed}}); });
    expect_fresh_times(plan, drawing);
    drawing.is_closed[closed] = false;
    edits += milliseconds([&] { plan.apply({.reopen = {the_tunnel(closed)}}); });
  }
  expect_fresh_times(plan, drawing);

  std::optional<Review> review;
  double reviewing = milliseconds([&] { review = plan.review(); });
  double trial = try_a_choke_point(plan, *review);
  Signpost last = plan.signposts().back();
  EXPECT(plan.walk(last.junction)->seconds == last.seconds.value);
  std::printf("%-8s load %6.0f ms, edit %8.3f ms, review %5.0f ms, trial %6.0f ms\n", name, load,
              edits / (rounds * 3), reviewing, trial);
}

int main(int argc, char **argv) {
  int size = argc > 1 ? std::atoi(argv[1]) : 100'000;
  EXPECT(size >= 1000);

  // A grid of rooms and pillars, 300 wide, with one dead end.
  Drawing grid = draw(size, 997, [&](int id) {
    if (id == size - 1) return std::vector{id - 1};
    return std::vector{id % 300 == 0 ? -1 : id - 1, id - 300};
  });
  exercise("grid", grid);
  if (size >= 100'000) expect_local_edits(grid);

  // The deepest mine there can be, where any edit touches about half of the routes.
  exercise("decline", draw(size, size, [](int id) { return std::vector{id - 1}; }));

  // Every tunnel meets at junction 1.
  auto to_hub = [](int id) { return std::vector{id == 1 ? 0 : 1}; };
  exercise("hub", draw(size, size, to_hub));
  expect_cheap_repeats(draw(10'000, 10'000, to_hub));
}
