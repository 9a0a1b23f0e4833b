// Edits mines that are far larger than a real one, compares every time with a fresh calculation, and
// prints how long the calls take. Its argument is the number of junctions, whose ids count from 0.
#include <algorithm>
#include <chrono>
#include <functional>
#include <queue>
#include <random>

#include "drawing.hpp"
#include "expect.hpp"

static std::mt19937 rng(1);

// `joins` gives the earlier junctions that each one has tunnels to.
template <class Joins>
static Drawing draw(int size, int refuge_spacing, Joins joins) {
  Drawing drawing;
  for (int id = 1; id < size; id++) {
    drawing.add(id, id % refuge_spacing == 0, id % 10 == 9);
    for (int other : joins(id)) {
      if (0 <= other && other < id) drawing.join(id, other, 20 + rng() % 100, 20 + rng() % 100);
    }
  }
  return drawing;
}

// Where a mine's ladderway runs, and which ways it can be climbed.
struct Ladderway {
  // It's joined to every so many levels, and to the last.
  int level_spacing = 1;
  WholeOrNone up_seconds = 300;
  WholeOrNone down_seconds = 200;
};

// A decline and a ladderway run down from a refuge. Each level is a drive from the decline, with
// dead ends off it, and its far end is where it may join the ladderway.
static Drawing draw_levels(int size, int levels, Ladderway ladderway) {
  Drawing drawing;
  auto extend = [&](JunctionId from, WholeOrNone out, WholeOrNone in) {
    JunctionId id = drawing.junctions.size();
    drawing.add(id, false, rng() % 11 == 0);
    drawing.join(id, from, out, in);
    return id;
  };
  auto drive = [&](JunctionId from) { return extend(from, 20 + rng() % 20, 20 + rng() % 20); };

  JunctionId decline = 0, ladder = 0;
  for (int level = 1; level <= levels; level++) {
    decline = extend(decline, 60, 40);
    ladder = extend(ladder, ladderway.up_seconds, ladderway.down_seconds);
    JunctionId far_end = decline;
    auto has_room = [&] { return std::ssize(drawing.junctions) < 1L * size * level / levels; };
    while (has_room()) {
      JunctionId face = far_end = drive(far_end);
      for (int length = rng() % 12; length > 0 && has_room(); length--) face = drive(face);
    }
    bool is_joined = level % ladderway.level_spacing == 0 || level == levels;
    if (is_joined) drawing.join(ladder, far_end, 30, 30);
  }
  return drawing;
}

// Dijkstra's algorithm. A junction that's cut off gets -1.
static std::vector<std::int64_t> fresh_times(const Drawing &drawing) {
  std::vector<bool> is_closed(drawing.tunnels.size());
  for (Closure closure : drawing.close) is_closed[closure.tunnel] = true;

  using Arrival = std::pair<std::int64_t, JunctionId>;
  std::vector<std::vector<Arrival>> ways_in(drawing.junctions.size());
  for (const Tunnel &each : drawing.tunnels) {
    if (is_closed[each.id]) continue;
    auto [forward, back] = std::pair(each.forward_seconds, each.back_seconds);
    if (forward.is_some) ways_in[each.to].push_back({forward.value, each.from});
    if (back.is_some) ways_in[each.from].push_back({back.value, each.to});
  }

  std::priority_queue<Arrival, std::vector<Arrival>, std::greater<>> queue;
  for (const Junction &each : drawing.junctions) {
    if (each.refuge_capacity.is_some) queue.push({0, each.id});
  }

  std::vector<std::int64_t> times(drawing.junctions.size(), -1);
  while (!queue.empty()) {
    auto [seconds, at] = queue.top();
    queue.pop();
    if (times[at] >= 0) continue;
    times[at] = seconds;
    for (auto [more, from] : ways_in[at]) queue.push({seconds + more, from});
  }
  return times;
}

template <class Call>
static double milliseconds(Call call) {
  auto start = std::chrono::steady_clock::now();
  call();
  return std::chrono::duration<double, std::milli>(std::chrono::steady_clock::now() - start).count();
}

static void expect_fresh_times(const Plan &plan, const Drawing &drawing) {
  auto times = fresh_times(drawing);
  auto posts = plan.signposts();
  EXPECT(posts.size() == times.size());
  for (const Signpost &post : posts) {
    EXPECT((post.seconds.is_some ? post.seconds.value : -1) == times[post.junction]);
  }
}

// Expects that closing a choke point's tunnel cuts off as much as the review said it would.
static double try_a_choke_point(const Plan &plan, const Review &review) {
  EXPECT(!review.choke_points.empty());
  ChokePoint point = review.choke_points.front();
  EXPECT(point.blockage.kind == refuge_Blockage_tunnel);
  return milliseconds([&] {
    Review after = plan.trial({.close = {the_tunnel(point.blockage.tunnel)}}).review;
    EXPECT(after.cut_off.size() == review.cut_off.size() + point.junctions);
    EXPECT(after.stranded_people == review.stranded_people + point.people);
  });
}

// The quickest of several tries, which a busy machine hardly changes.
template <class Call>
static double best_milliseconds(Call call) {
  double best = milliseconds(call);
  for (int round = 0; round < 10; round++) best = std::min(best, milliseconds(call));
  return best;
}

// Expects that a typical edit does no work in proportion to the mine's size. With 100,000
// junctions it's about 100 times within this limit, and a visit or a copy of each would be over it.
static void expect_local_edits(const Drawing &drawing) {
  Plan plan;
  plan.apply(drawing);
  std::vector<double> edits;
  for (int round = 0; round < 51; round++) {
    Closure closure = the_tunnel(rng() % drawing.tunnels.size());
    edits.push_back(best_milliseconds([&] {
      plan.apply({.close = {closure}});
      plan.apply({.reopen = {closure}});
    }));
  }

  std::ranges::sort(edits);
  double typical = edits[edits.size() / 2] / 2;
  double fresh = best_milliseconds([&] { EXPECT(!fresh_times(drawing).empty()); });
  std::printf("a typical edit takes %.4f ms, and a fresh calculation %.0f ms\n", typical, fresh);
  EXPECT(typical < fresh / 1000);
}

// Expects that an edit takes little longer when one of its lists says the same thing `times` times.
template <class Item>
static void expect_cheap_repeats(const Plan &plan, Change change, std::vector<Item> Change::*list,
                                 int times) {
  double once = best_milliseconds([&] { plan.trial(change); });
  Item first = (change.*list).at(0);
  (change.*list).insert((change.*list).end(), times, first);
  EXPECT(best_milliseconds([&] { plan.trial(change); }) < once * 10);
}

// Tries each list that may have repeats, at the junction where one could cost the most. A tool that
// removes a district may well list both ends of each of its tunnels.
static void expect_cheap_repeats(const Drawing &hub) {
  Plan plan;
  plan.apply(hub);
  plan.apply({.junctions = {junction(1, {.refuge_capacity = 20})}});
  int times = hub.tunnels.size();
  for (Closure closure : {the_tunnel(0), the_refuge(1)}) {
    expect_cheap_repeats(plan, {.close = {closure}}, &Change::close, times);
    expect_cheap_repeats(plan, {.reopen = {closure}}, &Change::reopen, times);
  }

  Change removal{.removed_junctions = {1}};
  for (const Tunnel &each : hub.tunnels) removal.removed_tunnels.push_back(each.id);
  expect_cheap_repeats(plan, removal, &Change::removed_tunnels, times);
  expect_cheap_repeats(plan, removal, &Change::removed_junctions, times);
}

static void exercise(const char *name, Drawing drawing) {
  Plan plan;
  double load = milliseconds([&] { plan.apply(drawing); });
  expect_fresh_times(plan, drawing);

  // Each round closes a tunnel, retimes another, and reopens the first.
  const int rounds = 5;
  double edits = 0;
  for (int round = 0; round < rounds; round++) {
    TunnelId closed = rng() % drawing.tunnels.size();
    Tunnel &retimed = drawing.tunnels[rng() % drawing.tunnels.size()];
    retimed.forward_seconds.value = 1 + rng() % 200;
    drawing.close = {the_tunnel(closed)};
    edits += milliseconds([&] { plan.apply({.close = {the_tunnel(closed)}}); });
    edits += milliseconds([&] { plan.apply({.tunnels = {retimed}}); });
    expect_fresh_times(plan, drawing);
    drawing.close.clear();
    edits += milliseconds([&] { plan.apply({.reopen = {the_tunnel(closed)}}); });
  }
  expect_fresh_times(plan, drawing);

  std::optional<Review> review;
  double reviewing = milliseconds([&] { review = plan.review(); });
  double trial = try_a_choke_point(plan, *review);
  Signpost last = plan.signposts().back();
  EXPECT(plan.walk(last.junction)->seconds == last.seconds.value);
  std::printf("%-8s load %6.0f ms, edit %8.3f ms, review %5.0f ms, trial %6.0f ms\n", name, load,
              edits / (rounds * 3), reviewing, trial);
}

// Halves a tunnel in the drawing, and returns how long the plan takes to do the same.
static double split_in_half(Plan &plan, Drawing &drawing, TunnelId id) {
  JunctionId middle = drawing.junctions.size();
  TunnelId rest = drawing.tunnels.size();
  Tunnel whole = drawing.tunnels[id];
  auto [forward, back] = std::pair(whole.forward_seconds.value, whole.back_seconds.value);
  drawing.add(middle, false, false);
  drawing.tunnels[id] = tunnel(id, whole.from, middle, forward / 2, back / 2);
  drawing.join(middle, whole.to, forward - forward / 2, back - back / 2);
  return milliseconds([&] { plan.split(id, middle, rest, 50); });
}

// Splits every hundredth tunnel. Expects that a typical split does no work in proportion to the
// mine's size, however many walks pass through its tunnel or however many tunnels meet at its ends.
static void check_splits(const char *name, Drawing drawing) {
  Plan plan;
  plan.apply(drawing);
  std::vector<double> splits;
  for (TunnelId id = 0, count = drawing.tunnels.size(); id < count; id += 100) {
    splits.push_back(split_in_half(plan, drawing, id));
  }
  expect_fresh_times(plan, drawing);

  std::ranges::sort(splits);
  double typical = splits[splits.size() / 2];
  double fresh = best_milliseconds([&] { EXPECT(!fresh_times(drawing).empty()); });
  std::printf("%-8s a typical split takes %.4f ms, the slowest %.3f ms, and a fresh calculation "
              "%.0f ms\n", name, typical, splits.back(), fresh);
  EXPECT(drawing.junctions.size() < 100'000 || typical < fresh / 100);
}

// Expects that a crew's time after turning back is what a fresh calculation gives, and that its
// briefing agrees with the review.
static void expect_true_risk(const Plan &plan, Drawing drawing, const AtRisk &area) {
  auto open = fresh_times(drawing);
  for (const Tunnel &each : drawing.tunnels) {
    Blockage at = area.blockage;
    bool is_shut = at.kind == refuge_Blockage_tunnel
                       ? each.id == at.tunnel
                       : each.from == at.junction || each.to == at.junction;
    if (is_shut) drawing.close.push_back(the_tunnel(each.id));
  }
  auto blocked = fresh_times(drawing);
  auto briefing = plan.worst_blockage(area.work_area);
  EXPECT(blocked[area.work_area] >= 0 && briefing->turning_point == area.turning_point);
  EXPECT(area.total_seconds.is_some == (blocked[area.turning_point] >= 0));
  EXPECT(area.total_seconds.is_some == briefing->escape.has_value());
  if (!briefing->escape) return;

  auto total = open[area.work_area] - open[area.turning_point] + blocked[area.turning_point];
  EXPECT(area.total_seconds.value == total && briefing->escape->total_seconds == total);
}

// Gives each crew just the air for its signed walk, so that each has to be checked and any delay
// puts it at risk. Expects that the review takes at most 30 times as long as with no limits.
// It's about 3 times, and would be hundreds if each blockage had a search of the mine.
static void check_air(const char *name, Drawing drawing) {
  Plan plan;
  plan.apply(drawing);
  double unlimited = milliseconds([&] { plan.review(); });

  auto times = fresh_times(drawing);
  Change limits{.air_limit = 600};
  for (const Junction &each : drawing.junctions) {
    if (!each.crew.is_some || times[each.id] < 1) continue;
    Contents contents{.crew = each.crew.value, .air_limit = times[each.id]};
    limits.junctions.push_back(junction(each.id, contents));
  }
  EXPECT(drawing.junctions.size() < 100'000 || limits.junctions.size() >= 8'000);
  EXPECT(plan.apply(limits).empty());

  std::optional<Review> review;
  double limited = milliseconds([&] { review = plan.review(); });
  std::printf("%-24s review %4.0f ms, with limits %5.0f ms, %zu of %zu crews at risk\n", name,
              unlimited, limited, review->at_risk.size(), limits.junctions.size());
  EXPECT(limited < unlimited * 30 && review->people_out_of_range == 0);
  EXPECT(!review->at_risk.empty());
  for (int round = 0; round < 3; round++) {
    expect_true_risk(plan, drawing, review->at_risk[rng() % review->at_risk.size()]);
  }
}

int main(int argc, char **argv) {
  int size = argc > 1 ? std::atoi(argv[1]) : 100'000;
  EXPECT(size >= 1000);

  // A grid of rooms and pillars, 300 wide, with one dead end.
  Drawing grid = draw(size, 997, [&](int id) {
    if (id == size - 1) return std::vector{id - 1};
    return std::vector{id % 300 == 0 ? -1 : id - 1, id - 300};
  });
  exercise("grid", grid);
  if (size >= 100'000) expect_local_edits(grid);

  // The deepest mine there can be, where any edit touches about half of the routes.
  Drawing decline = draw(size, size, [](int id) { return std::vector{id - 1}; });
  exercise("decline", decline);

  // Every tunnel meets at junction 1.
  auto to_hub = [](int id) { return std::vector{id == 1 ? 0 : 1}; };
  exercise("hub", draw(size, size, to_hub));
  expect_cheap_repeats(draw(10'000, 10'000, to_hub));

  check_air("grid", grid);
  check_air("a few large levels", draw_levels(size, 20, {}));
  check_air("many small levels", draw_levels(size, size / 10, {}));
  int levels = size / 100;
  check_air("ladders only go up", draw_levels(size, levels, {.down_seconds = std::nullopt}));

  // Each way round goes down to the last level, and then up the whole ladderway.
  check_air("ladder from the bottom", draw_levels(size, size / 10, {.level_spacing = size}));

  // A blockage of the decline cuts off all of the levels below, which are still linked together.
  check_air("ladders only go down", draw_levels(size, levels, {.up_seconds = std::nullopt}));

  check_splits("grid", grid);
  check_splits("decline", decline);
  check_splits("hub", draw(size, size, to_hub));
}
