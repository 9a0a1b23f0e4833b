// Tests the time and memory of reviews and briefings in very deep mines, where ways round are long.
#include <sys/resource.h>

#include <algorithm>
#include <ctime>
#include <random>

#include "drawing.hpp"
#include "expect.hpp"

constexpr double usual_seconds = 8, slow_shape_seconds = 600;

// Expects that a call ends in time, and that the process hasn't yet held 500 MB. It counts the
// processor's time, since other tests run alongside.
template <class Call>
static auto within_bounds(const std::string &name, Call call,
                          double seconds_allowed = usual_seconds) {
  std::clock_t start = std::clock();
  auto result = call();
  double seconds = double(std::clock() - start) / CLOCKS_PER_SEC;
  rusage usage;
  EXPECT(getrusage(RUSAGE_SELF, &usage) == 0);
  long megabytes = usage.ru_maxrss / 1000;
  std::printf("%-45s %6.2f s, %4ld MB so far\n", name.c_str(), seconds, megabytes);
  EXPECT(seconds < seconds_allowed && megabytes < 500);
  return result;
}

// A decline and a ladderway. Each level's drive ends at a door that only opens into the ladderway.
static Drawing escape_doors(int levels, int refuge_spacing) {
  Drawing mine;
  for (int level = 1; level <= levels; level++) {
    int decline = level * 12, face = decline + 2, landing = decline + 11;
    for (int id = decline; id <= landing; id++) {
      mine.add(id, id == decline && level % refuge_spacing == 0, id == face);
    }
    mine.join(decline, decline - 12, 180, 150);
    mine.join(decline + 1, decline, 30, 30);
    mine.join(face, decline + 1, 30, 30);
    mine.join(face, landing, 30, std::nullopt);
    for (int id = landing; id > face + 1; id--) mine.join(id, id - 1, 30, 25);
    mine.join(face + 1, level == 1 ? 0 : decline - 1, 30, 25);
  }
  mine.air_limit = 3600;
  return mine;
}

static Review review_of(const std::string &name, const Drawing &mine) {
  Plan plan;
  plan.apply(mine);
  return within_bounds(name + ", review", [&] { return plan.review(); });
}

static void escape_doors_are_reviewed() {
  EXPECT(review_of("100 escape doors", escape_doors(100, 5)).at_risk.size() == 87);

  Drawing mine = escape_doors(8000, 5);
  Review review = review_of("escape doors", mine);
  EXPECT(review.people_out_of_range == 0);
  EXPECT(review.at_risk.size() == 7987 && review.people_at_risk == 31'948);

  Plan plan;
  plan.apply(mine);
  auto worst = within_bounds("escape doors, briefing", [&] { return plan.worst_blockage(48'014); });
  EXPECT(mine.is_tunnel(worst->blockage, 48'013, 48'012) && worst->turning_point == 48'013);
  EXPECT(worst->escape->refuge == 0 && worst->escape->total_seconds == 1'080'360);

  review = review_of("escape doors, a refuge a level", escape_doors(8000, 1));
  EXPECT(review.at_risk.size() == 7987);
}

// A decline with a refuge at each end, whose ladders are quicker than walking up it.
static Drawing upward_ladders() {
  Drawing mine;
  for (int level = 1; level <= 10'000; level++) {
    int decline = level * 10, face = decline + 8, ladder = decline + 9;
    for (int id = decline; id <= ladder; id++) {
      mine.add(id, id == 100'000, id == face && level % 5 != 0);
    }
    mine.join(decline, decline - 10, 180, 150);
    mine.join(ladder, level == 1 ? 0 : decline - 1, 120, std::nullopt);
    mine.join(ladder, decline, 30, 30);
    for (int id = decline + 1; id <= face; id++) mine.join(id, id - 1, 30, 30);
  }
  return mine;
}

static void upward_ladders_are_briefed_and_reviewed() {
  Drawing mine = upward_ladders();
  Plan plan;
  plan.apply(mine);
  auto worst = within_bounds("ladders, briefing", [&] { return plan.worst_blockage(56'018); });
  EXPECT(mine.is_tunnel(worst->blockage, 100'000, 99'990) && worst->turning_point == 99'990);
  EXPECT(worst->escape->refuge == 0 && worst->escape->total_seconds == 1'859'850);

  plan.apply({.air_limit = 2'000'000});
  Review review = within_bounds("ladders, review", [&] { return plan.review(); });
  EXPECT(review.out_of_range.empty() && review.at_risk.empty());
}

// Draws a level at random, and repeats it to make 100,000 junctions. A decline and up to four other
// ways join it to the one above. Any tunnel but the decline may be one-way.
static Drawing random_levels(int seed) {
  std::mt19937 rng(seed);
  int width = 2 + rng() % 11, levels = 100'000 / width;

  // These ends are counted from the level's first junction.
  struct Way {
    int from, to;
    WholeOrNone forward, back;
  };
  std::vector<Way> ways;
  auto add_way = [&](int from, int to, int odds_of_one_way) {
    int longest = rng() % 2 ? 30 : 300;
    Way way{from, to, 1 + rng() % longest, 1 + rng() % longest};
    bool is_one_way = odds_of_one_way && rng() % odds_of_one_way == 0;
    if (is_one_way) (rng() % 2 ? way.forward : way.back).reset();
    ways.push_back(way);
  };
  add_way(0, -width, 0);
  for (int from = 1; from < width; from++) add_way(from, rng() % from, 4);
  for (int ladders = 1 + rng() % 2; ladders > 0; ladders--) {
    int from = 1 + rng() % (width - 1);
    add_way(from, from - width, 2);
  }
  for (int others = rng() % 3; others > 0; others--) {
    int from = rng() % width, to = rng() % (2 * width);
    add_way(from, to - width, 2);
  }

  Drawing mine;
  int refuge_spacing = std::vector{5, levels, levels, levels + 1, 100}[rng() % 5];
  for (int level = 1; level <= levels; level++) {
    int first = level * width;
    for (int id = first; id < first + width; id++) {
      mine.add(id, id == first && level % refuge_spacing == 0, rng() % 12 == 0);
    }
    for (const Way &way : ways) {
      int to = level == 1 && way.to < 0 ? 0 : first + way.to;
      mine.join(first + way.from, to, way.forward, way.back);
    }
  }
  return mine;
}

// Like upward_ladders, but with no drives, and any number of ladderways along each crosscut.
static Drawing ladderways(int count, int crosscut_seconds) {
  int width = count + 1, levels = 100'000 / width;
  Drawing mine;
  for (int level = 1; level <= levels; level++) {
    int decline = level * width;
    mine.add(decline, level == levels, false);
    mine.join(decline, decline - width, 180, 150);
    for (int id = decline + 1; id < decline + width; id++) {
      mine.add(id, false, id == decline + 1 && level % 6 == 0);
      mine.join(id, level == 1 ? 0 : id - width, 120, std::nullopt);
      mine.join(id, id - 1, crosscut_seconds, crosscut_seconds);
    }
  }
  return mine;
}

// Briefs a junction, by default the furthest from refuge, and reviews with every crew in range.
static void brief_and_review(const std::string &name, Drawing mine, double seconds_allowed,
                             WholeOrNone start = {}) {
  Plan plan;
  mine.air_limit = refuge_max_seconds;
  plan.apply(mine);
  auto seconds = [](Signpost post) { return post.seconds.is_some ? post.seconds.value : 0; };
  if (!start) start = std::ranges::max(plan.signposts(), {}, seconds).junction;
  within_bounds(name + ", briefing", [&] { return plan.worst_blockage(*start); }, seconds_allowed);
  within_bounds(name + ", review", [&] { return plan.review(); }, seconds_allowed);
}

// These are the shapes that README.md gives as slow. The bound on memory holds for them too.
static void measure_slow_shape(const std::string &name) {
  if (name == "crosscuts") {
    brief_and_review(name, ladderways(1, 6000), slow_shape_seconds, 56'000);
  } else if (name == "wide") {
    brief_and_review(name, ladderways(40, 30), slow_shape_seconds, 57'400);
  } else {
    EXPECT(name == "random");
    brief_and_review(name, random_levels(223), slow_shape_seconds);
  }
}

int main(int argc, char **argv) {
  if (argc > 1) {
    measure_slow_shape(argv[1]);
    return 0;
  }

  upward_ladders_are_briefed_and_reviewed();
  escape_doors_are_reviewed();
  for (int seed = 1; seed <= 20; seed++) {
    brief_and_review("random mine " + std::to_string(seed), random_levels(seed), usual_seconds);
  }
}
