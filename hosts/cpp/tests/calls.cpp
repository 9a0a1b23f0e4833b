// Tests that each call and each kind of result gets across to C++. The rules are tested in Stet.
#include <thread>

#include "allocator.hpp"
#include "expect.hpp"
#include "planner.hpp"

using namespace refuge;
using Ids = std::vector<std::int64_t>;

// Refuges at 1 and 4, a work area between them at 3, and another down a dead end at 5.
static void load(Plan &plan) {
  plan.apply({.junctions = {junction(1, {.refuge_capacity = 10}), junction(2),
                            junction(3, {.crew = 6}), junction(4, {.refuge_capacity = 8}),
                            junction(5, {.crew = 3})},
              .tunnels = {tunnel(12, 1, 2, 90, 60), tunnel(23, 2, 3, 90, 60),
                          tunnel(34, 3, 4, 150, std::nullopt), tunnel(35, 3, 5, 30, 40)}});
}

static bool follows(Sign sign, TunnelId tunnel) {
  return sign.kind == refuge_Sign_follow && sign.follow == tunnel;
}

template <class Call>
static std::string refusal(Call call) {
  try {
    call();
  } catch (const Refused &refused) {
    return refused.what();
  }
  return "it wasn't refused";
}

static void an_empty_mine_has_no_signs() {
  Plan plan;
  EXPECT(plan.apply({}).empty() && plan.signposts().empty());
}

static void signs_point_to_the_nearest_refuge() {
  Plan plan;
  load(plan);
  auto posts = plan.signposts();
  EXPECT(posts.size() == 5 && posts[0].sign.kind == refuge_Sign_at_refuge);
  EXPECT(posts[4].junction == 5 && follows(posts[4].sign, 35) && posts[4].seconds.value == 160);
}

static void edits_list_the_signs_to_change() {
  Plan plan;
  load(plan);
  auto changes = plan.apply({.close = {the_refuge(4), the_tunnel(35)}});
  EXPECT(changes.size() == 2 && changes[1].junction == 5 && follows(changes[1].before.value, 35));
  EXPECT(changes[0].junction == 4 && changes[0].after.value.kind == refuge_Sign_cut_off);
  EXPECT(!plan.signpost(5).seconds.is_some);

  changes = plan.apply({.removed_junctions = {5}, .removed_tunnels = {35}, .reopen = {the_refuge(4)}});
  EXPECT(changes.size() == 2 && changes[0].after.value.kind == refuge_Sign_at_refuge);
  EXPECT(changes[1].before.is_some && !changes[1].after.is_some);
}

static void a_refused_edit_says_why_and_changes_nothing() {
  Plan plan;
  load(plan);
  EXPECT(refusal([&] { plan.apply({.close = {the_tunnel(12), the_tunnel(99)}}); }) ==
         "there's no tunnel 99");
  EXPECT(refusal([&] { plan.apply({.tunnels = {tunnel(12, 1, 2, 5, -5)}}); }) ==
         "tunnel 12's walking times must be from 1 to 2147483647 seconds");
  EXPECT(refusal([&] { plan.signpost(INT64_MIN); }) == "there's no junction -9223372036854775808");
  EXPECT(plan.signpost(2).seconds.value == 60);
}

static void a_review_has_overfilled_refuges_and_stranded_crews() {
  Plan plan;
  load(plan);
  plan.apply({.close = {the_refuge(1)}});
  auto walk = plan.walk(5);
  EXPECT(walk && walk->tunnels == Ids{35, 34} && walk->refuge == 4 && walk->seconds == 190);
  auto overfilled = plan.review().overfilled;
  EXPECT(overfilled.size() == 1 && overfilled[0].refuge == 4 && overfilled[0].capacity == 8);
  EXPECT(overfilled[0].people == 9 && overfilled[0].work_areas == Ids{3, 5});

  plan.apply({.close = {the_tunnel(35)}});
  Review review = plan.review();
  EXPECT(!plan.walk(5) && review.cut_off == Ids{5} && review.stranded_people == 3);
}

static void a_review_shows_where_one_blockage_would_trap_a_crew() {
  Plan plan;
  load(plan);
  Review review = plan.review();
  EXPECT(review.single_exits.size() == 1 && review.choke_points.size() == 2);
  SingleExit area = review.single_exits[0];
  EXPECT(area.work_area == 5 && area.crew == 3);
  EXPECT(area.nearest.kind == refuge_Blockage_tunnel && area.nearest.tunnel == 35);
  ChokePoint crossing = review.choke_points[1];
  EXPECT(crossing.blockage.kind == refuge_Blockage_junction && crossing.blockage.junction == 3);
  EXPECT(crossing.junctions == 1 && crossing.people == 3);
}

static void threads_can_make_trials_of_one_plan_at_once() {
  Plan plan;
  load(plan);
  auto try_closing = [&](TunnelId closed, std::int64_t stranded, std::size_t sign_changes) {
    for (int round = 0; round < 2000; round++) {
      Trial trial = plan.trial({.close = {the_tunnel(closed)}});
      EXPECT(trial.review.stranded_people == stranded && trial.sign_changes.size() == sign_changes);
      EXPECT(trial.signposts.size() == 5 && plan.signpost(5).seconds.value == 160);
    }
  };
  std::jthread first(try_closing, 12, 0, 2);
  std::jthread second(try_closing, 34, 0, 0);
  std::jthread third(try_closing, 35, 3, 1);
  EXPECT(refusal([&] { plan.trial({.close = {the_refuge(2)}}); }) == "junction 2 has no refuge");
}

static void installed_signs_are_kept_where_they_tie() {
  Plan plan;
  load(plan);
  plan.apply({.tunnels = {tunnel(34, 3, 4, 120, 100)}});
  Sign east{.kind = refuge_Sign_follow, .follow = 34};
  auto changes = plan.adopt_signs({{.junction = 3, .sign = east}, {.junction = 5, .sign = east}});
  EXPECT(changes.size() == 1 && changes[0].junction == 5 && follows(changes[0].after.value, 35));
  EXPECT(follows(plan.signpost(3).sign, 34));
}

static void a_damaged_sign_is_refused() {
  Plan plan;
  load(plan);
  EXPECT(refusal([&] { plan.adopt_signs({{.junction = 3, .sign = {.kind = 3, .follow = 23}}}); }) ==
         "junction 3's sign is of no known kind");
}

// A kind is the only part of an argument that C++ can give a value which Stet has no room for.
static void only_unknown_kinds_are_refused_and_nothing_changes() {
  for (int number = 0; number <= UINT8_MAX; number++) {
    auto kind = std::uint8_t(number);
    Plan plan;
    load(plan);
    plan.apply({.tunnels = {tunnel(1, 3, 4, 120, 120)}});

    // Id 1 is both a tunnel and a refuge. The first of each list would turn junction 3's sign.
    Closure closure{.kind = kind, .tunnel = 1};
    Change closing{.close = {the_tunnel(23), closure}};
    Change reopening{.close = {the_tunnel(23)}, .reopen = {closure}};
    std::vector<InstalledSign> signs{{3, {.kind = refuge_Sign_follow, .follow = 1}},
                                     {5, {.kind = kind, .follow = 35}}};

    std::string expected = kind <= refuge_Sign_follow ? "it wasn't refused"
                                                      : "junction 5's sign is of no known kind";
    EXPECT(refusal([&] { plan.adopt_signs(signs); }) == expected);
    expected = kind <= refuge_Closure_refuge ? "it wasn't refused"
                                             : "a closure is of neither a tunnel nor a refuge";
    for (const Change &change : {closing, reopening}) {
      EXPECT(refusal([&] { plan.trial(change); }) == expected);
      EXPECT(refusal([&] { plan.apply(change); }) == expected);
    }
    if (kind > refuge_Sign_follow) EXPECT(follows(plan.signpost(3).sign, 23));
  }
}

static void a_refused_air_limit_says_why() {
  Plan plan;
  load(plan);
  for (std::int64_t bad : {0LL, -1LL, 2'147'483'648LL}) {
    EXPECT(refusal([&] { plan.apply({.air_limit = bad}); }) ==
           "the plan's air limit must be from 1 to 2147483647 seconds");
    Change own{.junctions = {junction(3, {.crew = 6, .air_limit = bad})}};
    EXPECT(refusal([&] { plan.trial(own); }) ==
           "junction 3's air limit must be from 1 to 2147483647 seconds");
  }
  EXPECT(refusal([&] { plan.apply({.junctions = {junction(2, {.air_limit = 900})}}); }) ==
         "junction 2 has an air limit but no crew");
  EXPECT(plan.apply({.air_limit = refuge_max_seconds}).empty());
  EXPECT(plan.apply({.air_limit = no_air_limit}).empty());
}

static void a_review_has_the_walks_that_are_over_their_limits() {
  Plan plan;
  load(plan);
  plan.apply({.air_limit = 119});
  plan.apply({.junctions = {junction(5, {.crew = 3, .air_limit = 160})}});
  Review review = plan.review();
  EXPECT(review.out_of_range.size() == 1 && review.people_out_of_range == 6);
  OutOfRange place = review.out_of_range[0];
  EXPECT(place.junction == 3 && place.seconds == 120 && place.limit == 119);
  EXPECT(review.at_risk.size() == 1 && review.people_at_risk == 3);
  AtRisk area = review.at_risk[0];
  EXPECT(area.work_area == 5 && area.crew == 3 && area.limit == 160 && area.turning_point == 2);
  EXPECT(area.blockage.kind == refuge_Blockage_tunnel && area.blockage.tunnel == 12);
  EXPECT(area.total_seconds.is_some && area.total_seconds.value == 340);
  EXPECT(plan.trial({.air_limit = no_air_limit}).review.out_of_range.empty());
}

static void a_briefing_has_a_way_out_unless_people_are_caught() {
  Plan plan;
  load(plan);
  auto worst = plan.worst_blockage(5);
  EXPECT(worst && worst->blockage.kind == refuge_Blockage_tunnel && worst->blockage.tunnel == 12);
  EXPECT(worst->turning_point == 2 && worst->escape && worst->escape->tunnels == Ids{23, 34});
  EXPECT(worst->escape->refuge == 4 && worst->escape->total_seconds == 340);
  EXPECT(!plan.worst_blockage(1));
  EXPECT(refusal([&] { plan.worst_blockage(99); }) == "there's no junction 99");

  plan.apply({.tunnels = {tunnel(23, 2, 3, std::nullopt, 60)}});
  worst = plan.worst_blockage(5);
  EXPECT(worst && worst->blockage.tunnel == 12 && worst->turning_point == 2 && !worst->escape);
}

static void a_split_lists_the_signs_to_change() {
  Plan plan;
  load(plan);
  auto changes = plan.split(23, 7, 70, 40);
  EXPECT(changes.size() == 2 && changes[0].junction == 3 && changes[1].junction == 7);
  EXPECT(follows(changes[0].before.value, 23) && follows(changes[0].after.value, 70));
  EXPECT(!changes[1].before.is_some && follows(changes[1].after.value, 23));
  EXPECT(plan.signpost(7).seconds.value == 84 && plan.walk(5)->tunnels == Ids{35, 70, 23, 12});
}

static void a_refused_split_says_why() {
  Plan plan;
  load(plan);
  EXPECT(refusal([&] { plan.split(99, 7, 70, 40); }) == "there's no tunnel 99");
  EXPECT(refusal([&] { plan.split(23, 4, 70, 40); }) == "there's already a junction 4");
  EXPECT(refusal([&] { plan.split(23, 7, 35, 40); }) == "there's already a tunnel 35");
  for (std::int64_t bad : {0LL, 100LL, -1LL, (1LL << 32) + 40}) {
    EXPECT(refusal([&] { plan.split(23, 7, 70, bad); }) ==
           "a split's percentage must be from 1 to 99");
  }
  EXPECT(refusal([&] { plan.split(35, 7, 70, 3); }) ==
         "the split would give part of tunnel 35 a time of 0 seconds");
  EXPECT(plan.signposts().size() == 5);
}

// A tool may well keep ids and signs in vectors of its own.
static void lists_of_whole_numbers_are_still_vectors() {
  Plan plan;
  load(plan);
  std::vector<refuge_InstalledSign> signs{{5, plan.signpost(5).sign}};
  EXPECT(plan.adopt_signs(signs).empty() && plan.adopt_signs({}).empty());

  Change change{.removed_junctions = Ids{5}, .removed_tunnels = {}};
  Ids &tunnels = change.removed_tunnels;
  tunnels.push_back(35);
  EXPECT(change.removed_tunnels == Ids{35} && plan.apply(change).size() == 1);

  // This is what a named class in place of the specialization in numbers.hpp would break.
  auto size_of = [&]<class Item>(std::vector<Item> Change::*list) { return (change.*list).size(); };
  EXPECT(size_of(&Change::removed_tunnels) == 1 && size_of(&Change::close) == 0);
}

static void a_chamber_can_hold_nobody() {
  Plan plan;
  plan.apply({.junctions = {junction(3, {.refuge_capacity = 0}), junction(4, {.crew = 4})},
              .tunnels = {tunnel(34, 3, 4, 50, 50)}});
  EXPECT(plan.walk(4)->refuge == 3 && plan.walk(4)->seconds == 50);
}

// This comes last, so that it covers every call that the other tests made.
static void all_memory_is_given_back() {
  EXPECT(blocks_held == 0);
  Plan plan;
  load(plan);
  EXPECT(blocks_held > 0);
}

int main() {
  refuge_use_allocator(&counting_allocator);
  an_empty_mine_has_no_signs();
  signs_point_to_the_nearest_refuge();
  edits_list_the_signs_to_change();
  a_refused_edit_says_why_and_changes_nothing();
  a_review_has_overfilled_refuges_and_stranded_crews();
  a_review_shows_where_one_blockage_would_trap_a_crew();
  threads_can_make_trials_of_one_plan_at_once();
  installed_signs_are_kept_where_they_tie();
  a_damaged_sign_is_refused();
  only_unknown_kinds_are_refused_and_nothing_changes();
  a_refused_air_limit_says_why();
  a_review_has_the_walks_that_are_over_their_limits();
  a_briefing_has_a_way_out_unless_people_are_caught();
  a_split_lists_the_signs_to_change();
  a_refused_split_says_why();
  lists_of_whole_numbers_are_still_vectors();
  a_chamber_can_hold_nobody();
  all_memory_is_given_back();
}
