// What a tool or its plug-in can do with a plan. Each of the two compiles its own copy of this.
#pragma once

#include "expect.hpp"
#include "planner.hpp"

using namespace refuge;

// A refuge and a drive of eight junctions.
static inline void draw(Plan &plan) {
  plan.apply({.junctions = {junction(0, {.refuge_capacity = 20})}});
  for (int id = 1; id <= 8; id++) {
    plan.apply({.junctions = {junction(id)}, .tunnels = {tunnel(id, id, id - 1, 30, 30)}});
  }
}

static inline void expect_drawn(const Plan &plan) {
  EXPECT(plan.signposts().size() == 9);
  for (Signpost post : plan.signposts()) EXPECT(post.sign.kind != refuge_Sign_cut_off);
  EXPECT(plan.signpost(0).sign.kind == refuge_Sign_at_refuge);
  EXPECT(plan.signpost(8).seconds.value == 240);
  EXPECT(plan.review().cut_off.empty());
}

// Adds a second refuge beyond the drive, by way of each call that edits a plan.
static inline void extend(Plan &plan) {
  Change change{.junctions = {junction(3, {.crew = 4}), junction(10, {.refuge_capacity = 20})},
                .tunnels = {tunnel(9, 8, 10, 60, 60)},
                .air_limit = 300};
  EXPECT(plan.apply(change).size() == 4);
  EXPECT(plan.split(9, 9, 10, 50).size() == 1);
  EXPECT(plan.adopt_signs({{5, {.kind = refuge_Sign_follow, .follow = 6}}}).empty());
}

// Makes each call that reads a plan.
static inline void expect_extended(const Plan &plan) {
  EXPECT(plan.signpost(9).seconds.value == 30 && plan.signposts().at(5).sign.follow == 6);
  EXPECT(plan.walk(5)->refuge == 10);
  EXPECT(plan.worst_blockage(3)->escape->total_seconds == 330);
  EXPECT(plan.review().people_at_risk == 4);
  EXPECT(plan.trial({.close = {the_tunnel(1), the_refuge(10)}}).review.stranded_people == 4);
  try {
    plan.signpost(11);
    EXPECT(false);
  } catch (const Refused &refused) {
    EXPECT(refused.what() == std::string("there's no junction 11"));
  }
}

struct Side {
  Plan *(*make)();
  void (*draw)(Plan &);
  void (*expect_drawn)(const Plan &);
  void (*extend)(Plan &);
  void (*expect_extended)(const Plan &);
  void (*destroy)(Plan *);
};

static inline Side this_side() {
  return {.make = [] { return new Plan; },
          .draw = draw,
          .expect_drawn = expect_drawn,
          .extend = extend,
          .expect_extended = expect_extended,
          .destroy = [](Plan *plan) { delete plan; }};
}

extern "C" [[gnu::visibility("default")]] const Side plugin_side;
