// What a tool or its plug-in can do with a plan. Each of the two compiles its own copy of this.
#pragma once

#include "expect.hpp"
#include "planner.hpp"

using namespace refuge;

// A refuge and a drive of eight junctions.
static inline void draw(Plan &plan) {
  plan.apply({.junctions = {junction(0, {.refuge_capacity = 20})}});
  for (int id = 1; id <= 8; id++) {
    plan.apply({.junctions = {junction(id)}, .tunnels = {tunnel(id, id, id - 1, 30, 30)}});
  }
}

static inline void expect_drawn(const Plan &plan) {
  EXPECT(plan.signposts().size() == 9);
  for (Signpost post : plan.signposts()) EXPECT(post.sign.kind != refuge_Sign_cut_off);
  EXPECT(plan.signpost(0).sign.kind == refuge_Sign_at_refuge);
  EXPECT(plan.signpost(8).seconds.value == 240);
  EXPECT(plan.review().cut_off.empty());
}

struct Side {
  Plan *(*make)();
  void (*draw)(Plan &);
  void (*expect_drawn)(const Plan &);
  void (*destroy)(Plan *);
};

static inline Side this_side() {
  return {.make = [] { return new Plan; },
          .draw = draw,
          .expect_drawn = expect_drawn,
          .destroy = [](Plan *plan) { delete plan; }};
}

extern "C" [[gnu::visibility("default")]] const Side plugin_side;
