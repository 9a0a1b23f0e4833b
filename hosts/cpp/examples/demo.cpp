// A small planning session: loads a mine, extends it, tries a closure, checks the crews' air, and
// starts a new drive part-way along a tunnel.
#include <iostream>
#include <map>

#include "planner.hpp"

using namespace refuge;

// The tool keeps the names. The library only sees ids.
static const std::map<JunctionId, std::string> places = {
    {1, "North refuge"}, {2, "Workshop"},  {3, "Level 5 junction"},
    {4, "South refuge"}, {5, "Ore drive"}, {6, "Stope 12"},
    {7, "East turn-off"}, {8, "East heading"}};
static const std::map<TunnelId, std::string> tunnels = {
    {10, "upper decline"}, {11, "lower decline"}, {12, "south access"},
    {13, "crosscut"},      {14, "stope access"},  {15, "escape ladderway"},
    {16, "inner crosscut"}, {17, "east drive"}};

static std::string describe(Sign sign) {
  if (sign.kind == refuge_Sign_follow) return "take the " + tunnels.at(sign.follow);
  return sign.kind == refuge_Sign_at_refuge ? "refuge here" : "CUT OFF";
}

static std::string describe(refuge_SignOrNone sign) {
  return sign.is_some ? describe(sign.value) : "no sign";
}

static std::string describe(Blockage blockage) {
  return blockage.kind == refuge_Blockage_tunnel ? tunnels.at(blockage.tunnel)
                                                 : places.at(blockage.junction);
}

static void print(const std::vector<Signpost> &signposts) {
  for (const Signpost &post : signposts) {
    std::cout << "  " << places.at(post.junction) << ": " << describe(post.sign);
    if (post.sign.kind == refuge_Sign_follow) std::cout << ", " << post.seconds.value << " s";
    std::cout << "\n";
  }
}

static void print(const std::vector<SignChange> &changes) {
  for (const SignChange &change : changes) {
    std::cout << "  Change the sign at " << places.at(change.junction) << ": "
              << describe(change.before) << " -> " << describe(change.after) << "\n";
  }
}

static void print(const Review &review) {
  for (JunctionId id : review.cut_off) std::cout << "  ! " << places.at(id) << " is cut off\n";
  for (const Overfill &load : review.overfilled) {
    std::cout << "  ! " << places.at(load.refuge) << " holds " << load.capacity << ", but "
              << load.people << " would walk there\n";
  }
  for (const SingleExit &area : review.single_exits) {
    std::cout << "  ! " << places.at(area.work_area) << " has one way out for its crew of "
              << area.crew << ", by the " << describe(area.nearest) << "\n";
  }
  for (const ChokePoint &point : review.choke_points) {
    if (point.people == 0) continue;
    std::cout << "  ! A blockage at the " << describe(point.blockage) << " would trap "
              << point.people << " people\n";
  }
  for (const OutOfRange &place : review.out_of_range) {
    std::cout << "  ! " << places.at(place.junction) << " is " << place.seconds
              << " s from refuge, with air for " << place.limit << " s\n";
  }
  if (review.people_out_of_range > 0) {
    std::cout << "  ! " << review.people_out_of_range << " people are out of range\n";
  }
  for (const AtRisk &area : review.at_risk) {
    std::cout << "  ! " << places.at(area.work_area) << " has air for " << area.limit
              << " s, but a blockage at the " << describe(area.blockage);
    if (area.total_seconds.is_some) {
      std::cout << " would make its walk " << area.total_seconds.value << " s\n";
    } else {
      std::cout << " would catch its crew at the " << places.at(area.turning_point) << "\n";
    }
  }
  if (review.people_at_risk > 0) {
    std::cout << "  ! " << review.people_at_risk << " people are at risk\n";
  }
}

static void print(const std::optional<Briefing> &briefing) {
  if (!briefing) {
    std::cout << "  ! No briefing, which isn't an all-clear: "
                 "the crew may be cut off or have one way out\n";
    return;
  }
  std::cout << "  If the " << describe(briefing->blockage) << " is blocked, turn at the "
            << places.at(briefing->turning_point) << "\n";
  if (!briefing->escape) {
    std::cout << "  ! There's no way out from there\n";
    return;
  }
  const Escape &escape = *briefing->escape;
  for (TunnelId id : escape.tunnels) std::cout << "  Take the " << tunnels.at(id) << "\n";
  std::cout << "  Reach " << places.at(escape.refuge) << " after " << escape.total_seconds
            << " s in all\n";
}

int main() {
  Plan plan;
  plan.apply({.junctions = {junction(1, {.refuge_capacity = 12}), junction(2, {.crew = 4}),
                            junction(3), junction(4, {.refuge_capacity = 8}), junction(5),
                            junction(6, {.crew = 6})},
              .tunnels = {tunnel(10, 1, 2, 90, 140), tunnel(11, 2, 3, 120, 190),
                          tunnel(12, 3, 4, 200, 200), tunnel(13, 3, 5, 60, 60),
                          tunnel(14, 5, 6, 80, 70)}});
  std::cout << "The mine as drawn\n";
  print(plan.signposts());
  print(plan.review());

  std::cout << "If the upper decline were closed\n";
  Trial trial = plan.trial({.close = {the_tunnel(10)}});
  print(trial.sign_changes);
  print(trial.review);

  std::cout << "With a ladderway from Stope 12 up to the workshop\n";
  print(plan.apply({.tunnels = {tunnel(15, 6, 2, 150, std::nullopt)}}));
  print(plan.review());

  std::cout << "With self-rescuers that last 400 s\n";
  plan.apply({.air_limit = 400});
  print(plan.review());

  std::cout << "A briefing for Stope 12\n";
  print(plan.worst_blockage(6));

  std::cout << "If they only lasted 250 s\n";
  print(plan.trial({.air_limit = 250}).review);

  std::cout << "With sets that last 600 s at Stope 12\n";
  plan.apply({.junctions = {junction(6, {.crew = 6, .air_limit = 600})}});
  print(plan.review());

  std::cout << "With a turn-off 40% of the way along the crosscut\n";
  print(plan.split(13, 7, 16, 40));

  std::cout << "With a new drive from there\n";
  print(plan.apply({.junctions = {junction(8, {.crew = 2})},
                    .tunnels = {tunnel(17, 7, 8, 30, 30)}}));
  print(plan.signposts());

  std::cout << "A briefing for East heading, with the east drive closed\n";
  plan.apply({.close = {the_tunnel(17)}});
  print(plan.worst_blockage(8));
}
