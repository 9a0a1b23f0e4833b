// A C++20 face for the generated refuge.h, which describes each type and call. This frees the
// library's memory for you, and throws Refused when a call is refused.
#pragma once

#include <cstdint>
#include <optional>
#include <span>
#include <stdexcept>
#include <string>
#include <vector>

#include "numbers.hpp"
#include "planner_detail.hpp"

namespace refuge {

using JunctionId = std::int64_t;
using TunnelId = std::int64_t;
using AtRisk = refuge_AtRisk;
using Blockage = refuge_Blockage;
using ChokePoint = refuge_ChokePoint;
using Closure = refuge_Closure;
using Junction = refuge_Junction;
using OutOfRange = refuge_OutOfRange;
using Sign = refuge_Sign;
using SignChange = refuge_SignChange;
using Signpost = refuge_Signpost;
using SingleExit = refuge_SingleExit;
using Tunnel = refuge_Tunnel;

// The plan is as it was before the call.
struct Refused : std::runtime_error {
  refuge_Problem problem;
  explicit Refused(refuge_Problem why) : std::runtime_error(detail::message(why)), problem(why) {}
};

struct Contents {
  WholeOrNone refuge_capacity{};
  WholeOrNone crew{};
  // In seconds. It's used for this crew in place of the plan's.
  WholeOrNone air_limit{};
};

inline Junction junction(WholeNumber id, Contents contents = {}) {
  return {.id = id,
          .refuge_capacity = detail::to_c(contents.refuge_capacity),
          .crew = detail::to_c(contents.crew),
          .air_limit = detail::to_c(contents.air_limit)};
}

// Pass std::nullopt for a direction that can't be walked.
inline Tunnel tunnel(WholeNumber id, WholeNumber from, WholeNumber to, WholeOrNone forward_seconds,
                     WholeOrNone back_seconds) {
  return {.id = id,
          .from = from,
          .to = to,
          .forward_seconds = detail::to_c(forward_seconds),
          .back_seconds = detail::to_c(back_seconds)};
}

inline Closure the_tunnel(WholeNumber id) { return {.kind = refuge_Closure_tunnel, .tunnel = id}; }
inline Closure the_refuge(WholeNumber id) { return {.kind = refuge_Closure_refuge, .refuge = id}; }

inline constexpr struct NoAirLimit {
} no_air_limit;

// Whole seconds set the plan's air limit, and no_air_limit clears it. By default it stays as it is.
// It doesn't take an optional, since an empty one could mean either of the last two.
class AirLimitChange {
 public:
  AirLimitChange() = default;
  AirLimitChange(NoAirLimit) { change_.kind = refuge_AirLimitChange_clear; }
  template <detail::Whole Number>
  AirLimitChange(Number seconds) {
    change_.kind = refuge_AirLimitChange_set;
    change_.set = seconds;
  }

  refuge_AirLimitChange view() const { return change_; }

 private:
  refuge_AirLimitChange change_{};
};

struct Change {
  std::vector<Junction> junctions{};
  std::vector<Tunnel> tunnels{};
  // These two hold plain std::int64_t, and check what they're given. numbers.hpp says how.
  std::vector<WholeNumber> removed_junctions{};
  std::vector<WholeNumber> removed_tunnels{};
  std::vector<Closure> close{};
  std::vector<Closure> reopen{};
  AirLimitChange air_limit{};

  // The result borrows these vectors. It throws Refused if a closure's kind is unknown.
  refuge_Change view() const {
    check_kinds(close);
    check_kinds(reopen);
    return {.junctions = {junctions.data(), junctions.size()},
            .tunnels = {tunnels.data(), tunnels.size()},
            .removed_junctions = {removed_junctions.data(), removed_junctions.size()},
            .removed_tunnels = {removed_tunnels.data(), removed_tunnels.size()},
            .close = {close.data(), close.size()},
            .reopen = {reopen.data(), reopen.size()},
            .air_limit = air_limit.view()};
  }

 private:
  static void check_kinds(const std::vector<Closure> &closures) {
    for (const Closure &closure : closures) {
      if (detail::has_known_kind(closure)) continue;
      refuge_Problem problem{};
      problem.kind = refuge_Problem_bad_closure;
      throw Refused(problem);
    }
  }
};

// A sign as it hangs in the mine, for `adopt_signs`. This is the shape to keep in a vector. Its
// junction's id is checked, but its `sign` is a plain C struct, such as a signpost has.
struct InstalledSign {
  WholeNumber junction;
  Sign sign;

  operator refuge_InstalledSign() const { return {junction, sign}; }
};

// The same, for signs that are written out in the call, where a tool has no need to name this type.
// It checks the tunnel's id too. InstalledSign can't, since callers read and assign its `sign` as
// a Sign.
struct WrittenSign {
  WholeNumber junction;
  struct {
    std::uint8_t kind;
    WholeNumber follow{};
  } sign;

  operator refuge_InstalledSign() const {
    return {junction, {.kind = sign.kind, .follow = sign.follow}};
  }
};

struct Walk {
  std::vector<TunnelId> tunnels;
  JunctionId refuge;
  std::int64_t seconds;
};

// The quickest walk from a turning point that avoids the blockage.
struct Escape {
  std::vector<TunnelId> tunnels;
  JunctionId refuge;
  // The whole time, which includes the walk to the turning point.
  std::int64_t total_seconds;
};

struct Briefing {
  Blockage blockage;
  JunctionId turning_point;
  // There's none if people are caught.
  std::optional<Escape> escape;
};

struct Overfill {
  JunctionId refuge;
  std::int64_t capacity;
  std::int64_t people;
  std::vector<JunctionId> work_areas;
};

struct Review {
  std::vector<JunctionId> cut_off;
  std::int64_t stranded_people;
  std::vector<Overfill> overfilled;
  std::vector<SingleExit> single_exits;
  std::vector<ChokePoint> choke_points;
  std::vector<OutOfRange> out_of_range;
  std::int64_t people_out_of_range;
  std::vector<AtRisk> at_risk;
  std::int64_t people_at_risk;

  explicit Review(const refuge_Review &review)
      : cut_off(detail::to_vector(review.cut_off)),
        stranded_people(review.stranded_people),
        single_exits(detail::to_vector(review.single_exits)),
        choke_points(detail::to_vector(review.choke_points)),
        out_of_range(detail::to_vector(review.out_of_range)),
        people_out_of_range(review.people_out_of_range),
        at_risk(detail::to_vector(review.at_risk)),
        people_at_risk(review.people_at_risk) {
    for (const auto &load : std::span(review.overfilled.data, review.overfilled.size)) {
      overfilled.push_back(
          {load.refuge, load.capacity, load.people, detail::to_vector(load.work_areas)});
    }
  }
};

struct Trial {
  std::vector<SignChange> sign_changes;
  std::vector<Signpost> signposts;
  Review review;
};

// Several threads may call the const methods at once, but only while none is in another method.
class Plan {
 public:
  Plan() { library_->make(&plan_); }
  Plan(const Plan &) = delete;
  Plan &operator=(const Plan &) = delete;
  ~Plan() { library_->drop(&plan_); }

  std::vector<SignChange> apply(const Change &change) {
    refuge_Change view = change.view();
    auto result = library_->apply(&plan_, &view);
    if (result.kind == refuge_SignChangeListOrProblem_failed) throw Refused(result.failed);
    return detail::take_list(result.ok, library_->drop_sign_changes);
  }

  // Puts a new junction a whole `percent` of the way along a tunnel, from its `from` end. The part
  // beyond that junction becomes the new tunnel.
  std::vector<SignChange> split(WholeNumber tunnel, WholeNumber new_junction,
                                WholeNumber new_tunnel, WholeNumber percent) {
    refuge_Split given{.tunnel = tunnel,
                       .new_junction = new_junction,
                       .new_tunnel = new_tunnel,
                       .percent = percent};
    auto result = library_->split(&plan_, &given);
    if (result.kind == refuge_SignChangeListOrProblem_failed) throw Refused(result.failed);
    return detail::take_list(result.ok, library_->drop_sign_changes);
  }

  // Keeps each installed sign that's as quick as any, and returns those that must change. The three
  // forms differ only in the shape that they take. Use this one for a list that your tool builds.
  std::vector<SignChange> adopt_signs(const std::vector<InstalledSign> &installed) {
    return adopt_signs(std::vector<refuge_InstalledSign>(installed.begin(), installed.end()));
  }

  // This is chosen for `adopt_signs({{3, {.kind = refuge_Sign_follow, .follow = 34}}})`. Without
  // it, that would be taken as an InstalledSign, and a `follow` of true would compile.
  std::vector<SignChange> adopt_signs(std::initializer_list<WrittenSign> installed) {
    return adopt_signs(std::vector<refuge_InstalledSign>(installed.begin(), installed.end()));
  }

  // This takes refuge.h's own shape, whose ids are plain numbers that nothing checks. The other two
  // call it, and it stays public for the tools that already keep their signs that way.
  std::vector<SignChange> adopt_signs(std::span<const refuge_InstalledSign> installed) {
    for (const refuge_InstalledSign &each : installed) {
      if (detail::has_known_kind(each.sign)) continue;
      throw Refused({.kind = refuge_Problem_bad_sign, .bad_sign = each.junction});
    }
    auto result = library_->adopt_signs(&plan_, {installed.data(), installed.size()});
    if (result.kind == refuge_SignChangeListOrProblem_failed) throw Refused(result.failed);
    return detail::take_list(result.ok, library_->drop_sign_changes);
  }

  Signpost signpost(WholeNumber junction) const {
    auto result = library_->signpost(&plan_, junction);
    if (result.kind == refuge_SignpostOrProblem_failed) throw Refused(result.failed);
    return result.ok;
  }

  std::vector<Signpost> signposts() const {
    return detail::take_list(library_->signposts(&plan_), library_->drop_signposts);
  }

  // Returns nothing if the junction is cut off.
  std::optional<Walk> walk(WholeNumber junction) const {
    auto result = library_->walk(&plan_, junction);
    if (result.kind == refuge_WalkOrNoneOrProblem_failed) throw Refused(result.failed);
    if (!result.ok.is_some) return std::nullopt;
    detail::Owned walk(result.ok.value, library_->drop_walk);
    return Walk{detail::to_vector(walk.value.tunnels), walk.value.refuge, walk.value.seconds};
  }

  // Returns nothing if the junction is cut off, or no blockage counts. That isn't an all-clear.
  std::optional<Briefing> worst_blockage(WholeNumber junction) const {
    auto result = library_->worst_blockage(&plan_, junction);
    if (result.kind == refuge_BriefingOrNoneOrProblem_failed) throw Refused(result.failed);
    if (!result.ok.is_some) return std::nullopt;
    detail::Owned worst(result.ok.value, library_->drop_briefing);
    Briefing briefing{worst.value.blockage, worst.value.turning_point, std::nullopt};
    if (worst.value.escape.is_some) {
      const refuge_Escape &escape = worst.value.escape.value;
      briefing.escape = {detail::to_vector(escape.tunnels), escape.refuge, escape.total_seconds};
    }
    return briefing;
  }

  Review review() const {
    detail::Owned review(library_->review(&plan_), library_->drop_review);
    return Review(review.value);
  }

  Trial trial(const Change &change) const {
    refuge_Change view = change.view();
    auto result = library_->trial(&plan_, &view);
    if (result.kind == refuge_TrialOrProblem_failed) throw Refused(result.failed);
    detail::Owned trial(result.ok, library_->drop_trial);
    return {detail::to_vector(trial.value.sign_changes), detail::to_vector(trial.value.signposts),
            Review(trial.value.review)};
  }

 private:
  const detail::Library *library_ = &detail::this_library;
  refuge_Plan plan_;
};

}  // namespace refuge
