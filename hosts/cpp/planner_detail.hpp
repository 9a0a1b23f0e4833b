// How planner.hpp frees what the library returns, and sends each call to the right copy of it.
// A tool has no need of anything here.
#pragma once

#include <atomic>
#include <cstdint>
#include <optional>
#include <string>
#include <vector>

#if __has_include(<dlfcn.h>)
#include <dlfcn.h>
#endif

// Otherwise the library's types are hidden, and GCC warns of each class that has one as a field.
#ifndef STET_HIDES_NOTHING
#define STET_HIDES_NOTHING
#endif
#include "refuge.h"

namespace refuge::detail {

inline refuge_IntOrNone to_c(std::optional<std::int64_t> number) {
  return {number.has_value(), number.value_or(0)};
}

// Frees a result at the end of its scope, even if copying it throws.
template <class T>
struct Owned {
  T value;
  void (*drop)(T *);
  Owned(T result, void (*how)(T *)) : value(result), drop(how) {}
  Owned(const Owned &) = delete;
  ~Owned() { drop(&value); }
};

template <class List>
auto to_vector(const List &list) {
  return std::vector(list.data, list.data + list.size);
}

// Copies a list that the library returned, and frees it.
template <class List>
auto take_list(List list, void (*drop)(List *)) {
  return to_vector(Owned(list, drop).value);
}

inline std::string message(const refuge_Problem &problem) {
  Owned text(refuge_Problem_message(&problem), refuge_drop_Text);
  return {text.value.data, text.value.size};
}

// The library would abort the process if it were given a kind that it doesn't have.
inline bool has_known_kind(const refuge_Closure &closure) {
  return closure.kind <= refuge_Closure_refuge;
}

inline bool has_known_kind(const refuge_Sign &sign) { return sign.kind <= refuge_Sign_follow; }

// One copy of the library. A tool and its plug-in may each link their own, and each copy seeds its
// hash tables differently. So every call of a plan has to go to the copy that made it.
struct Library {
  decltype(&refuge_Plan_new) make;
  decltype(&refuge_drop_Plan) drop;
  decltype(&refuge_Plan_apply) apply;
  decltype(&refuge_Plan_split) split;
  decltype(&refuge_Plan_adopt_signs) adopt_signs;
  decltype(&refuge_Plan_signpost) signpost;
  decltype(&refuge_Plan_signposts) signposts;
  decltype(&refuge_Plan_walk) walk;
  decltype(&refuge_Plan_worst_blockage) worst_blockage;
  decltype(&refuge_Plan_review) review;
  decltype(&refuge_Plan_trial) trial;

  // A copy may have its own allocator too.
  decltype(&refuge_drop_SignChangeList) drop_sign_changes;
  decltype(&refuge_drop_SignpostList) drop_signposts;
  decltype(&refuge_drop_Walk) drop_walk;
  decltype(&refuge_drop_Briefing) drop_briefing;
  decltype(&refuge_drop_Review) drop_review;
  decltype(&refuge_drop_Trial) drop_trial;
};

// If this is in a plug-in, it stops that from being unloaded, since its plans may outlive it.
static void stay_loaded() {
#ifdef RTLD_NODELETE
  static std::atomic_flag is_done;
  Dl_info file;
  if (!is_done.test_and_set() && dladdr(&is_done, &file)) {
    dlopen(file.dli_fname, RTLD_LAZY | RTLD_NOLOAD | RTLD_NODELETE);
  }
#endif
}

// This is static, so that the linker can't put another copy's functions in place of any of these.
static constexpr Library this_library{
    .make = [](refuge_Plan *plan) {
      stay_loaded();
      refuge_Plan_new(plan);
    },
    .drop = refuge_drop_Plan,
    .apply = refuge_Plan_apply,
    .split = refuge_Plan_split,
    .adopt_signs = refuge_Plan_adopt_signs,
    .signpost = refuge_Plan_signpost,
    .signposts = refuge_Plan_signposts,
    .walk = refuge_Plan_walk,
    .worst_blockage = refuge_Plan_worst_blockage,
    .review = refuge_Plan_review,
    .trial = refuge_Plan_trial,
    .drop_sign_changes = refuge_drop_SignChangeList,
    .drop_signposts = refuge_drop_SignpostList,
    .drop_walk = refuge_drop_Walk,
    .drop_briefing = refuge_drop_Briefing,
    .drop_review = refuge_drop_Review,
    .drop_trial = refuge_drop_Trial};

}  // namespace refuge::detail
