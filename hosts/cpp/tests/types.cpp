// Tests which types of value compile at each place where a tool gives the planner a number.
#include <atomic>
#include <source_location>

#include "expect.hpp"
#include "planner.hpp"

using namespace refuge;

// One such place, and whether it compiles with `n` of some type.
struct Place {
  const char *code;
  bool compiles;
};

#define PLACE(...)                                                                                \
  Place{#__VA_ARGS__, requires(Value n, Value *list, Plan plan, Change change, Contents contents, \
                               Sign sign, InstalledSign installed) { __VA_ARGS__; }}

template <class Value>
static std::vector<Place> ids() {
  return {PLACE(junction(n)),
          PLACE(tunnel(n, 4, 6, 30, 30)),
          PLACE(tunnel(7, n, 6, 30, 30)),
          PLACE(tunnel(7, 4, n, 30, 30)),
          PLACE(the_tunnel(n)),
          PLACE(the_refuge(n)),
          PLACE(Change{.removed_junctions = {n}}),
          PLACE(Change{.removed_tunnels = {7, n}}),
          PLACE(Change{.removed_tunnels = {list, list + 2}}),
          PLACE(change.removed_junctions = {n}),
          PLACE(change.removed_tunnels.push_back(n)),
          PLACE(change.removed_tunnels.emplace_back(n)),
          PLACE(InstalledSign{.junction = n, .sign = sign}),
          PLACE(installed.junction = n),
          PLACE(plan.adopt_signs({{3, {.kind = 2, .follow = n}}})),
          PLACE(plan.split(n, 7, 70, 40)),
          PLACE(plan.split(23, n, 70, 40)),
          PLACE(plan.split(23, 7, n, 40)),
          PLACE(plan.signpost(n)),
          PLACE(plan.walk(n)),
          PLACE(plan.worst_blockage(n))};
}

// The times and headcounts that may be left out, and so take an optional too.
template <class Value>
static std::vector<Place> optional_amounts() {
  return {PLACE(tunnel(7, 1, 2, n, 1)),
          PLACE(tunnel(7, 1, 2, 1, n)),
          PLACE(junction(1, {.refuge_capacity = n})),
          PLACE(junction(1, {.crew = n})),
          PLACE(junction(1, {.crew = 4, .air_limit = n})),
          PLACE(contents.refuge_capacity = n),
          PLACE(contents.crew = n),
          PLACE(contents.air_limit = n)};
}

template <class Value>
static std::vector<Place> other_amounts() {
  return {PLACE(Change{.air_limit = n}),
          PLACE(change.air_limit = n),
          PLACE(plan.split(23, 7, 70, n))};
}

static int wrong_places;

// Reports each place that's wrong. The caller's name has the type that was tried.
static void expect_compiles(bool expected, const std::vector<Place> &places,
                            std::source_location caller = std::source_location::current()) {
  for (const Place &place : places) {
    if (place.compiles == expected) continue;
    std::fprintf(stderr, "%s:%u: %s %s, in %s\n", caller.file_name(), caller.line(), place.code,
                 expected ? "doesn't compile" : "compiles", caller.function_name());
    wrong_places++;
  }
}

template <class Value>
static void expect_everywhere(bool compiles) {
  expect_compiles(compiles, ids<Value>());
  expect_compiles(compiles, optional_amounts<Value>());
  expect_compiles(compiles, other_amounts<Value>());
}

template <class... Values>
static void expect_taken() {
  (expect_everywhere<Values>(true), ...);
}

// A type of the tool's own, which stands for a plain value.
template <class Value>
struct Wrapped {
  operator Value() const;
};

template <class Value>
static void expect_never_taken() {
  expect_everywhere<Value>(false);
  expect_everywhere<std::optional<Value>>(false);
}

static void a_mistyped_value_does_not_compile() {
  expect_never_taken<float>();
  expect_never_taken<double>();
  expect_never_taken<long double>();
  expect_never_taken<Wrapped<double>>();
  expect_never_taken<bool>();
  expect_never_taken<Wrapped<bool>>();
  expect_never_taken<std::vector<bool>::reference>();
  expect_never_taken<std::atomic<bool>>();
}

static void a_whole_number_of_any_type_compiles() {
  enum Named { portal };
  expect_taken<std::uint8_t, short, int, unsigned, long long, std::size_t, Named, Wrapped<int>>();
  expect_compiles(true, ids<std::atomic<long>>());
}

template <class Number>
static void expect_taken_exactly(Number n) {
  expect_compiles(true, optional_amounts<Number>());
  expect_compiles(true, optional_amounts<std::optional<Number>>());

  auto is_n = [&](refuge_IntOrNone given) { return given.is_some && Number(given.value) == n; };
  Tunnel way = tunnel(7, 1, 2, n, std::optional(n));
  EXPECT(is_n(way.forward_seconds) && is_n(way.back_seconds));
  Junction place = junction(1, {.refuge_capacity = std::optional(n), .crew = n});
  EXPECT(is_n(place.refuge_capacity) && is_n(place.crew));
  way = tunnel(7, 1, 2, std::optional<Number>(), {});
  EXPECT(!way.forward_seconds.is_some && !way.back_seconds.is_some);
}

static void an_amount_is_taken_exactly_with_or_without_an_optional() {
  expect_taken_exactly(short(140));
  expect_taken_exactly(-1);
  expect_taken_exactly(140u);
  expect_taken_exactly(std::size_t(140));
  expect_taken_exactly(INT64_MAX);
  expect_taken_exactly(refuge_max_seconds);
}

int main() {
  a_mistyped_value_does_not_compile();
  a_whole_number_of_any_type_compiles();
  an_amount_is_taken_exactly_with_or_without_an_optional();
  EXPECT(wrong_places == 0);
}
