// The types in which planner.hpp takes numbers. With plain ones, C++ would take 23.1 as 23 and
// false as 0, often without even a warning.
#pragma once

#include <concepts>
#include <cstdint>
#include <iterator>
#include <optional>
#include <vector>

namespace refuge {
namespace detail {

// The first of these is chosen for a bool, or for anything that stands for one.
std::true_type is_bool(bool);
std::false_type is_bool(int);

template <class Value>
concept Bool = requires(Value value) {
  { is_bool(value) } -> std::same_as<std::true_type>;
};

// A floating-point number has no remainder.
template <class Number>
concept Whole =
    std::convertible_to<Number, std::int64_t> && !Bool<Number> && requires(Number n) { n % 2; };

template <class Value>
concept Mistyped = std::convertible_to<Value, std::int64_t> && !Whole<Value>;

}  // namespace detail

// An id or a percentage.
class WholeNumber {
 public:
  WholeNumber() = default;
  constexpr WholeNumber(const detail::Whole auto &number) : number_(number) {}
  WholeNumber(const detail::Mistyped auto &not_a_whole_number) = delete;

  constexpr operator const std::int64_t &() const { return number_; }
  constexpr operator std::int64_t &() { return number_; }

 private:
  std::int64_t number_;
};

// A time or a headcount.
struct WholeOrNone : std::optional<std::int64_t> {
  WholeOrNone() = default;
  WholeOrNone(std::nullopt_t) {}
  template <detail::Whole Number>
  WholeOrNone(Number number) : optional(number) {}
  template <detail::Whole Number>
  WholeOrNone(std::optional<Number> number) : optional(number) {}
};

}  // namespace refuge

// A list of ids, which checks those that it's made from or that are pushed onto it. It's a vector
// of plain numbers too, so that it can be made from a tool's own vector, or used as one. An
// ordinary vector of WholeNumber couldn't be.
//
// It's a specialization only for the sake of today's callers. A named class could do all of the
// above, but it wouldn't match `std::vector<Item>` wherever C++ needs the exact type, as in a
// template that takes a `std::vector<Item> Change::*` to work on any of an edit's lists.
template <>
class std::vector<refuge::WholeNumber> : public std::vector<std::int64_t> {
  using Plain = std::vector<std::int64_t>;

 public:
  vector() = default;
  vector(std::initializer_list<refuge::WholeNumber> ids) : Plain(ids.begin(), ids.end()) {}
  vector(std::derived_from<Plain> auto ids) : Plain(std::move(ids)) {}
  template <std::input_iterator Place>
    requires refuge::detail::Whole<std::iter_value_t<Place>>
  vector(Place first, Place last) : Plain(first, last) {}

  void push_back(refuge::WholeNumber id) { Plain::push_back(id); }
  reference emplace_back(refuge::WholeNumber id) { return Plain::emplace_back(id); }
  friend bool operator==(const vector &ids, const std::same_as<Plain> auto &other) {
    return static_cast<const Plain &>(ids) == other;
  }
};
