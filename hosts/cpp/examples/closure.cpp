#include <iostream>

#include "planner.hpp"

using namespace refuge;

int main() {
  // (1) --12-- 2 --23-- 3 --34-- (4), with a refuge at each end and a crew at junction 3.
  // A tunnel has an id, two ends, and the seconds that it takes forward and back.
  Plan plan;
  plan.apply({.junctions = {junction(1, {.refuge_capacity = 12}), junction(2),
                            junction(3, {.crew = 6}), junction(4, {.refuge_capacity = 4})},
              .tunnels = {tunnel(12, 1, 2, 90, 60), tunnel(23, 2, 3, 90, 60),
                          tunnel(34, 3, 4, 150, 100)}});

  for (SignChange change : plan.apply({.close = {the_tunnel(12)}})) {
    Sign sign = change.after.value;
    std::cout << "Change the sign at junction " << change.junction;
    if (sign.kind == refuge_Sign_follow) std::cout << " to tunnel " << sign.follow;
    std::cout << "\n";
  }

  Review review = plan.review();
  std::cout << review.stranded_people << " people are cut off\n";
  for (const Overfill &load : review.overfilled) {
    std::cout << "Refuge " << load.refuge << " holds " << load.capacity << ", but " << load.people
              << " people would walk there\n";
  }
  for (SingleExit area : review.single_exits) {
    std::cout << "Work area " << area.work_area << " has only one way out\n";
  }
}
