// A tool that makes a plan, has its plug-in edit it, and reads the result.
#include <iostream>

#include "plugin.hpp"

using namespace refuge;

int main() {
  Plan plan;
  plan.apply({.junctions = {junction(1, {.refuge_capacity = 12}), junction(2)},
              .tunnels = {tunnel(12, 1, 2, 90, 60)}});

  for (SignChange change : add_drive(plan, 2, 3, 23)) {
    std::cout << "The plug-in added junction " << change.junction << "\n";
  }

  Walk walk = plan.walk(3).value();
  std::cout << "Its crew reaches refuge " << walk.refuge << " in " << walk.seconds << " s\n";
}
