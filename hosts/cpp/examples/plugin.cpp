// A plug-in that edits its tool's plan.
#include "plugin.hpp"

using namespace refuge;

std::vector<SignChange> add_drive(Plan &plan, JunctionId from, JunctionId work_area,
                                  TunnelId drive) {
  return plan.apply({.junctions = {junction(work_area, {.crew = 4})},
                     .tunnels = {tunnel(drive, from, work_area, 30, 45)}});
}
