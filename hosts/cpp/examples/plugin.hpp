// What the example plug-in offers its tool.
#pragma once

#include "planner.hpp"

// Adds a drive from a junction to a new work area, and returns the signs that must change.
std::vector<refuge::SignChange> add_drive(refuge::Plan &plan, refuge::JunctionId from,
                                          refuge::JunctionId work_area, refuge::TunnelId drive);
