#pragma once

#include "planner.hpp"

using namespace refuge;

// The edit that loads a large mine. It starts with a refuge at junction 0, and each tunnel's id is
// its index.
struct Drawing : Change {
  Drawing() { add(0, true, false); }

  void add(JunctionId id, bool is_refuge, bool has_crew) {
    Contents contents;
    if (is_refuge) contents.refuge_capacity = 20;
    if (has_crew) contents.crew = 4;
    junctions.push_back(junction(id, contents));
  }

  void join(JunctionId from, JunctionId to, WholeOrNone forward, WholeOrNone back) {
    tunnels.push_back(tunnel(tunnels.size(), from, to, forward, back));
  }

  bool is_tunnel(Blockage blockage, JunctionId from, JunctionId to) const {
    return blockage.kind == refuge_Blockage_tunnel && tunnels.at(blockage.tunnel).from == from &&
           tunnels.at(blockage.tunnel).to == to;
  }
};
