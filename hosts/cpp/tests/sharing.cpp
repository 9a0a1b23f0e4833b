// Shares plans with the plug-in that its argument names, and has either side make each call.
#include <dlfcn.h>

#include <thread>

#include "allocator.hpp"
#include "plugin.hpp"

static void either_side_can_take_each_step(Side tool, Side plugin) {
  for (int choices = 0; choices < 1 << 6; choices++) {
    auto side = [&](int step) { return choices >> step & 1 ? plugin : tool; };
    Plan *plan = side(0).make();
    side(1).draw(*plan);
    side(2).expect_drawn(*plan);
    side(3).extend(*plan);
    side(4).expect_extended(*plan);
    side(5).destroy(plan);
    EXPECT(blocks_held == 0);
  }
}

static void both_sides_can_read_at_once(Side tool, Side plugin) {
  Plan plan;
  tool.draw(plan);
  plugin.extend(plan);
  auto read = [&](Side side) {
    for (int round = 0; round < 200; round++) side.expect_extended(plan);
  };
  std::jthread first(read, tool), second(read, plugin);
}

static void a_plan_outlives_the_plugin_that_made_it(Side tool, Side plugin, void *file) {
  Plan *plan = plugin.make();
  plugin.draw(*plan);
  EXPECT(dlclose(file) == 0);
  tool.extend(*plan);
  tool.expect_extended(*plan);
  tool.destroy(plan);
}

int main(int argc, char **argv) {
  EXPECT(argc == 2);
  refuge_use_allocator(&counting_allocator);
  void *file = dlopen(argv[1], RTLD_NOW);
  EXPECT(file);
  Side tool = this_side(), plugin = *static_cast<const Side *>(dlsym(file, "plugin_side"));

  either_side_can_take_each_step(tool, plugin);
  both_sides_can_read_at_once(tool, plugin);
  a_plan_outlives_the_plugin_that_made_it(tool, plugin, file);
}
