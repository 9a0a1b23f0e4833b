// A tool that's linked with plugin.cpp, and leaves all of the drawing to it.
#include "plugin.hpp"

int main() {
  // This plan never leaves the plug-in.
  Plan *own = plugin_side.make();
  plugin_side.draw(*own);
  plugin_side.expect_drawn(*own);
  plugin_side.destroy(own);

  Plan shared;
  plugin_side.draw(shared);
  expect_drawn(shared);
}
