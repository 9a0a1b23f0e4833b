// The plug-in that test/plugin.sh builds.
#include "plugin.hpp"

const Side plugin_side = this_side();
