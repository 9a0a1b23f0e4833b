#!/bin/sh
set -eu
# Builds a tool and its plug-in, with and without optimisation, and has them share plans.

out=dist/plugin
stet build --lib c refuge.stet -o $out/own
flags="-std=c++20 -Wall -Wextra -Werror -iquote $out/own -pthread"

for level in -O0 -O2; do
  c++ $flags $level -fPIC -shared hosts/cpp/plugin.cpp $out/own/librefuge.a -o $out/plugin.so
  c++ $flags $level hosts/cpp/tool.cpp $out/plugin.so $out/own/librefuge.a -o $out/tool
  $out/tool
done
