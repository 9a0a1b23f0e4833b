#!/bin/sh
set -eu
# Builds tools and their plug-in, with and without optimisation, and has them share plans. Each side
# links either the shared library, as README.md shows, or a copy of its own.

out=dist/plugin
stet build --lib c refuge.stet -o $out/own
stet build --lib c refuge.stet --shared -o $out/shared

# sharing.cpp gives its library an allocator, which needs refuge_rt.c.
for kind in shared own; do cc -O2 -c $out/$kind/refuge_rt.c -o $out/rt-$kind.o; done

compile() {
  c++ -std=c++20 $level -Wall -Wextra -Werror -fPIC -iquote "$out/$2" -iquote hosts/cpp \
    -c "hosts/cpp/tests/$1.cpp" -o "$out/$1-$2.o"
}

library() {
  if [ "$1" = own ]; then
    echo $out/own/librefuge.a
  else
    echo $out/shared/librefuge.so '-Wl,-rpath,$ORIGIN/shared'
  fi
}

for level in -O0 -O2; do
  for name in plugin tool sharing; do
    compile $name shared
    compile $name own
  done

  for in_plugin in shared own; do
    c++ -shared $out/plugin-$in_plugin.o $(library $in_plugin) -pthread -o $out/plugin.so
    for in_tool in shared own; do
      echo "$level, the plug-in's library: $in_plugin, the tool's: $in_tool"
      c++ $out/tool-$in_tool.o $out/plugin.so $(library $in_tool) -pthread -o $out/tool
      $out/tool

      # With -rdynamic, the tool's inline functions take the place of the plug-in's.
      for exports in "" -rdynamic; do
        c++ $exports $out/sharing-$in_tool.o $out/rt-$in_tool.o $(library $in_tool) -pthread \
          -o $out/sharing
        $out/sharing $out/plugin.so
      done
    done
  done
done
