#!/bin/sh
set -eu
# Builds the library, and runs the C++ programs in hosts/cpp against it.

stet build --lib c refuge.stet -o dist/c

compile() {
  name=$1
  shift
  c++ -std=c++20 -O2 -Wall -Wextra -Werror -iquote dist/c -iquote hosts/cpp "hosts/cpp/$name.cpp" \
    "$@" dist/c/librefuge.a -pthread -o "dist/${name#*/}"
}

# The tests give the library an allocator of their own, which needs refuge_rt.c.
cc -O2 -c dist/c/refuge_rt.c -o dist/refuge_rt.o
compile tests/calls dist/refuge_rt.o
dist/calls

compile tests/types
dist/types

compile examples/demo
dist/demo | diff hosts/cpp/examples/demo.txt -

compile tests/large
dist/large 100000
