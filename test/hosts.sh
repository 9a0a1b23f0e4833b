#!/bin/sh
set -eu
# Builds the library, and runs the C++ programs in hosts/cpp against it.

stet build --lib c refuge.stet -o dist/c

# Takes a program's name, and any flags of its own.
compile() {
  name=$1
  shift
  c++ -std=c++20 -O2 -Wall -Wextra -Werror "$@" -iquote dist/c "hosts/cpp/$name.cpp" \
    dist/c/librefuge.a -pthread -o "dist/$name"
}

compile tests
dist/tests
