#!/bin/sh
set -eu
# Builds the library, and runs the C++ programs in hosts/cpp against it.

stet build --lib c refuge.stet -o dist/c

compile() {
  c++ -std=c++20 -O2 -Wall -Wextra -Werror -iquote dist/c "hosts/cpp/$1.cpp" \
    dist/c/librefuge.a -pthread -o "dist/$1"
}

compile tests
dist/tests

compile demo
dist/demo | diff hosts/cpp/demo.txt -

compile large
dist/large 100000
