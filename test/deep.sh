#!/bin/sh
set -eu
# Checks the time and memory of reviews and briefings in very deep mines.

out=dist/deep
stet build --lib c refuge.stet -o $out/c
c++ -std=c++20 -O2 -Wall -Wextra -Werror -iquote $out/c -iquote hosts/cpp hosts/cpp/tests/deep.cpp \
  $out/c/librefuge.a -pthread -o $out/deep
$out/deep "$@"
