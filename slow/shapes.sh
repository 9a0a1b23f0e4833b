#!/bin/sh
set -eu
# Measures the slow shapes in README.md's table. Run it from the project's top.

for shape in crosscuts wide random; do test/deep.sh $shape; done
