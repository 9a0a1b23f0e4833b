#!/bin/sh
set -eu
# Runs README.md's examples by the commands that it gives, and checks what it says they print.

# Prints the README's code block that has this language and this number among those that do.
block() {
  awk -v fence="\`\`\`$1" -v number="$2" '
    $0 == "```" { is_inside = 0 }
    is_inside { print }
    $0 == fence && ++seen == number { is_inside = 1 }' README.md
}

block cpp 1 | diff hosts/cpp/examples/closure.cpp -

# A release would repeat the proofs and tests, and the other scripts use dist/ at the same time.
out=dist/readme
mkdir -p $out
for example in 1 2; do
  block sh $example | sed -e '/^stet /s|$| >\&2|' -e 's|^stet release|stet build|' \
    -e "s|dist/|$out/|g" > $out/commands.sh
  sh -eu $out/commands.sh > $out/printed.txt
  test -s $out/printed.txt
  block text $example | diff - $out/printed.txt
done
