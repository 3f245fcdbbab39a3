#!/bin/sh
# Runs each example in README.md in a new project, as that page says to, and compares what it prints
# with the block that follows it.
set -eu

package=$PWD
scratch=$(mktemp -d)
trap 'rm -rf "$scratch"' EXIT
cd "$scratch"

awk '
  /^```stet$/ { file = "example_" (++count) ".program"; next }
  /^```text$/ { file = "example_" count ".output"; next }
  /^```/      { file = "" }
  file        { print > file }
' "$package/README.md"

stet new workshop tool empty
cd workshop
stet add "$package" ops/timeinstate

for example in ../example_*.program; do
  cp "$example" src/main.stet
  stet run src/main.stet > ../printed
  diff -u "${example%.program}.output" ../printed
done
