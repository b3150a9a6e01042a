#!/bin/sh
# Builds and runs the programs in optimized_checks/, whose limits on time and memory are for an
# optimized build. In this folder they'd get a development build, which is several times slower and
# has larger slots.
set -e
out=$(mktemp -d)
trap 'rm -rf "$out"' EXIT
for program in optimized_checks/*.stet; do
  stet build "$program" -o "$out/check"
  "$out/check"
done
