#!/bin/sh
# Runs the programs whose limits on time and memory are for an optimized build. `stet test` would
# give a .stet script a development build, which is ten times slower and has larger slots.
set -e
out=$(mktemp -d)
trap 'rm -rf "$out"' EXIT
for name in gathering trim_memory; do
  stet build "bench/$name.stet" -o "$out/$name"
  "$out/$name"
done
