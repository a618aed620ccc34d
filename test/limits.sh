#!/bin/sh
# Runs the programs in limits/, or just the one that's named, as in `test/limits.sh sampling`.
# They have to be optimized, since they build whole cities and some of them are timed.
set -e
mkdir -p tmp
for source in limits/${1:-*}.stet; do
  program=tmp/$(basename "$source" .stet)
  stet build "$source" -o "$program"
  "$program"
done
