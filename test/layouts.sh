#!/bin/sh
# Runs the benchmarks of awkward layouts, which build whole cities and so have to be optimized.
set -e
mkdir -p tmp
for name in ordering close_ups added_bars; do
  stet build bench/$name.stet -o tmp/$name
  tmp/$name
done
