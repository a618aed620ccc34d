#!/bin/sh
# Runs the programs here that are named, as in `limits/run.sh sampling`, from the project's top.
# They have to be optimized, since they build whole cities and some of them are timed.
set -e
mkdir -p tmp
for name in "$@"; do
  stet build "limits/$name.stet" -o "tmp/$name"
  "tmp/$name"
done
