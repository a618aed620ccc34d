#!/bin/sh
# Runs bench/editing.stet, whose times only mean something if it's optimized.
set -e
mkdir -p tmp
stet build bench/editing.stet -o tmp/editing
tmp/editing
