#!/bin/sh
# Runs bench/sampling.stet, whose builds of whole cities take minutes unless they're optimized.
set -e
mkdir -p tmp
stet build bench/sampling.stet -o tmp/sampling
tmp/sampling
