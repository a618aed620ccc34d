#!/bin/sh
# Runs the programs in limits/ that only count nodes and candidates.
exec limits/run.sh sampling close_ups added_bars
