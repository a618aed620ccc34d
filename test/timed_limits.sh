#!/bin/sh
# Runs the programs in limits/ that are timed, one at a time.
exec limits/run.sh edit_speed ordering
