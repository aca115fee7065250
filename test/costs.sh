#!/bin/sh
# Draws hard inputs of several kinds, and checks that each costs about what an easier twin does.
set -e

if [ ! -r /proc/self/stat ]; then
  echo "it reads a search's costs from Linux's /proc" > "$SKIP_FILE"
  exit 0
fi

mkdir -p tmp
program=tmp/costs-test
stet build bench/costs/main.stet -o "$program"

export STET_CORES=4
for seed in 0 1 2 3; do "$program" thresholds $seed; done
for seed in 0 1; do "$program" keywords $seed; done
for seed in 0 1 2 3; do "$program" pauses $seed; done
for seed in 0 1 2 3 4; do "$program" best_few $seed; done
for seed in 0 1 2; do "$program" duplicates $seed; done
