#!/bin/sh
# Checks the matches, time and memory of some hard searches at full size. Run it from the project's
# top, on Linux. It takes a minute or two, and 4 GB.
set -e

mkdir -p tmp
program=tmp/costs-slow
stet build bench/costs/main.stet -o "$program"

"$program" thresholds
"$program" keywords
"$program" pauses
"$program" best_few
"$program" duplicates
