#!/bin/sh
# Runs a marketplace's full run with jobs' own thresholds, on both sides of the index's. The program
# fails if a job that it checks against every profile is wrong. The listings take 4 GB.
set -e

mkdir -p tmp
program=tmp/thresholds-run-test
stet build bench/full_run.stet -o "$program"

"$program" all_at_once 1000000 4000000 thresholds

# Neither the way that the jobs are added nor the number of threads changes anything.
expected=$(STET_CORES=1 "$program" one_by_one 50000 400000 conditions thresholds)
for cores in 3 8; do
  printed=$(STET_CORES=$cores "$program" all_at_once 50000 400000 conditions thresholds)
  [ "$printed" = "$expected" ]
done
