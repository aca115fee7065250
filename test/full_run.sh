#!/bin/sh
# Runs a marketplace's full run, and compares its digests with those that the package gave before it
# was tuned, by quite another search. The listings take 4 GB.
set -e

mkdir -p tmp
program=tmp/full-run-test
stet build bench/full_run.stet -o "$program"

printed=$("$program" all_at_once 1000000 4000000)
echo "$printed"
[ "$printed" = "5525484 matches, digest ad5cb2dbdb284144
8174466 matches, digest a11a320331f0de23" ]

# Neither the way that the sets are added nor the number of threads changes anything.
expected=$(STET_CORES=1 "$program" one_by_one 50000 400000)
for cores in 1 3 8; do
  printed=$(STET_CORES=$cores "$program" all_at_once 50000 400000)
  [ "$printed" = "$expected" ]
done
