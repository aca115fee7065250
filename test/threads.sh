#!/bin/sh
# Tests run parallel loops in order, so only a built program shows that threads change nothing. The
# benchmark prints a digest of its matches in order, and fails if a job that it checks is wrong.
set -e

mkdir -p tmp
bench=tmp/threads-bench
stet build bench/main.stet -o "$bench"

# Runs the benchmark at each of the thread counts in the first argument.
expect_same() {
  counts=$1
  shift
  first=
  for cores in $counts; do
    printed=$(STET_CORES=$cores "$bench" "$@")
    echo "$*, on $cores: $printed"
    [ "$printed" = "${first:=$printed}" ]
  done
}

expect_same "1 2 3 8" market 20000 100000 35 all
expect_same "1 2 3 8" market 20000 100000 20 5
expect_same "1 2 3 8" long 2000 20000 25 all
expect_same "1 2 3 8" scattered 20000 100000 40 3
expect_same "1 2 3 8" documents 500 5000 30 2

# A few jobs whose lists are each cut into many blocks.
expect_same "1 2 3 8" crowded 5 500000 40 all
expect_same "1 2 3 8" crowded 5 500000 40 1000

# Millions of sets.
expect_same "2 4" market 1000000 2000000 60 all

# A crowd that's ruled out is cut into blocks, of which most find nothing.
stet build tests/ruled_out_crowd.stet -o tmp/threads-crowd
for cores in 1 2 3 8; do
  [ "$(STET_CORES=$cores tmp/threads-crowd)" = "100000 2/4
99998 2/2, 99999 2/2, 100000 2/4" ]
done
