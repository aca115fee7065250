# Builds bench/full_run.stet, for the scripts that run it. They're separate because each takes most
# of a minute. The program fails if a job that it checks against every profile is wrong.

mkdir -p tmp
program=tmp/$(basename "$0" .sh)-test
stet build bench/full_run.stet -o "$program"

# Makes the full run, with any extras that are given. Its listings take 4 GB.
full_run() {
  "$program" all_at_once 1000000 4000000 "$@"
}

# Checks that neither the way that the sets are added nor the number of threads changes a smaller
# run.
expect_same_every_way() {
  expected=$(STET_CORES=1 "$program" one_by_one 50000 400000 "$@")
  for cores in 1 3 8; do
    printed=$(STET_CORES=$cores "$program" all_at_once 50000 400000 "$@")
    [ "$printed" = "$expected" ]
  done
}
