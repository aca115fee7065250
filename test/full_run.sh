#!/bin/sh
# Runs a marketplace's full run, and compares its digests with those that the package gave before it
# was tuned, by quite another search.
set -e
. test/support/marketplace.sh

printed=$(full_run)
echo "$printed"
[ "$printed" = "5525484 matches, digest ad5cb2dbdb284144
8174466 matches, digest a11a320331f0de23" ]

expect_same_every_way
