#!/bin/sh
# Runs a marketplace's full run with jobs' own thresholds, on both sides of the index's.
set -e
. test/support/marketplace.sh

full_run thresholds
expect_same_every_way conditions thresholds
