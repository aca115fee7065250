#!/bin/sh
# Runs a marketplace's full run with conditions and pauses.
set -e
. test/support/marketplace.sh

full_run conditions
expect_same_every_way conditions
