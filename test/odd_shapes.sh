#!/bin/sh
# Runs the built search on collections of many odd shapes. None may panic, and the number of threads
# mustn't change what's found.
set -e

mkdir -p tmp
program=tmp/odd-shapes
stet build bench/odd_shapes.stet -o "$program"

STET_CORES=2 "$program" 200 > tmp/odd-shapes-2.txt
STET_CORES=7 "$program" 200 > tmp/odd-shapes-7.txt
diff tmp/odd-shapes-2.txt tmp/odd-shapes-7.txt
