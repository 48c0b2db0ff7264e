#!/bin/sh
# Sorts and updates lists of a real size with the optimized code. The benchmark fails if an order is
# wrong, if a plan costs more than its estimate, or if a place changes an update's cost.
set -e

stet build bench/main.stet -o tmp/bench
tmp/bench 50000 4
tmp/bench 1000000 4 merge mixed
tmp/bench 200000 10000
