#!/bin/sh
# Trips of 120 in pairs, and of 150 with parents, get their whole answer within 10 seconds.
set -eu
. "$(dirname "$0")/helpers.sh"
time_limit=10

for seed in $(seq 60); do
  short=$(draw pairs "$seed")
  expect_short_by "$short" "pairs $seed"
done

for seed in $(seq 60); do
  draw parents "$seed"
  expect_rosters "parents $seed"
done
