#!/bin/sh
# The tests run vector code a lane at a time. This runs the real instructions, at each width, on
# fleets of up to 100,000 tracks, and on closest passes through a day of readings. The benchmark
# panics if an answer isn't the plain bank's.
set -e
folder=$(mktemp -d)
trap 'rm -rf "$folder"' EXIT

for width in "" --no-avx512; do
  stet build bench.stet $width -o "$folder/bench"
  for agreement in "" --agree; do
    "$folder/bench" --quick $agreement > "$folder/times"
    test "$(wc -l < "$folder/times")" -eq 20
  done

  "$folder/bench" --passes > "$folder/times"
  test "$(wc -l < "$folder/times")" -eq 6
done
