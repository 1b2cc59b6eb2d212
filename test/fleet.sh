#!/bin/sh
# Runs four minutes of the full fleet on real vector instructions, at each width. The expected
# summary is what the package printed before it was tuned, less its smoothed estimates for times
# between a restart and the point before it.
set -e
folder=$(mktemp -d)
trap 'rm -rf "$folder"' EXIT

for width in "" --no-avx512; do
  stet build fleet/main.stet $width -o "$folder/fleet"
  test "$("$folder/fleet" 20000 240)" = \
    "21571254277 861875666 5312 480238953808.4363 72390081803.54816"
done
