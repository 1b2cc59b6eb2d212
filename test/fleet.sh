#!/bin/sh
# Runs four minutes of the full fleet on real vector instructions, at each width. The summary adds
# up its verdicts, estimates and histories, so a mismatch means that some answer has changed. If
# only one width differs, suspect the vector code. Change the numbers only when answers are meant to
# change.
set -e
folder=$(mktemp -d)
trap 'rm -rf "$folder"' EXIT

for width in "" --no-avx512; do
  stet build fleet/main.stet $width -o "$folder/fleet"
  test "$("$folder/fleet" 20000 240)" = \
    "21571254277 861875666 5312 480238953808.4363 72390081803.54816"
done
