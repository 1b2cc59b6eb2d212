#!/bin/sh
# Runs long histories, extreme settings and extreme readings on real vector instructions, at each
# width. The program panics if an answer isn't the plain bank's, or isn't finite. What it prints
# shows that its histories grew long, that the extreme fleets met all eight verdicts, and that rivals
# grew in the last two runs, where surprises must agree.
set -e
folder=$(mktemp -d)
trap 'rm -rf "$folder"' EXIT

for width in "" --no-avx512; do
  stet build stress.stet $width -o "$folder/stress"
  "$folder/stress" > "$folder/seen"
  diff - "$folder/seen" <<END
ordinary: 5 verdicts, 196 points, rivals of 0
extreme: 8 verdicts, 172 points, rivals of 0
ordinary: 5 verdicts, 196 points, rivals of 2
extreme: 8 verdicts, 172 points, rivals of 2
END
done
