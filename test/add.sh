#!/bin/sh
# Adds the package to a new program, as a caller would. That proves its guards again, and can refuse
# one that `stet prove` accepts here. The two that are left are on the bank's counts of tracks.
set -e
package=$PWD
folder=$(mktemp -d)
trap 'rm -rf "$folder"' EXIT

cd "$folder"
stet new caller tool empty
cd caller
stet add "$package" fleet/motion > ../added
grep -q 'has 2 unproved guards' ../added
