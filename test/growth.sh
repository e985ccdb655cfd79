#!/bin/sh
# Checks that a growing relay's whole process stays within the memory that README.md gives.
set -eu

allowance=$(sed -n 's/.*twice its arrays plus \([0-9]*\) MB.*/\1/p' README.md | sort -u)
folder=$(mktemp -d)
trap 'rm -rf "$folder"' EXIT
stet build test_support/growth.stet -o "$folder/growth"
cd "$folder"

./growth grow 10 1000000 1300000
test "$(./growth follow "$allowance" 0)" = "300000 patches, and arrays of 4152998 bytes"
./growth grow 10 600000 800000
test "$(./growth follow "$allowance" 0)" = "200000 patches, and arrays of 2491865 bytes"

# These have the collectors' bits, and the meters at the start and the end. The arrays go from a few
# bytes to more than the allowance.
for sizes in "10 0 1000" "32 0 300000" "24 555000 900000" "32 1700000 2100000"; do
  ./growth grow $sizes
  for seed in 0 1 2 3 4; do ./growth follow "$allowance" $seed; done
done
