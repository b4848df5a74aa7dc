#!/bin/sh
# Has the built program make the largest site in each grade, which takes about five minutes.
# Run it as `PROGRAM=tmp/tents slow/largest.sh`.
set -eu

folder=$(mktemp -d)
trap 'rm -r "$folder"' EXIT

expect_equal() {
  [ "$2" -eq "$3" ] || { echo "$1: expected $3, but got $2"; exit 1; }
}

expect_puzzle() {
  grade=$1 checksum=$2
  name="$folder/tents-50x50-$grade-1"
  "$PROGRAM" --width 50 --grade "$grade" --seed 1 --answer --out "$folder" > "$name.txt"
  expect_equal "checksum of the $grade printout" "$(cksum < "$name.txt" | cut -d ' ' -f 1)" "$checksum"
  expect_equal "trees on the $grade sheet" "$(grep -c "xlink:href='#tree'" "$name.svg")" 500
  expect_equal "tents on the $grade key" "$(grep -c "xlink:href='#tent'" "$name-key.svg")" 500
}

# See src/reprints.tests before you change these numbers.
expect_puzzle easy 174930032
expect_puzzle medium 2042993859
expect_puzzle hard 910006093
expect_puzzle expert 1139370459
