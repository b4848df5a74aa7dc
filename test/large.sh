#!/bin/sh
# Has the built program make a puzzle far larger than a site map would carry, and save its sheets.
set -eu

expect_equal() {
  [ "$2" -eq "$3" ] || { echo "$1: expected $3, but got $2"; exit 1; }
}

"$PROGRAM" --width 30 --grade expert --seed 1 --answer --out sheets > printed
puzzle=sheets/tents-30x30-expert-1.svg
key=sheets/tents-30x30-expert-1-key.svg

trees=$(grep -c "href='#tree'" "$puzzle")
expect_equal "trees on the sheet" "$trees" 180
expect_equal "tents on the sheet" "$(grep -c "href='#tent'" "$puzzle" || true)" 0
expect_equal "trees on the key" "$(grep -c "href='#tree'" "$key")" "$trees"
expect_equal "tents on the key" "$(grep -c "href='#tent'" "$key")" "$trees"
expect_equal "ropes on the key" "$(grep -c 'class="rope"' "$key")" "$trees"
expect_equal "tents in the printed answer" "$(sed '1,/^Answer$/d' printed | tr -cd A | wc -c)" "$trees"

# A large sheet keeps its key too. See src/reprints.tests before you change this number.
expect_equal "checksum of the printout" "$(cksum < printed | cut -d ' ' -f 1)" 5119689

# Another run with the same seed makes the same sheets.
"$PROGRAM" --width 30 --grade expert --seed 1 --out again > /dev/null
diff -r sheets again

# The longest name that a page's file can have is one that a real disk takes.
seed=18446744073709551615
also="--also 10x10-medium-$seed"
for zeros in "" --no-zeros; do
  "$PROGRAM" --paper 1000x1000 --width 10 --grade medium --seed $seed $also $also $also $also $also \
    $zeros --out pages > /dev/null
done
expect_equal "captions on both pages and their keys" "$(cat pages/* | grep -c "class='caption'")" 24
