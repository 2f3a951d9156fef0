#!/bin/sh
# Hosts keep the sheets that they've printed, and make a key for one again from its label. So a
# grade, size and seed have to give the same numbers in every version: never update these rows.
# There's one for each grade and size that has a puzzle, with the front's numbers in reading order.
# The last rows have seeds that are zero, negative or large.
set -eu

while read -r grade size seed printed; do
  "$PROGRAM" pages --grade "$grade" --size "$size" --seed "$seed" > /dev/null
  front="pages/$grade-$size-$seed-a4-front.svg"
  made=$(sed -n 's/^<g transform.*>\([0-9]*\)<\/text>$/\1/p' "$front" | paste -s -d ' ' -)
  if [ "$made" != "$printed" ]; then
    echo "$grade $size seed $seed was $printed, and is now $made" >&2
    exit 1
  fi
done <<ROWS
easy 2x2 1 2 3 1 4
easy 2x3 2 6 5 3 4 2 1
easy 2x4 3 8 7 5 6 4 3 1 2
easy 2x5 4 1 10 2 9 3 8 4 7 5 6
easy 3x2 5 4 5 6 3 2 1
easy 3x3 6 9 8 7 4 5 6 3 2 1
easy 3x4 7 9 8 1 10 7 2 11 6 3 12 5 4
easy 3x5 8 15 14 13 10 11 12 9 8 7 4 5 6 3 2 1
easy 4x2 1 4 3 2 1 5 6 7 8
easy 4x3 2 12 11 10 9 5 6 7 8 4 3 2 1
easy 4x4 3 13 12 5 4 14 11 6 3 15 10 7 2 16 9 8 1
easy 4x5 4 4 3 2 1 5 6 7 8 12 11 10 9 13 14 15 16 20 19 18 17
easy 5x2 5 10 9 8 7 6 1 2 3 4 5
easy 5x3 6 15 10 9 4 3 14 11 8 5 2 13 12 7 6 1
easy 5x4 7 17 16 9 8 1 18 15 10 7 2 19 14 11 6 3 20 13 12 5 4
easy 5x5 8 25 24 23 22 21 16 17 18 19 20 15 14 13 12 11 6 7 8 9 10 5 4 3 2 1
medium 2x3 2 1 6 3 4 2 5
medium 2x4 3 2 7 3 6 4 5 1 8
medium 2x5 4 1 2 7 6 10 3 9 4 8 5
medium 3x2 5 2 3 1 5 4 6
medium 3x3 6 5 4 6 8 9 7 2 1 3
medium 3x4 7 11 5 8 12 4 9 10 6 7 1 3 2
medium 3x5 8 11 10 12 14 15 13 8 7 9 2 3 1 5 4 6
medium 4x2 1 2 3 1 4 7 6 8 5
medium 4x3 2 6 7 2 11 9 8 1 12 4 5 3 10
medium 4x4 3 15 2 9 10 14 3 8 7 16 1 11 12 13 4 6 5
medium 4x5 4 18 3 13 8 17 4 12 9 19 2 14 7 20 1 15 6 16 5 11 10
medium 5x2 5 5 9 2 1 10 6 8 3 4 7
medium 5x3 6 14 2 11 7 6 15 1 12 4 5 13 3 10 9 8
medium 5x4 7 18 17 19 20 16 7 12 4 3 13 9 10 6 1 15 8 11 5 2 14
medium 5x5 8 5 8 3 10 1 6 7 4 9 2 13 12 14 11 15 18 19 17 20 16 23 22 24 21 25
hard 3x3 6 4 7 2 5 6 3 9 8 1
hard 3x4 7 4 8 9 5 7 6 3 1 2 10 12 11
hard 3x5 8 2 1 3 8 9 7 13 12 4 15 10 6 14 11 5
hard 4x3 2 12 3 1 2 10 5 7 6 11 4 8 9
hard 4x4 3 16 13 9 2 15 14 8 3 11 12 10 1 6 5 7 4
hard 4x5 4 19 20 17 18 8 7 10 9 1 2 15 16 6 5 13 12 3 4 14 11
hard 5x3 6 1 12 13 15 14 3 10 9 7 8 2 11 4 6 5
hard 5x4 7 1 2 5 3 4 20 15 12 14 13 19 16 11 6 7 18 17 10 9 8
hard 5x5 8 16 17 15 14 21 19 18 20 13 22 10 11 9 12 23 6 5 7 2 24 3 4 8 1 25
medium 3x4 0 8 11 5 7 12 4 9 10 6 2 1 3
medium 3x4 -1 8 2 5 7 3 4 9 1 6 10 12 11
medium 3x4 999999 11 10 12 6 7 3 4 9 1 5 8 2
hard 4x4 999999 11 6 5 12 10 7 8 9 1 4 3 2 16 13 14 15
hard 4x4 4294967297 5 6 4 13 10 9 1 16 12 7 3 14 11 8 2 15
hard 4x4 9223372036854775807 15 2 7 6 16 1 8 9 14 3 5 4 13 12 10 11
hard 4x4 -9223372036854775808 10 7 8 9 13 4 3 14 11 6 1 16 12 5 2 15
ROWS
