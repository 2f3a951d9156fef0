#!/bin/sh
# Without --guests, a front and a back are byte for byte what they were before there were packs.
# Each row has the checksum and the length of the two, as that version saved them for seed 1.
set -eu

while read -r grade size paper recorded; do
  "$PROGRAM" pages --grade "$grade" --size "$size" --seed 1 --paper "$paper" > /dev/null
  name="pages/$grade-$size-1-$paper"
  if [ "$(cat "$name-front.svg" "$name-back.svg" | cksum)" != "$recorded" ]; then
    echo "the front or the back of $name has changed" >&2
    exit 1
  fi
done <<ROWS
easy 2x2 a4 1329621547 4123
easy 5x2 letter 2046990321 8111
medium 2x5 a4 1641693779 8114
medium 3x4 letter 1109335772 9206
hard 4x4 a4 3853180362 11608
hard 4x5 letter 1007222646 13960
ROWS
