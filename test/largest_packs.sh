#!/bin/sh
# Makes the largest pack of each grade, within the 30 seconds that any pack may take. Easy is the
# slowest, since it tries all 300 seeds and its eight sheets are hard to come by.
set -eu

title="Happy fortieth birthday, Sam, from all of us at number nine!"  # 60 characters
for grade in easy medium hard; do
  timeout 30 "$PROGRAM" "$grade" --guests 100 --grade "$grade" --size 5x5 --seed 1 \
    --title "$title" > printed
  test "$(head -2 printed)" = "$(ls "$grade")"

  kept=100
  if [ "$grade" = easy ]; then kept=8; fi
  test "$(grep -c ': seed ' printed)" = "$kept"

  name="$grade/$grade-5x5-1-a4-for-100"
  test "$(grep -c '^<svg ' "$name-guests.html")" = 200
  test "$(grep -c ">$title<" "$name-guests.html")" = 100
  test "$(grep -c '^<g class="entry">' "$name-host.html")" = "$kept"
  test "$(grep -c '^<g class="pile">' "$name-host.html")" = "$kept"
done
