#!/bin/sh
# Makes a lone puzzle of the largest size, and checks that its three pages are whole.
set -eu

"$PROGRAM" pages --grade hard --size 5x5 --seed 1 > names
test "$(sort names)" = "$(ls pages)"
for page in front back; do
  test "$(grep -c '<g transform' "pages/hard-5x5-1-a4-$page.svg")" = 25
done
test "$(grep -c '>Fold the [a-z0-9 ]*\.<' pages/hard-5x5-1-a4-key.svg)" -ge 6

# A viewer shows nothing of a file that isn't well-formed XML.
for file in pages/*; do
  python3 -c 'import sys, xml.dom.minidom as dom; dom.parse(sys.argv[1])' "$file"
done
