#!/bin/sh
# Without --title, every file is byte for byte what it was before there were titles. Each row has
# the checksum and the length of all of a run's files, as that version saved them for seed 1.
set -eu

while read -r checksum length options; do
  rm -rf pages
  "$PROGRAM" pages --seed 1 $options > /dev/null
  if [ "$(cat pages/* | cksum)" != "$checksum $length" ]; then
    echo "a file has changed for $options" >&2
    exit 1
  fi
done <<ROWS
732032192 11745 --grade easy --size 2x2
4246419598 57956 --grade hard --size 4x5 --paper letter
2404746846 225501 --guests 10 --grade easy --paper letter
1062710865 3456056 --guests 100
ROWS
