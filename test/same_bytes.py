#!/usr/bin/env python3
"""Compares the bytes of the saved files with records of them. Every run has seed 1.

Never update FRONTS_AND_BACKS, since NOTES.md promises the same front and back in every version.
same_sheets.sh has the other records that must never change.

Update WHOLE_RUNS or ASCII_TITLES only for a change that's meant to alter a key, a page of hints, a
pack or a title's heading, and say so in its commit. Any other difference is a bug.
"""
import os
import pathlib
import subprocess
import sys
import tempfile

# What cksum prints for a lone puzzle's front and then its back.
FRONTS_AND_BACKS = {
    "--grade easy --size 2x2 --paper a4": "1329621547 4123",
    "--grade easy --size 5x2 --paper letter": "2046990321 8111",
    "--grade medium --size 2x5 --paper a4": "1641693779 8114",
    "--grade medium --size 3x4 --paper letter": "1109335772 9206",
    "--grade hard --size 4x4 --paper a4": "3853180362 11608",
    "--grade hard --size 4x5 --paper letter": "1007222646 13960",
}

# What cksum prints for all of a run's files.
WHOLE_RUNS = {
    "--grade easy --size 2x2": "732032192 11745",
    "--grade hard --size 4x5 --paper letter": "4246419598 57956",
    "--guests 10 --grade easy --paper letter": "2404746846 225501",
    "--guests 100": "1062710865 3456056",
}

# What sha256sum prints for the files of a small puzzle and of its pack, under each title in turn.
ASCII_TITLES = "9a9695b7fb67880a0c3ef8bfe2dc25a4fa77a7316e817e1cc90fea720b3a122f"
TITLED_RUNS = ["--grade easy --size 2x2", "--grade easy --size 2x2 --guests 1"]
SENTENCE = "Happy fortieth birthday, Sam, from all of us at number nine!"
TITLES = [SENTENCE[:length] for length in range(1, 61)]
TITLES += [chr(code) * 60 for code in range(0x21, 0x7F)]
TITLES += ["  Sam   is  40 ", "Tom & Jo <3", "#1 * 2 " * 8]


def saved(runs, *more_options):
    """The bytes of each file that these runs leave in one folder, in the order of their names."""
    with tempfile.TemporaryDirectory(dir=".") as folder:
        for options in runs:
            command = [os.environ["PROGRAM"], folder, "--seed", "1", *options.split()]
            subprocess.run([*command, *more_options], check=True, stdout=subprocess.DEVNULL)
        return [file.read_bytes() for file in sorted(pathlib.Path(folder).iterdir())]


def compare(what, files, tool, recorded):
    printed = subprocess.check_output([tool], input=b"".join(files)).decode().rstrip(" -\n")
    if printed != recorded:
        sys.exit(f"{what}: {tool} was {recorded}, and is now {printed}")


for options, recorded in FRONTS_AND_BACKS.items():
    back, front, _key = saved([options])
    compare(f"the front and back for {options}", [front, back], "cksum", recorded)

for options, recorded in WHOLE_RUNS.items():
    compare(f"the files for {options}", saved([options]), "cksum", recorded)

titled = [file for title in TITLES for file in saved(TITLED_RUNS, "--title", title)]
compare("the files with titles of ASCII", titled, "sha256sum", ASCII_TITLES)
