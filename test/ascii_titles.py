#!/usr/bin/env python3
"""With a title of only ASCII, every file is byte for byte what it was when titles were new."""
import hashlib
import os
import pathlib
import subprocess

SENTENCE = "Happy fortieth birthday, Sam, from all of us at number nine!"
TITLES = [SENTENCE[:length] for length in range(1, 61)]
TITLES += [chr(code) * 60 for code in range(0x21, 0x7F)]
TITLES += ["  Sam   is  40 ", "Tom & Jo <3", "#1 * 2 " * 8]

digest = hashlib.sha256()
for title in TITLES:
    for options in ([], ["--guests", "1"]):
        puzzle = ["--grade", "easy", "--size", "2x2", "--seed", "1"]
        command = [os.environ["PROGRAM"], "pages", *puzzle, *options, "--title", title]
        subprocess.run(command, check=True, stdout=subprocess.DEVNULL)
    for file in sorted(pathlib.Path("pages").iterdir()):
        digest.update(file.read_bytes())

RECORDED = "9a9695b7fb67880a0c3ef8bfe2dc25a4fa77a7316e817e1cc90fea720b3a122f"
assert digest.hexdigest() == RECORDED, f"a file has changed: {digest.hexdigest()}"
