#!/usr/bin/env python3
"""Measures long titles in Chromium, and checks that each heading is on the paper and clear of a
key's letter, both in the font that Chromium picks and in the wider DejaVu Serif.

It needs Chromium, so the gate doesn't run it:
    stet build && slow/measure_titles.py tmp/main
"""
import json
import pathlib
import re
import subprocess
import sys
import tempfile
import unicodedata

PRINTABLE = 1050 - 64
WORDS = [
    "Happy fortieth birthday, Sam, from all of us at number nine!",
    "С днём рождения, Саша! ",
    "Χρόνια πολλά ",
    "Chúc mừng sinh nhật ",
    "\u0639\u064a\u062f \u0645\u064a\u0644\u0627\u062f ",
    "\u067e\u0631\u06cc\u0633\u0627\u06cc \u06af\u0644 \u06a9\u0686\u06a9\u200c\u0647\u0627 ",
    "გილოცავთ დაბადების დღეს, ძვირფასო ნინო, ყველა ჩვენგანისგან!",
    "Ծնունդդ շնորհավոր, Անի ",
    "1\ufe0f\u20e3",
    "\u2764\ufe0f",
    "生日快乐🎉",
    "🏴\U000e0067\U000e0062\U000e0073\U000e0063\U000e0074\U000e007fWW",
    "👨\u200d👩\u200d👧\u200d👦WW",
    "👍🏽🇬🇪🎉🏽",
    "🎉 🏽 🏽",
    "d\ufe0e\u0340",
]
# The ideographs and Korean syllables that are left out are all as wide as their neighbors.
BLOCKS = [(0x21, 0x3410), (0x4DC0, 0x4E10), (0xA000, 0xAC10), (0xFB00, 0x10000)]
BLOCKS += [(0x1D400, 0x1D800), (0x1F000, 0x1FB00)]
SIGNS = [chr(code) for block in BLOCKS for code in range(*block)]
SIGNS.remove("\u0e33")  # With no font for Thai, this is two boxes. README.md gives that limit.
SIGNS = [sign for sign in SIGNS if sign not in "\u115f\u1160\u3164\uffa0"]  # invisible, so refused
BASES = ["n", "l", "ж", "\u05d5", "\u0628", "ა", "4", "4 ", "🎉"]
MEASURE = """<script>
document.body.textContent = JSON.stringify([...document.querySelectorAll("svg")].map(page =>
  [...page.querySelectorAll("text")].map(text => text.getBBox()).map(b => [b.x, b.x + b.width])))
</script>"""


def headings(folder, title):
    """A front's heading, and a key's with its letter, each on an otherwise empty page."""
    options = ["--guests", "1", "--grade", "easy", "--size", "2x2", "--seed", "1", "--title", title]
    names = subprocess.check_output([sys.argv[1], folder, *options], text=True).split()
    for name, page, lines in ((names[0], 0, 1), (names[1], -1, 2)):
        svg = re.findall(r"<svg .*?</svg>", pathlib.Path(folder, name).read_text(), re.S)[page]
        yield svg.split("\n")[0] + "".join(re.findall("<text .*Georgia.*", svg)[:lines]) + "</svg>"


def measured(folder, pages, font):
    file = pathlib.Path(folder, "measure.html")
    file.write_text("<meta charset=utf-8>" + "".join(pages).replace("Georgia", font) + MEASURE)
    command = ["chromium", "--headless", "--no-sandbox", "--dump-dom", file.as_uri()]
    shown = subprocess.run(command, check=True, capture_output=True, text=True).stdout
    return json.loads(re.search("<body>(.*)</body>", shown, re.S)[1])


titles = [(words * 60)[:length] for words in WORDS for length in range(1, 61)]
titles += [sign * 60 for sign in SIGNS if unicodedata.category(sign)[0] in "LNPS"]
accents = [sign for sign in SIGNS if unicodedata.category(sign)[0] == "M"]
titles += [((base + accent) * 30)[:60] for base in BASES for accent in accents]
with tempfile.TemporaryDirectory() as folder:
    pages = [page for title in titles for page in headings(folder, title)]
    faults = []
    for font in ("Georgia", "DejaVu Serif"):
        spans = measured(folder, pages, font)
        assert len(spans) == len(pages), "a page wasn't measured"
        for at, ((left, right), *letter) in enumerate(spans):
            if left < (letter[0][1] if letter else -PRINTABLE) or right > PRINTABLE:
                faults.append(f"{titles[at // 2]} in {font} runs from {left:.0f} to {right:.0f}")

print("\n".join(faults) or f"{len(titles)} titles fit")
sys.exit(1 if faults else 0)
